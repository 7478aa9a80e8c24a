import ./samples { code }

test "a code reads back" {
  text = each("KB-1", "KB-1/2", "G2-0N-12/3AB")
  expect "{code(text)}" == text
}

expect Code.read(
  each("", "KB", "KB/1", "kb-1", "2-1", "-1", "KB-", "KB-1/", "KB-1/2/3", "KB-1/2-3")
) is none

expect code("KB-1-2/7").route.last_branch() == code("KB-1-2")
expect code("KB-1-2").onward() == code("KB-1-2/7").route

test "codes sort by their numbers, with each branch before its doors" {
  texts = "KB-1 KB-1/2 KB-1/2N KB-1/10 KB-1-1 KB-1-1/1 KB-1N KB-2 KB-10 RW-1"
  sorted = texts.words().map(code).reversed().sorted_by(item => item.sort_key())
  expect sorted.map(item => "{item}").join(" ") == texts
}

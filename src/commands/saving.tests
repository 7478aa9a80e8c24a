// How a register is saved, and when it isn't.
import server/scenarios {
  check_all_or_nothing, check_concurrent, read_file, run_command, write_file,
}
import ../legacy { Legacy }
import ../main { failure, with_tool }
import ../samples { register_text }

test "nothing is saved if the old reader objects" with scenarios {
  with_tool(() => {
    Legacy.read_codes.answer_next(Map())
    expect run_command("update grown old -o new")
      == failure(3, "the old reader objects, so nothing was saved: it reads KB-1 differently")
    expect read_file("new") is none
  })
}

test "another file is never replaced" with scenarios {
  with_tool(() => {
    expect run_command(each("update grown old -o old", "start grown -o old"))
      == failure(2, `"old": it already exists`)
    expect read_file("old") == register_text

    write_file("empty", "")
    expect run_command("start map -o empty") == failure(2, `"empty": it already exists`)
  })
}

test "whatever fails, the register is saved whole or not at all" with scenarios {
  with_tool(() => check_all_or_nothing("update grown old -o new"))
}

test "of two runs that save to one name, only one succeeds" with scenarios {
  with_tool(() => check_concurrent("update grown old -o new", "update map old -o new"))
}

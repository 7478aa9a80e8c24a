// `update --preview`.
import server/scenarios { CommandResult, main_host, read_file, run_command }
import ../legacy { Legacy }
import ../main { failure, preview_line, with_tool }

fn disk_files() -> Map<Text, List<u8>> { main_host().edit_disk(disk => copy disk.files) }

test "a preview shows the real run's report, and changes no file" with scenarios {
  with_tool(() => {
    update = "update grown old {each("", "--approve KB-1/2")}"
    files = disk_files()
    preview = run_command("{update} --preview")
    expect disk_files() == files
    expect preview == CommandResult { stdout: preview_line + run_command("{update} -o new").stdout }
  })
}

test "a preview is refused as the real run is" with scenarios {
  with_tool(() => {
    arguments =
      each("map lost", "old old", "map map", "map old --approve KB-9", "map old --approve KB-1")
    preview = run_command("update {arguments} --preview")
    expect preview.exit_code != 0 and preview.stdout == ""
    expect preview == run_command("update {arguments} -o new")
  })
}

test "a preview is refused if the old reader objects" with scenarios {
  with_tool(() => {
    Legacy.read_codes.answer_next(Map())
    expect run_command("update grown old --preview")
      == failure(3, "the old reader objects, so nothing was saved: it reads KB-1 differently")
  })
}

test "an update needs --out or --preview, and not both" with scenarios {
  with_tool(() => {
    result = run_command(each("update map old", "update map old -o new --preview"))
    expect result.exit_code == 2 and result.stdout == ""
    expect result.stderr.contains("give either --out or --preview, and not both")
    expect read_file("new") is none
  })
}

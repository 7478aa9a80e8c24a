import cli
import glue
import io
import system
import ./codes { Code }
import ./legacy { CheckedRegister, Legacy, NoDirections }
import ./maps { Name, PathMap }
import ./promises
import ./registers { Register }
import ./renames { BadRename, Rename }
import ./report
import ./revisions { Refusal }
import ./scopes { Scope, UnknownScope }
import ./updates { Request }

// Gives new doors codes that describe the walk there, and keeps the codes that are painted.
type Command =
  | start(map: cli.File, Start)  // write a neighborhood's first register
  | update(map: cli.File, previous: cli.File, Update)  // write the register that follows PREVIOUS
  | directions(map: cli.File, register: cli.File, code: Code)  // read a code as directions

data Start {
  out: cli.File,  // where to save the register
}

data Update {
  out: cli.File?,        // where to save the new register
  preview: Bool,         // in place of --out, print the report and save nothing
  approve: List<Code>,   // retire this painted code, and give its door a new one
  reroute: List<Scope>,  // approve the misleading signs at or beyond this code or entrance
  rename: List<Rename>,  // the door with this active code is now called NAME, as on the map
}

Command is cli.Cli
Start is cli.Cli { out as "-o --out FILE" }

Update is cli.Cli {
  out as "-o --out FILE",
  approve as "--approve CODE",
  reroute as "--reroute CODE",
  rename as "--rename CODE=NAME"
}

fn Update.request(self) -> Request {
  Request { approved: @approve, rerouted: Set.of(@reroute), renames: @rename }
}

table Cause  | exit_code: u8 {
  bad_input  | 1
  file_error | 2
  old_reader | 3
}

type Failure { cause: Cause, message: Text }

// All that a run decides. A preview and a real run differ only in what they do with it.
type Draft { register: CheckedRegister, report: Text }

const preview_heading = "Preview: nothing is saved, so paint nothing yet.\n"

// Only `save` writes files, and it only takes a register that the old reader has confirmed.
claim never uses files except [files.read, save]

// What's saved is a revision, untouched, and the old reader checked it on the map that it was made
// for.
claim before save(_, checked) {
  last revisions.revise(map, _, _) returned revision
    and last legacy.check(map_text, given) returned confirmed
    and identical(given, revision)
    and confirmed.csv == checked.csv
    and PathMap.read(map_text) returns parsed
    and identical(parsed, map)
}

// A report, even a preview's, is of a revision that has passed every check.
claim before report.of(_, reported) {
  last revisions.revise(_, was, _) returned revision
    and last legacy.check(_, given) returned _
    and identical(was, reported.previous)
    and identical(given, revision)
    and identical(reported.revision, revision)
}

spec fn is_preview(command: Command) -> Bool {
  command is :update(_, _, options) and options.preview
}

// The new register keeps every promise, judged by what these files held and by the options. This
// doesn't call `Update.request`, so that a slip there would be caught.
spec fn keeps_promises(
  checked: CheckedRegister,
  map_file: Path,
  previous_file: Path,
  options: Update,
) -> Bool {
  request = Request {
    approved: options.approve,
    rerouted: Set.of(options.reroute),
    renames: options.rename,
  }

  any io.read_text(file, _) returned map_text {
    any io.read_text(other_file, _) returned previous_text {
      file == map_file
        and other_file == previous_file
        and PathMap.read(map_text) returns map
        and Register.read(previous_text) returns previous
        and promises.are_kept(Register.read(checked.csv), map, previous, request)
    }
  }
}

fn main() -> u8 {
  command = cli.read<Command>("doorcodes") catch e { return cli.report(e) }

  // As a `where` on Update, this would stop `stet check` from matching --out with its limit.
  if command is :update(_, _, options) and options.preview != (options.out is none) {
    return cli.report(cli.invalid("doorcodes", "give either --out or --preview, and not both"))
  }

  run(command) catch failure {
    return io.report(failure.cause.exit_code, "doorcodes: {system.unquoted_line(failure.message)}")
  }

  0
}

fn run(command: Command) {
  proved require if command is :update(_, _, options) { options.preview == (options.out is none) }

  claim before save(_, checked) {
    if command is :update(map, previous, options) {
      keeps_promises(checked, map.path(), previous.path(), options)
    }
  }

  // Nobody is told to paint a code until it's been saved. A preview prints the same report under
  // its heading.
  claim before io.write_stdout(text) {
    command is :directions(_, _, _)
      or last report.of(_, _) returned lines
        and if is_preview(command) {
          text == (preview_heading + lines).bytes
        } else {
          text == lines.bytes and save returned _
        }
  }

  claim if is_preview(command) { save never called }
  claim if succeeds and command is :start(_, _) | :update(_, _, _) {
    is_preview(command) or save returned _
  }

  match command {
    :start(map, options) =>
      save_and_report(options.out.path(), draft(read(map.path()), Register.empty(), Request {}))
    :update(map, previous, options) => {
      // A mistake in the register is told before one in the map.
      register = parse_register(read(previous.path()))
      next = draft(read(map.path()), register, options.request())
      if options.out is some(out) { save_and_report(out.path(), next) } else { print_preview(next) }
    }
    :directions(map, register, code) => print_directions(map.path(), register.path(), code)
  }
}

fn print_directions(map_file: Path, register_file: Path, code: Code) {
  map_text = read(map_file)
  register_text = read(register_file)

  // The old reader takes a valid map for granted, and says less about a bad register.
  _ = parse_map(map_text)
  register = parse_register(register_text)

  var current = copy code, notice = List<Text>()
  if register.successor(code) is some((door, successor)) {
    current = successor
    notice.push("{code} is retired. {door} now has {successor}.")
  }

  steps = Legacy.directions(map_text, register_text, "{current}") catch e {
    fail match e {
      NoDirections(why) => Failure { cause: :bad_input, message: (notice + [why.reason]).join(" ") }
      glue.LibraryError(error) => Failure {
        cause: :old_reader,
        message: "the old reader failed: {error.message}",
      }
    }
  }

  io.write_stdout((notice + steps).join("\n") + "\n") catch e {
    fail Failure { cause: :file_error, message: "the directions were lost: {e}" }
  }
}

fn draft(map_text: Str, take previous: Register, request: Request) -> Draft {
  claim if succeeds {
    PathMap.read(map_text) returns map
      and promises.are_kept(Register.read(result.register.csv), map, previous, request)
  }

  map = parse_map(map_text)
  updated = updates.carry_out(map, previous, request) catch e {
    message = match e {
      BadRename(bad) => report.describe_bad_rename(bad)
      UnknownScope(unknown) => report.describe_unknown_scope(unknown)
      Refusal(refusal) => report.describe_refusal(refusal)
    }

    fail Failure { cause: :bad_input, message }
  }

  checked = legacy.check(map_text, updated.revision) catch e {
    fail Failure {
      cause: :old_reader,
      message: "the old reader objects, so nothing was saved: {e.reason}",
    }
  }

  // What holds of the revision holds of the saved text, which reads back with the same entries.
  prove every door: Name {
    if updated.revision.register.has_code(door) { Register.read(checked.csv).has_code(door) }
  }

  Draft { register: checked, report: report.of(request, updated) }
}

fn save_and_report(out: Path, next: Draft) {
  save(out, next.register)
  io.write_stdout(next.report) catch e {
    fail Failure {
      cause: :file_error,
      message: "the register is saved, but the report was lost: {e}",
    }
  }
}

fn print_preview(next: Draft) {
  io.write_stdout(preview_heading + next.report) catch e {
    fail Failure { cause: :file_error, message: "the preview was lost: {e}" }
  }
}

// Any other file at this name may be the only record of what's painted, so it's never replaced.
// The same register may be there, so that a run can be repeated to see its report.
fn save(out: Path, register: CheckedRegister) {
  claim never uses files except [io.update]
  claim before io.update(file, _, _, _) { file == out }
  claim if succeeds { io.update returned _ }

  io.update(out, existing => {
    claim if succeeds {
      result == register.csv.bytes and (existing is none or existing == result)
    }

    if existing is some(bytes) and bytes != register.csv.bytes { fail io.error(out, :exists) }
    copy register.csv.bytes
  }) catch e {
    fail Failure { cause: :file_error, message: "{e}" }
  }
}

fn read(file: Path) -> Text {
  io.read_text(file) catch e { fail Failure { cause: :file_error, message: "{e}" } }
}

fn parse_map(text: Str) -> PathMap {
  PathMap.read(text) catch e {
    fail Failure { cause: :bad_input, message: "the map: {e.message}" }
  }
}

fn parse_register(text: Str) -> Register {
  Register.read(text) catch e {
    fail Failure { cause: :bad_input, message: "the register: {e.message}" }
  }
}

// Calls the old Python module, legacy/door_register.py. It's given the texts of the files, so it
// sees just what it would see on disk. legacy.py answers the port.
import glue
import ./revisions { Revision }

pub data Reading { code: Text, is_misleading: Bool }

pub port Legacy {
  // Follows every active code.
  read_codes(map: Str, register: Str) readonly -> List<Reading> fails glue.LibraryError

  directions(map: Str, register: Str, code: Str) readonly -> List<Text>
    fails NoDirections | glue.LibraryError

  // The writer that this program replaces. Tests compare the two.
  write_register(map: Str) readonly -> Text fails glue.LibraryError
}

pub data NoDirections { reason: Text }

// The old reader didn't confirm a register.
pub data Objection { reason: Text }

// Only `check` makes one, so it's a register that the old reader has confirmed.
pub type CheckedRegister { pub readonly csv: Text }

// The old reader has to find the same active codes, and be misled by just the same ones.
pub fn check(map_text: Str, revision: Revision) -> CheckedRegister {
  claim if succeeds {
    Legacy.read_codes(map: map_text, register: result.csv) returned _
  }

  csv = revision.register.to_csv()
  readings = Legacy.read_codes(map_text, csv) catch e { fail Objection { reason: "{e.message}" } }
  var unread = Map.of(readings, reading => (reading.code, reading.is_misleading))
  for code, entry in revision.register.entries {
    if entry.status == :retired { continue }
    if unread.swap_remove("{code}") != revision.misleading.has(code) {
      fail Objection { reason: "it reads {code} differently" }
    }
  }

  if unread.keys().first() is some(code) { fail Objection { reason: "it also finds {code}" } }
  CheckedRegister { csv }
}

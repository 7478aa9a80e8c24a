// Calls the old Python module, legacy/door_register.py. It's given the texts of the files, so it
// sees just what it would see on disk. legacy.py answers the port.
import glue
import ./codes { Code }
import ./registers { Register }
import ./revisions { Revision }

// What the old reader makes of a code.
pub type Reading = works | misleading | retired

pub port Legacy {
  // Reads every row, and follows every active code.
  read_codes(map: Str, register: Str) readonly -> Map<Text, Reading> fails glue.LibraryError

  directions(map: Str, register: Str, code: Str) readonly -> List<Text>
    fails NoDirections | glue.LibraryError

  // The writer that this program replaces. Tests compare the two.
  write_register(map: Str) readonly -> Text fails glue.LibraryError
}

pub data NoDirections { reason: Text }

// The old reader didn't confirm a register.
pub data Objection { reason: Text }

// Only `check` makes one, so it's a register that the old reader has confirmed.
pub type CheckedRegister { pub readonly csv: Text }

// The old reader found just the register's codes, took the same ones to be retired, and was misled
// by the same ones.
spec fn agrees(readings: Map<Text, Reading>, revision: Revision) -> Bool {
  entries = revision.register.entries
  (every code, _ in entries {
    readings.get(code.text()) == expected_reading(revision, code)
  })
    and every text, _ in readings {
      any code, _ in entries { code.text() == text }
    }
}

fn expected_reading(revision: Revision, code: Code) -> Reading {
  claim (result == :retired) == not revision.register.is_active(code)
  claim (result == :misleading)
    == (revision.register.is_active(code) and revision.misleading.has(code))

  if not revision.register.is_active(code) { return :retired }
  if revision.misleading.has(code) { :misleading } else { :works }
}

pub fn check(map_text: Str, revision: Revision) -> CheckedRegister {
  claim if succeeds {
    any Legacy.read_codes(map, register) returned readings {
      map == map_text and register == result.csv and agrees(readings, revision)
    }
  }

  // The next update will start from just this register.
  claim if succeeds {
    Register.read(result.csv).entries == revision.register.entries
  }

  csv = revision.register.to_checked_csv()
  readings = Legacy.read_codes(map_text, csv) catch e { fail Objection { reason: "{e.message}" } }
  compare(readings, revision)
  CheckedRegister { csv }
}

fn compare(readings: Map<Text, Reading>, revision: Revision) {
  claim if succeeds { agrees(readings, revision) }

  var unread = copy readings
  for code, _ in revision.register.entries {
    invariant every text, reading in unread { readings.get(text) == reading }
    invariant every text, _ in readings {
      unread.has(text) or any other, _ in revision.register.entries { other.text() == text }
    }

    if unread.swap_remove(code.text()) != expected_reading(revision, code) {
      fail Objection { reason: "it reads {code} differently" }
    }
  }

  for text, _ in unread { fail Objection { reason: "it also finds {text}" } }
}

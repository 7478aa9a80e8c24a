// Why a new code is in order with a sign that comes back, if a painted one sorts between them.
part of audit

spec fn parts(middle: Label, a: Label, b: Label) -> Bool { (middle < a) != (middle < b) }

spec fn parts_all(signs: [AuditedSign], unplaced: [Label]) -> Bool {
  every sign in signs {
    every label in unplaced {
      not sign.is_new
        or any other in signs { not other.is_new and parts(other.label, sign.label, label) }
    }
  }
}

spec fn is_gap_of(painted: [Label], label: Label, gap: Int) -> Bool {
  0 <= gap <= painted.size and every at, other in painted { (other < label) == (at < gap) }
}

spec fn is_painted_and_placed(map: PathMap, previous: Register, now: Register, code: Code) -> Bool {
  previous.entries.has(code) and walks.is_placed(map, now, code)
}

spec fn has_only_placed_signs(
  map: PathMap,
  previous: Register,
  now: Register,
  placed: Map<Series, List<AuditedSign>>,
) -> Bool {
  every series, signs in placed {
    every sign in signs {
      sign.is_new or any code, _ in now.entries {
        code.series() == series
          and code.label == sign.label
          and is_painted_and_placed(map, previous, now, code)
      }
    }
  }
}

spec fn new_codes_are_parted(map: PathMap, previous: Register, now: Register) -> Bool {
  every code, _ in now.entries {
    every back, _ in now.entries {
      if not previous.entries.has(code)
          and walks.is_placed(map, now, code)
          and share_a_series(code, back)
          and now.is_active(back)
          and not walks.is_placed(map, now, back) {
        any middle, _ in now.entries {
          share_a_series(middle, back)
            and is_painted_and_placed(map, previous, now, middle)
            and parts(middle.label, code.label, back.label)
        }
      }
    }
  }
}

proof fn parted_signs_return_in_order(map: PathMap, previous: Register, now: Register) {
  require new_codes_sort_as_walked(map, previous, now), new_codes_are_parted(map, previous, now)
  claim new_codes_sort_with_returning_signs(map, previous, now)
}

fn at(hour: Int) -> time.TimeOfDay { time.TimeOfDay.from_ms_since_midnight(hour * 3_600_000) }

fn part(routine_id: Str, part_id: Int, name: Str = "Lead") -> CalledPart {
  CalledPart { routine_id, part_id, title: routine_id, name }
}

fn call_with(parts: List<CalledPart>) -> Call { Call { starts: at(15), venue: "Orlando", parts } }

test "names and the order of parts make no difference" {
  confirmed = call_with([part("Solo", 0), part("Duet", 1)])
  renamed = CalledPart { ..part("Duet", 1, "Rear"), title: "Pair" }
  expect between(confirmed, call_with([renamed, part("Solo", 0)])).is_empty()
}

test "another part is a difference, even if it has the same name or the same id" {
  other = each(part("Solo", 1), part("Duet", 0))
  expect between(call_with([part("Solo", 0)]), call_with([other]))
    == [:gained(other), :lost(part("Solo", 0))]
}

test "a time or a venue says what it was, if anything was confirmed" {
  call = Call { starts: at(18), venue: "Dube Hall", parts: [part("Solo", 0)] }
  expect between(call_with(call.parts), call)
    == [:starts(at(18), at(15)), :venue("Dube Hall", "Orlando")]
  expect between(none, call)
    == [:starts(at(18), none), :venue("Dube Hall", none), :gained(part("Solo", 0))]
}

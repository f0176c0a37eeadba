import ./casting { Group, drawn_parts, ids, members_of, most_filled, parts_known_by }

fn routine(parts: [Str]) -> Routine {
  Routine { title: "Kofifi", seconds: 200, parts: parts_known_by(parts) }
}

// Each of `turns` lists everyone who has said yes at that point.
fn after_turns(parts: [Str], turns: [Str]) -> Lineup {
  var lineup: Lineup? = none
  for yeses in turns { lineup = recast(lineup, routine(parts), ids(yeses)) }
  lineup else never
}

test "a withdrawal that someone can cover breaks nothing" {
  lineup = after_turns(["ann bo", "bo cy"], ["ann bo cy", "bo cy"])
  expect cast_of(lineup) == [some("bo"), some("cy")] and lineup.missed_ids.is_empty()
}

test "a new yes takes nobody's part" {
  expect cast_of(after_turns(["ann bo"], ["bo", "ann bo"])) == [some("bo")]
}

test "a lineup names only those who are still missed" {
  parts: [Str] = ["ann cy", "bo"]
  expect after_turns(parts, ["ann bo", "bo", ""]).missed_ids == ["ann", "bo"]
  expect after_turns(parts, ["ann bo", "bo", "", each("ann", "cy")]).missed_ids == ["bo"]
}

test "dancers keep their parts when an earlier part is removed" {
  var edited = routine(["ann bo", "ann bo"])
  before = recast(none, edited, ids("ann bo"))
  edited.parts = [edited.parts[1]]
  expect cast_of(recast(before, edited, ids("ann bo"))) == [some("bo")]
}

test "a chosen dancer trades parts with the one that they replace" {
  (duet, yeses) = (routine(["ann bo", "ann bo"]), ids("ann bo"))
  chosen = with_choice(recast(none, duet, yeses), duet, yeses, 0, "bo") else never
  expect cast_of(chosen) == [some("bo"), some("ann")]
}

test "however replies come and go, those who are named could mend the lineup" (
  knowing: List<Group>,
  turns: List<Group>,
) {
  drawn = Routine { title: "Kofifi", seconds: 200, parts: drawn_parts(knowing + [63]) }
  var lineup = recast(none, drawn, members_of(63))
  if is_broken(lineup) { return }
  for turn in turns {
    yeses = members_of(turn)
    lineup = recast(lineup, drawn, yeses)
    expect lineup.missed_ids.is_empty() == (most_filled(drawn.parts, yeses) == drawn.parts.size)
    expect most_filled(drawn.parts, yeses + lineup.missed_ids) == drawn.parts.size
    expect recast(lineup, drawn, yeses) == lineup
  }
}

fn carried(parts: [Str], there: Str, here: Str) -> Text {
  lineup = carried_over(after_turns(parts, [there]), routine(parts), ids(here))
  cast_of(lineup).map(id => id else "gap").join(" ")
}

test "at another gig, dancers keep their parts unless a gap can't be filled around them" {
  expect carried(["ann bo"], there: "bo", here: "ann bo") == "bo"
  expect carried(["ann bo", "bo cy"], there: "ann bo", here: "bo cy") == "bo cy"
  expect carried(["ann bo", "cy"], there: "bo", here: "ann bo cy") == "bo cy"

  // Giving Di the first gap would leave only Cy for the second.
  parts: [Str] = ["ann di ed", "bo cy di", "cy ed"]
  expect carried(parts, there: "ann bo cy", here: "cy di ed") == "ed di cy"
}

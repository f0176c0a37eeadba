import ./casting { Group, drawn_parts, ids, members_of, most_filled, parts_known_by }

fn routine(title: Str, seconds: Int, parts: [Str]) -> Routine {
  Routine { title, seconds, parts: parts_known_by(parts) }
}

fn figures(ranking: [Sway]) -> Text {
  ranking.map(it => "{it.dancer_id} {it.extra_seconds}").join(", ")
}

test "one long routine outweighs two short ones, and one that's already playable adds nothing" {
  routines = [
    routine("Short", 100, ["ann", "bo"]),
    routine("Brief", 110, ["bo"]),
    routine("Long", 300, ["ann", "cy"]),
    routine("Ready", 900, ["ann bo di"]),
  ]
  ranking = rank(routines, ids("ann"), ids("bo cy di"))
  expect figures(ranking) == "cy 300, bo 210, di 0"
  expect ranking[1].unlocks == ["Short", "Brief"]
}

test "a dancer unlocks a routine by freeing someone for a part that they don't know themselves" {
  routines = [routine("Chain", 200, ["ann bo", "ann"])]
  expect figures(rank(routines, ids("ann"), ids("bo"))) == "bo 200"
}

test "a routine that needs two more earns no minutes, but settles a tie if it's within reach" {
  routines = [routine("Pair", 200, ["cy", "di"]), routine("Hopeless", 500, ["bo", "gone"])]
  ranking = rank(routines, [], ids("ann bo cy di"))
  expect figures(ranking) == "cy 0, di 0, ann 0, bo 0"
  expect ranking[0].helps == ["Pair"] and ranking[3].helps.is_empty()
}

test "each dancer's minutes and routines are those found by trying every cast" (
  knowing: List<List<Group>>,
  coming: Group,
) {
  routines = List.filled_by(min(knowing.size, 6), i => Routine {
    title: "Routine {i}",
    seconds: 1 << i,
    parts: drawn_parts(knowing[i] + [63]),
  })

  yeses = members_of(coming)
  for sway in rank(routines, yeses, members_of(63 - coming)) {
    unlocked = routines.filter(it => {
      most_filled(it.parts, yeses) < it.parts.size
        and most_filled(it.parts, yeses + [sway.dancer_id]) == it.parts.size
    })

    expect sway.extra_seconds == unlocked.sum(it => it.seconds)
    expect sway.unlocks == unlocked.map(it => Text(it.title))
  }
}

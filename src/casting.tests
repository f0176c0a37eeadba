// Each text lists the dancers who know one part, as in "ann bo".
pub fn parts_known_by(dancers: [Str]) -> List<Part> {
  List.filled_by(dancers.size, i => Part { id: i, name: "Part {i + 1}", known_by: ids(dancers[i]) })
}

pub fn ids(names: Str) -> List<Text> { names.words().list().map(name => Text(name)) }

test "one dancer can't cover two parts" {
  parts = parts_known_by(["ann", "ann bo", "ann bo"])
  expect not is_playable(parts, ids("ann bo cy"))
  expect gap_count(parts, ids("ann bo cy")) == 1
}

test "a dancer counts only if they're available and know the part" {
  parts = parts_known_by(["ann", "bo"])
  expect is_playable(parts, ids("bo ann"))
  expect not is_playable(parts, ids(each("", "ann", "ann cy", "ann ann")))
}

test "dancers move along a chain to free the only one who knows a part" {
  parts = parts_known_by(["ann bo", "bo cy", "ann"])
  expect best_cast(parts, ids("ann bo cy")) == [some("bo"), some("cy"), some("ann")]
}

test "dancers keep the parts that they had" {
  parts = parts_known_by(["ann bo cy", "ann bo cy"])
  had: Cast = [some("cy"), some("ann")]
  expect best_cast(parts, ids("ann bo cy"), had) == had
  expect best_cast(parts, ids("ann bo"), had) == [some("bo"), some("ann")]
}

// The most parts that can be filled, found by trying every way.
pub fn most_filled(parts: [Part], free: [Text]) -> Int {
  first = parts.first() else return 0
  var most = most_filled(parts[1..], free)
  for dancer in first.known_by.filter(it => free.has(it)) {
    most = max(most, 1 + most_filled(parts[1..], free.filter(it => it != dancer)))
  }

  most
}

// Some of six dancers, one for each bit.
pub type Group = Int where 0 <= it < 64

pub fn members_of(group: Group) -> List<Text> {
  [0, 1, 2, 3, 4, 5].filter(bit => ((group >> bit) & 1) == 1).map(bit => "dancer-{bit}")
}

pub fn drawn_parts(groups: [Group]) -> List<Part> {
  List.filled_by(min(groups.size, 5), i => Part {
    id: i,
    name: "Part",
    known_by: members_of(groups[i]),
  })
}

test "as many parts are filled as by trying every way" (
  knowing: List<Group>,
  coming: Group,
  earlier: Group,
) {
  (parts, available) = (drawn_parts(knowing), members_of(coming))
  expected = most_filled(parts, available)
  expect gap_count(parts, available) == parts.size - expected

  recast = best_cast(parts, available, best_cast(parts, members_of(earlier)))
  expect recast.count(dancer => dancer is not none) == expected
}

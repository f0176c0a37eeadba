// Gives each part of a routine to a different dancer who knows it. Taking the first dancer for each
// part isn't enough, since they may be the only one who knows another. So this is a bipartite
// matching: to fill a part, it moves dancers along a chain of parts until it reaches a free one.

pub type PartName = Text
  where not it.is_blank() and it.char_count() <= 30, "Name the part, in up to 30 characters."

// `known_by` has dancers' ids.
pub data Part { key id: Int, name: PartName, known_by: List<Text> = [] }

// The id of the dancer in each part, in the parts' order, or none for a gap.
pub type Cast = List<Text?>

// Whether everyone in the cast is available, knows their part and has no other.
pub spec fn is_sound(cast: [Text?], parts: [Part], available: [Text]) -> Bool {
  cast.size == parts.size and every i in 0..cast.size {
    if cast[i] is some(dancer) {
      available.has(dancer)
        and parts[i].known_by.has(dancer)
        and every j in 0..cast.size { j == i or cast[j] != cast[i] }
    }
  }
}

pub spec fn is_full(cast: [Text?]) -> Bool {
  every i in 0..cast.size { cast[i] is not none }
}

// The brief's rule: every part can go to a different dancer who knows it and is available.
pub spec fn can_be_cast(parts: [Part], available: [Text]) -> Bool {
  any cast: Cast { is_sound(cast, parts, available) and is_full(cast) }
}

pub fn is_playable(parts: [Part], available: [Text]) -> Bool {
  claim result == can_be_cast(parts, available)

  best_cast(parts, available).all(dancer => dancer is not none)
}

// Tests a cast without searching, for the guard on saved lineups.
pub fn passes_as_sound(cast: [Text?], parts: [Part], available: [Text]) -> Bool {
  claim result == is_sound(cast, parts, available)

  if cast.size != parts.size { return false }
  for part, taken in cast {
    dancer = taken else continue
    if not available.has(dancer) or not parts[part].known_by.has(dancer) { return false }
    if cast[..part].has(taken) { return false }
  }

  true
}

// Whether the routine is playable, and wouldn't be without this dancer.
pub fn depends_on(parts: [Part], available: [Text], dancer: Str) -> Bool {
  is_playable(parts, available) and not is_playable(parts, available.filter(it => it != dancer))
}

// How many parts are left empty, however the available dancers are arranged.
pub fn gap_count(parts: [Part], available: [Text]) -> Int { gaps_in(best_cast(parts, available)) }

pub fn gaps_in(cast: [Text?]) -> Int {
  claim (result == 0) == is_full(cast)

  cast.count(dancer => dancer is none)
}

// Fills as many parts as it can. The dancers in `preferred` keep their parts, unless they have to
// move to fill a gap.
pub fn best_cast(parts: [Part], available: [Text], preferred: [Text?] = []) -> Cast {
  claim is_sound(result, parts, available)
  claim is_full(result) == can_be_cast(parts, available)
  claim if is_sound(preferred, parts, available) and is_full(preferred) { result == preferred }

  var cast = starting_cast(parts, available, preferred), tried = Set<Text>()
  for part in 0..parts.size {
    invariant if can_be_cast(parts, available) {
      every i in 0..part { cast[i] is not none }
    }

    invariant are_tied_up(tried, Set<Text>(), cast, parts, available)

    if cast[part] is not none { continue }

    // A dancer who couldn't be freed isn't tried again until the cast has changed.
    if fill(edit cast, edit tried, part, parts, available) {
      tried = Set<Text>()
    } else {
      proof stuck_means_uncastable(cast, tried, part, parts, available)
    }
  }

  cast
}

// Keeps as much of `preferred` as is still sound.
fn starting_cast(parts: [Part], available: [Text], preferred: [Text?]) -> Cast {
  claim is_sound(result, parts, available)
  claim if is_sound(preferred, parts, available) { result == preferred }

  var cast: Cast = List.filled(parts.size, none)
  for part in 0..min(parts.size, preferred.size) {
    invariant if is_sound(preferred, parts, available) {
      every i in 0..cast.size {
        cast[i] == if i < part { preferred[i] } else { none }
      }
    }

    dancer = preferred[part] else continue
    if available.has(dancer) and parts[part].known_by.has(dancer) and not cast.has(some(dancer)) {
      cast[part] = some(dancer)
    }
  }

  cast
}

// Gives `part` to a dancer who hasn't been tried yet, and finds someone else for any part that they
// leave. Returns false, with the cast as it was, if that can't be done.
fn fill(
  edit cast: Cast,
  edit tried: Set<Text>,
  part: Int,
  parts: [Part],
  available: [Text],
) -> Bool {
  proved require 0 <= part < parts.size and is_sound(cast, parts, available)
  proved require if cast[part] is some(leaving) { tried.has(leaving) }
  claim is_sound(cast, parts, available)
  claim every dancer: Text {
    if (old tried).has(dancer) { tried.has(dancer) }
  }

  claim if result {
    every i in 0..cast.size {
      (i != part and cast[i] == (old cast)[i])
        or (cast[i] is some(moved) and not (old tried).has(moved))
    }
  }

  claim if not result {
    cast == old cast
      and is_exhausted(parts[part], available, tried)
      and are_tied_up(tried, old tried, cast, parts, available)
  }

  claim terminates
  decreases untried(available, tried)

  // A dancer who has no part comes first, so that nobody is moved without need.
  free = parts[part].known_by.first_where(
    it => available.has(it) and not tried.has(it) and not cast.has(some(it))
  )
  if free is some(dancer) {
    cast[part] = some(dancer)
    return true
  }

  for dancer in parts[part].known_by {
    invariant cast == old cast
    invariant every other: Text {
      if (old tried).has(other) { tried.has(other) }
    }

    invariant are_tied_up(tried, old tried, cast, parts, available)

    if tried.has(dancer) or not available.has(dancer) { continue }
    tried.add(dancer)
    if cast.find(some(dancer)) is some(their_part) {
      proof fewer_untried(available, old tried, tried, dancer)

      // allow(deep-input): each level is for another part, and a routine has at most 24.
      if not fill(edit cast, edit tried, their_part, parts, available) { continue }
    }

    cast[part] = some(dancer)
    return true
  }

  false
}

// ## Why a search ends

spec fn untried(available: [Text], tried: Set<Text>) -> Int {
  available.count(dancer => not tried.has(dancer))
}

proof fn fewer_untried(available: [Text], earlier: Set<Text>, tried: Set<Text>, latest: Text) {
  require every dancer: Text { tried.has(dancer) or not earlier.has(dancer) }
  require tried.has(latest) and not earlier.has(latest)
  claim untried(available, tried) <= untried(available, earlier)
  claim if available.has(latest) { untried(available, tried) < untried(available, earlier) }

  if available.size > 0 { fewer_untried(available[1..], earlier, tried, latest) }
}

// ## Why a search that fails has missed nothing

// Whether everyone who could take the part has been tried.
spec fn is_exhausted(part: Part, available: [Text], tried: Set<Text>) -> Bool {
  every dancer in part.known_by { tried.has(dancer) or not available.has(dancer) }
}

// Whether each dancer who was tried since `earlier` has a part that no untried dancer could take.
spec fn are_tied_up(
  tried: Set<Text>,
  earlier: Set<Text>,
  cast: [Text?],
  parts: [Part],
  available: [Text],
) -> Bool {
  every dancer: Text {
    if tried.has(dancer) and not earlier.has(dancer) {
      cast.find(some(dancer)) is some(i)
        and i < parts.size
        and is_exhausted(parts[i], available, tried)
    }
  }
}

// The tried dancers' parts and the gap can only go to the tried dancers, who are one too few. This
// is the easy half of Hall's marriage theorem.
proof fn stuck_means_uncastable(
  cast: [Text?],
  tried: Set<Text>,
  gap: Int,
  parts: [Part],
  available: [Text],
) {
  require is_sound(cast, parts, available) and 0 <= gap < parts.size and cast[gap] is none
  require is_exhausted(parts[gap], available, tried)
  require are_tied_up(tried, Set<Text>(), cast, parts, available)
  claim not can_be_cast(parts, available)

  prove every full: Cast {
    if is_sound(full, parts, available) and is_full(full) { false }
  } by {
    no_full_cast(full, cast, tried, gap, parts, available)
  }
}

// A full cast would send each exhausted part to the one that its dancer has now, and leave the rest
// alone. That fits all the parts into those other than the gap, with no two together.
proof fn no_full_cast(
  full: [Text?],
  cast: [Text?],
  tried: Set<Text>,
  gap: Int,
  parts: [Part],
  available: [Text],
) {
  require is_sound(cast, parts, available) and 0 <= gap < parts.size and cast[gap] is none
  require is_exhausted(parts[gap], available, tried)
  require are_tied_up(tried, Set<Text>(), cast, parts, available)
  require is_sound(full, parts, available)
  claim not is_full(full)

  if not is_full(full) { return }
  sent_to = range_list(0, parts.size)
    .map(i => if is_exhausted(parts[i], available, tried) { cast.find(full[i]) else i } else { i })

  // Nothing is sent to the gap.
  prove every i in 0..parts.size { 0 <= sent_to[i] < parts.size and sent_to[i] != gap }

  // No two parts are sent to the same one.
  prove every i in 0..parts.size {
    every j in 0..i { sent_to[i] != sent_to[j] }
  }

  pigeonhole_in_range(sent_to, i => i, 0, parts.size)
}

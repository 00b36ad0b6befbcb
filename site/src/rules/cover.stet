// The searches for a way to fill several vacancies at once: the lowest-rated, which is behind the
// rating cap, and the nearest to a total, which is behind "Pick for me".
//
// Taking the lowest-rated person for each vacancy isn't enough, since one person can be the lowest
// for two of them.
import ./league { Person, Position }
import ./spec/figures { combined_rating }
import ./spec/substitutes { is_cover }

pub fn total_rating(people: [Person]) -> Int {
  claim result == combined_rating(people)

  people.sum(person => person.rating)
}

spec fn is_no_higher(found: List<Person>?, other: [Person]) -> Bool {
  found is some(cover) and combined_rating(cover) <= combined_rating(other)
}

// Returns the cover that has the lowest total rating, or none if there is no cover at all.
pub fn lowest_cover(positions: [Position], free: [Person], taken: [Person]) -> List<Person>? {
  claim if result is some(cover) { is_cover(cover, positions, free, taken) }
  claim every other: List<Person> {
    if is_cover(other, positions, free, taken) { is_no_higher(result, other) }
  }

  position = positions.first() else return some([])
  later = positions[1..]
  proof covers_split(positions, free, taken)
  best_of_later = try lowest_cover(later, free, taken)

  var lowest: List<Person>? = none
  for at, person in free {
    // `lowest` is a cover, and no cover that starts with someone who has been tried is lower.
    invariant if lowest is some(cover) { is_cover(cover, positions, free, taken) }
    invariant every other: List<Person> {
      if is_cover(other, positions, free, taken) and free[..at].has(other[0]) {
        is_no_higher(lowest, other)
      }
    }

    if not person.positions.has(position) or taken.has(person) { continue }

    // The later positions only need another search if they were counting on this person. So a call
    // branches once for each position at most, however many people are free.
    rest = if best_of_later.has(person) {
      lowest_cover(later, free, taken + [person]) else continue
    } else {
      best_of_later
    }

    cover = [person] + rest
    if lowest is some(best) and total_rating(best) <= total_rating(cover) { continue }
    lowest = cover
  }

  lowest
}

spec fn is_no_further(cover: [Person], other: [Person], wanted: Int) -> Bool {
  (combined_rating(cover) - wanted).abs() <= (combined_rating(other) - wanted).abs()
}

// Of the covers whose total rating is at most `room`, returns one that's nearest to `wanted`.
pub fn nearest_cover(
  positions: [Position],
  free: [Person],
  taken: [Person],
  wanted: Int,
  room: Int,
) -> List<Person>? {
  claim if result is some(cover) {
    is_cover(cover, positions, free, taken) and combined_rating(cover) <= room
  }

  claim every other: List<Person> {
    if is_cover(other, positions, free, taken) and combined_rating(other) <= room {
      result is some(cover) and is_no_further(cover, other, wanted)
    }
  }

  // The lowest cover ends the search early if it's already too high, or high enough.
  var nearest = try lowest_cover(positions, free, taken)
  if total_rating(nearest) > room { return none }
  ideal = min(wanted, room)
  if total_rating(nearest) >= ideal { return nearest }

  position = positions.first() else return nearest
  later = positions[1..]
  proof covers_split(positions, free, taken)
  for at, person in free {
    invariant is_cover(nearest, positions, free, taken) and combined_rating(nearest) <= room
    invariant every other: List<Person> {
      if is_cover(other, positions, free, taken)
          and combined_rating(other) <= room
          and free[..at].has(other[0]) {
        is_no_further(nearest, other, wanted)
      }
    }

    if not person.positions.has(position) or taken.has(person) { continue }
    rest = nearest_cover(
      later,
      free,
      taken + [person],
      wanted - person.rating,
      room - person.rating,
    ) else continue
    cover = [person] + rest
    total = total_rating(cover)
    if total == ideal { return cover }
    if (total - wanted).abs() < (total_rating(nearest) - wanted).abs() { nearest = cover }
  }

  nearest
}

// A cover is its first person, and a cover of the later positions without them.
proof fn covers_split(positions: [Position], free: [Person], taken: [Person]) {
  require positions.size > 0
  claim every cover: List<Person> {
    if is_cover(cover, positions, free, taken) {
      is_cover(cover[1..], positions[1..], free, taken)
        and is_cover(cover[1..], positions[1..], free, taken + [cover[0]])
        and combined_rating(cover) == cover[0].rating + combined_rating(cover[1..])
    }
  }
}

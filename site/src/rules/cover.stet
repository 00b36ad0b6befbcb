// The search behind the rating cap: the lowest-rated way to fill several vacancies at once.
//
// Taking the lowest-rated person for each vacancy isn't enough, since one person can be the lowest
// for two of them.
import ./figures { combined_rating }
import ./league { Person, Position }

// A cover has a different person for each position, who can play it, is free and isn't taken.
pub spec fn is_cover(
  cover: [Person],
  positions: [Position],
  free: [Person],
  taken: [Person],
) -> Bool {
  cover.size == positions.size and every i in 0..cover.size {
    cover[i].positions.has(positions[i])
      and free.has(cover[i])
      and not taken.has(cover[i])
      and every earlier in 0..i { cover[earlier] != cover[i] }
  }
}

pub fn total_rating(people: [Person]) -> Int {
  claim result == combined_rating(people)

  people.sum(person => person.rating)
}

spec fn is_no_higher(found: List<Person>?, other: [Person]) -> Bool {
  found is some(cover) and combined_rating(cover) <= combined_rating(other)
}

// Returns the cover that has the lowest total rating, or none if there is no cover at all.
pub fn lowest_cover(positions: [Position], free: [Person], taken: [Person]) -> List<Person>? {
  claim if result is some(cover) { is_cover(cover, positions, free, taken) }
  claim every other: List<Person> {
    if is_cover(other, positions, free, taken) { is_no_higher(result, other) }
  }

  position = positions.first() else return some([])
  later = positions[1..]
  prove every other: List<Person> {
    if is_cover(other, positions, free, taken) {
      is_cover(other[1..], later, free, taken)
        and is_cover(other[1..], later, free, taken + [other[0]])
        and combined_rating(other) == other[0].rating + combined_rating(other[1..])
    }
  }

  best_of_later = try lowest_cover(later, free, taken)

  var lowest: List<Person>? = none
  for at, person in free {
    // `lowest` is a cover, and no cover that starts with someone who has been tried is lower.
    invariant if lowest is some(cover) { is_cover(cover, positions, free, taken) }
    invariant every other: List<Person> {
      if is_cover(other, positions, free, taken) and free[..at].has(other[0]) {
        is_no_higher(lowest, other)
      }
    }

    if not person.positions.has(position) or taken.has(person) { continue }

    // The later positions only need another search if they were counting on this person. So a call
    // branches once for each position at most, however many people are free.
    rest = if best_of_later.has(person) {
      lowest_cover(later, free, taken + [person]) else continue
    } else {
      best_of_later
    }

    cover = [person] + rest
    if lowest is some(best) and total_rating(best) <= total_rating(cover) { continue }
    lowest = cover
  }

  lowest
}

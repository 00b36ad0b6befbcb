import ./league { Rating }

fn player(name: Str, rating: Rating, positions: [Position]) -> Person {
  Person { name, building: :foundry, rating, positions }
}

const ann = player("Ann", 2, [:setter, :middle])
const bob = player("Bob", 4, [:setter])
const cy = player("Cy", 9, [:middle])

test "an all-rounder goes where they save the most" {
  expect lowest_cover([:setter, :middle], [ann, bob, cy], []) == some([bob, ann])
}

test "one person can't cover two places" {
  expect lowest_cover([:setter, :middle], [ann], []) is none
}

test "someone who is taken is passed over" {
  expect lowest_cover([:setter, :middle], [ann, bob, cy], [ann]) == some([bob, cy])
}

// The totals of all the covers, found by trying everyone in every place.
fn all_totals(positions: [Position], free: [Person]) -> List<Int> {
  position = positions.first() else return [0]
  free.filter(it => it.positions.has(position)).flat_map(person => {
    all_totals(positions[1..], free.filter(it => it != person)).map(rest => rest + person.rating)
  })
}

test "the search agrees with trying everything" (
  vacant: [Position; 4],
  skills: [(Rating, Position, Position); 7],
) {
  free = List.filled_by(7, i => player("P{i}", skills[i].0, [skills[i].1, skills[i].2]))
  expect lowest_cover(vacant, free, []).map(it => total_rating(it))
    == all_totals(vacant, free).min()
}

type Total = Int where -2 <= it <= 42

test "the search for the nearest total agrees with trying everything" (
  vacant: [Position; 4],
  skills: [(Rating, Position, Position); 7],
  wanted: Total,
  room: Total,
) {
  free = List.filled_by(7, i => player("P{i}", skills[i].0, [skills[i].1, skills[i].2]))
  expect nearest_cover(vacant, free, [], wanted, room).map(it => (total_rating(it) - wanted).abs())
    == all_totals(vacant, free).filter(it => it <= room).map(it => (it - wanted).abs()).min()
}

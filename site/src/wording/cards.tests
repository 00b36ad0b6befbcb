import ../rules/helpers { who }
import ../rules/league { League }
import ../rules/period { Period }

// The sample has nobody who referees that close to a match in the other building. So here Hard
// Drives v Dig Data, in the Boathouse, is moved around Net Profit's match from 12:30 to 13:10.
fn walks_with(first_name: Str, starts: [Int], day: Day = :tuesday) -> List<Text> {
  ours = helpers.fixture(3)
  others = starts.map(from => {
    Fixture { ..helpers.fixture(2), id: from, period: Period { day, from, to: from + 40 } }
  })

  walks(Plan(League { people: [], fixtures: others + [ours] }), who(first_name), ours)
}

test "a break of less than 15 minutes is pointed out, on either side, for a player or a referee" {
  (name, duty) = each(("Grace", "Plays"), ("Daniel", "Referees"))
  expect walks_with(name, [11 * 60 + 35, 13 * 60 + 25]).is_empty()
  expect walks_with(name, [11 * 60 + 36, 13 * 60 + 24])
    == ["{duty} in the Boathouse until 12:16", "{duty} in the Boathouse from 13:24"]
  expect walks_with(name, [11 * 60 + 50, 13 * 60 + 10])
    == ["{duty} in the Boathouse until 12:30", "{duty} in the Boathouse from 13:10"]
  expect walks_with(name, [11 * 60 + 50], day: :thursday).is_empty()
}

// What the captain is told after a change, or when one is turned down.
part of wording

pub fn objection(reason: Objection) -> Text {
  match reason {
    :out_of_date => "That wasn't done, because the week had just changed. Check it, and try again."
    :over_rating_cap(team, rating) => "{team} would be over the cap, with a rating of {rating}. Release one of their substitutes first."
    :over_appearance_cap(name, count) => "{name} would be over the cap, with {count.with_noun("appearance", "appearances")}. Release them from a match first."
    :standing_in(name, team) =>
      "{name} is standing in for {team} at that time. Release them from that match first."
  }
}

// What to tell the captain about a change whose effects they might not see.
pub fn notice(before: Plan, change: Change) -> Text? {
  match change {
    :refuse(_, person) => "{person.name} is off the lists for this match only."
    :drop_out(place) => dropout_notice(before, place)
    :come_back(place) => before.seat(place)
      .substitute()
      .map(it => "{it.name} is no longer needed, and has been released.")
    else => none
  }
}

// There's a sentence for each kind of loss, and no notice if there's neither.
fn dropout_notice(before: Plan, place: Place) -> Text? {
  (person, day) = (before.seat(place).regular, before.sheets[place.sheet].fixture.period.day)
  teams = before.places_given_up(place).map(it => before.sheets[it.sheet].team)
  matches = before.matches_refereed(person, day).map(it => it.title())

  opening = "{person.name} has dropped out, and"
  var sentences = List<Text>()
  if not teams.is_empty() {
    sentences.push("{opening} is no longer standing in for {teams.join(" or ")}.")
  }

  if not matches.is_empty() {
    lead = if sentences.is_empty() { "{opening} was" } else { "{first_name(person)} was also" }
    sentences.push("{lead} to referee {matches.join(" and ")}.")
  }

  if sentences.is_empty() { none } else { sentences.join(" ") }
}

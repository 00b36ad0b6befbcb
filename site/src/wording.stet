// The sentences that the page builds from the rules' answers.
import ./rules/desk { Objection }
import ./rules/league { Fixture, Person }
import ./rules/period { clock_text }

pub fn first_name(person: Person) -> Str { person.name.cut(' ').0 }

pub fn start(fixture: Fixture) -> Text {
  "{fixture.period.day.label} {clock_text(fixture.period.from)}"
}

pub fn objection(reason: Objection) -> Text {
  match reason {
    :out_of_date => "That was no longer possible, because the lists had just changed."
    :over_rating_cap(team, rating) => "{team} would be over the cap, with a rating of {rating}. Release one of their substitutes first."
    :over_appearance_cap(name, count) => "{name} would be over the cap, with {count.with_noun("appearance", "appearances")}. Release them from a match first."
  }
}

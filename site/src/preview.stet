// What a pick would do to the other lists, for showing while its button is pointed at.
import ./rules/league { Person }
import ./rules/plan { Place }
import ./rules/shortlist { shortlist }
import ./state/store

var pointed_at: (Place, Person)? = none

pub fn start(place: Place, person: Person) { @pointed_at = (place, person) }
pub fn stop() { @pointed_at = none }

// Who would still be offered for another place, or none if no pick elsewhere is being considered.
pub fn survivors(place: Place) -> List<Person>? {
  (picked, person) = try @pointed_at
  if picked == place { return none }
  var plan = copy store.plan
  plan.sheets[picked.sheet].seats[picked.seat].status = :borrowed(person, false)
  shortlist(plan, place)
}

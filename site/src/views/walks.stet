// The notes that someone has little time to change buildings, for a list or a card.
import ../rules/league { Person }
import ../rules/plan { Place }
import ../state/store
import ../wording

pub view Walks(place: Place, person: Person) {
  for at, note in wording.walks(store.plan, person, store.plan.sheets[place.sheet].fixture) key at {
    <p class="walk">{note}</p>
  }
}

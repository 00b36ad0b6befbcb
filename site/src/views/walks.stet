// The notes that someone has little time to change buildings, for a list or a card.
import ../rules/league { Person }
import ../rules/plan { Place }
import ../week
import ../wording

pub view Walks(place: Place, person: Person) {
  for at, note in wording.walks(week.plan, person, week.plan.sheets[place.sheet].fixture) key at {
    <p class="walk">{note}</p>
  }
}

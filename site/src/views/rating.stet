// Someone's rating, as a round badge. It's larger and yellow on the card of someone who is picked.
import ../rules/league { Person }

pub view RatingBadge(person: Person, is_picked: Bool = false) {
  <span class="rating" class.picked={is_picked}>
    <span class="sr-only">"Rated "</span>"{person.rating}"
  </span>
}

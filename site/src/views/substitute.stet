// Someone who has been picked: the message to send them, and buttons for their answer.
import icons { Icon }
import ../clipboard
import ../rules/league { Person }
import ../rules/plan { Place }
import ../state/changes
import ../state/store
import ../wording
import ./rating { RatingBadge }
import ./walks { Walks }

pub view Substitute(place: Place, person: Person, is_confirmed: Bool) {
  live sheet = store.plan.sheets[place.sheet]

  <div class="substitute">
    <RatingBadge person={person} is_picked={true}/>
    <b>{person.name}</b>
    <small class="muted">
      "{store.plan.appearances(person)} of {store.plan.limits.appearances} appearances, with this one"
    </small>
    <Walks place={place} person={person}/>
    if is_confirmed {
      <span class="badge success"><Icon name={icons.check}/>"Playing"</span>
    } else {
      <span class="badge warning">"Waiting for an answer"</span>
    }
  </div>
  if not is_confirmed {
    <Invitation
      place={place}
      person={person}
      text={wording.invitation(@sheet, store.plan.seat(place), person, store.today)}
    />
  }
  <footer>
    if not is_confirmed {
      <button
        class="small yes"
        aria-label="{person.name} said yes"
        on.click={changes.make_and_tell(:confirm(place, person))}
      >
        "Said yes"
      </button>
    }
    <button
      class="small"
      aria-label="{person.name} said no"
      on.click={changes.make_and_tell(:refuse(place, person))}
    >
      if is_confirmed { "Said no after all" } else { "Said no" }
    </button>
    <button
      class="small ghost"
      aria-label="Release {person.name}"
      on.click={changes.make_and_tell(:release(place, person))}
    >
      "Release"
    </button>
  </footer>
}

view Invitation(place: Place, person: Person, text: Str) {
  // If the ask can't be recorded, another tab may have given the place away, so nothing is copied.
  fn ask() {
    if changes.make_and_tell(:ask(place, person)) { clipboard.copy_for_chat(text) }
  }

  <div class="invitation">
    <p>{text}</p>
    <button class="link" aria-label="Copy message to {person.name}" on.click={ask()}>
      <Icon name={icons.clipboard}/>"Copy message"
    </button>
  </div>
}

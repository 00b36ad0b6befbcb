// The card for one missing player. It lists the candidates until one of them is picked.
import ../preview
import ../rules/league { Person }
import ../rules/plan { Place }
import ../rules/shortlist { shortlist }
import ../state/changes
import ../state/store
import ../wording
import ./rating { RatingBadge }
import ./substitute { Substitute }
import ./walks { Walks }

pub view Vacancy(place: Place) {
  live seat = store.plan.seat(place)

  <section class="panel vacancy" tabindex="-1" aria-label="In place of {@seat.regular.name}">
    <header>
      <h3>{@seat.position.label}</h3>
      <span class="muted">
        "for {wording.first_name(@seat.regular)}, rated {@seat.regular.rating}"
      </span>
    </header>
    if @seat.status is :borrowed(person, is_confirmed) {
      <Substitute place={place} person={person} is_confirmed={is_confirmed}/>
    } else {
      <Candidates place={place}/>
    }
  </section>
}

view Candidates(place: Place) {
  live people = shortlist(store.plan, place)
  live ideal = store.plan.sheets[place.sheet].ideal_rating(place.seat)
  live balance = wording.balance(store.plan.sheets[place.sheet])
  live survivors = preview.survivors(place)
  live gaps = Set.of(@people.map(person => person.gap_to(@ideal)))

  if @people.is_empty() {
    <p class="nobody muted">"Nobody to offer."</p>
  } else if @balance is some(balance) {
    <p class="balance muted">{balance}</p>
  }

  for gap in @gaps {
    <h4 class="eyebrow" class.level={gap == 0}>{wording.fit(gap)}</h4>
    <ol>
      for person in @people if person.gap_to(@ideal) == gap {
        <Candidate
          place={place}
          person={person}
          would_go={@survivors is some(left) and not left.has(person)}
        />
      }
    </ol>
  }
}

view Candidate(place: Place, person: Person, would_go: Bool) {
  live regular = Text(wording.first_name(store.plan.seat(place).regular))

  <li class="candidate" class.would-go={would_go}>
    <RatingBadge person={person}/>
    <div>
      <b>{person.name}</b>
      <small class="muted">{wording.last_asked(store.plan, person)}</small>
    </div>
    <button
      class="small ghost"
      aria-label="{person.name} said no to standing in for {@regular}"
      on.click={changes.make_and_tell(:refuse(place, person))}
    >
      "Said no"
    </button>
    <button
      class="small pick"
      aria-label="Pick {person.name} for {@regular}"
      on.pointerenter={preview.start(place, person)}
      on.pointerleave={preview.stop()}
      on.focus={preview.start(place, person)}
      on.blur={preview.stop()}
      on.click={changes.make_and_tell(:pick(place, person))}
    >
      "Pick"
    </button>
    <Walks place={place} person={person}/>
  </li>
}

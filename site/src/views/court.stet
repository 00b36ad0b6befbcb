// The team's half of the court, where each player is a box to tick.
import ../rules/plan { Place }
import ../rules/sheet { Seat }
import ../state/changes
import ../state/chosen
import ../wording { first_name }

pub view Court() {
  <hgroup>
    <h2>"Who's missing?"</h2>
    <p>"Tick everyone who has dropped out."</p>
  </hgroup>
  <div class="floor light">
    <div class="net"></div>
    <div class="court">
      for at, seat in chosen.sheet.seats key at {
        <Player seat={seat} place={Place { sheet: chosen.index, seat: at }}/>
      }
    </div>
  </div>
}

view Player(seat: Seat, place: Place) {
  <label
    class="player"
    class.vacant={seat.status is :vacant}
    class.borrowed={seat.status is :borrowed(_, _)}
  >
    <input
      type="checkbox"
      aria-label="{seat.regular.name} is missing"
      checked={seat.status is not :present}
      on.change={changes.make_and_tell(if checked { :drop_out(place) } else { :come_back(place) })}
    />
    if seat.substitute() is some(substitute) {
      <span class="shirt">"{substitute.rating}"</span>
      <b>{first_name(substitute)}</b>
      <span class="role">"for {first_name(seat.regular)}"</span>
    } else {
      <span class="shirt">"{seat.regular.rating}"</span>
      <b>{first_name(seat.regular)}</b>
      <span class="role">{seat.position.label}</span>
    }
  </label>
}

// The dialog that asks who played, and then finishes the day.
import widgets/dialog
import ../rules/desk { todays_picks }
import ../rules/period { clock_text }
import ../rules/plan { Place, Plan }
import ../state/changes
import ../state/other_tabs
import ../wording

data Pick { place: Place, has_played: Bool }

fn picks_of(plan: Plan) -> List<Pick> {
  todays_picks(plan).map(place => {
    Pick { place, has_played: plan.seat(place).status is :borrowed(_, true) }
  })
}

pub view Finish(on.close, on.finish) {
  // It goes on showing the day that it opened on, whatever another tab does meanwhile.
  var seen = other_tabs.glimpse()
  var picks = picks_of(@seen.plan)
  live calendar = @seen.plan.calendar
  live next = @calendar.next_match_day()
  live unfilled = @seen.plan.sheets.filter(it => @seen.plan.is_today(it) and it.has_vacancy())

  fn finish() {
    played = @picks.filter(it => it.has_played).map(it => it.place)
    if other_tabs.has_changed_since(@seen) {
      changes.warn(:out_of_date)
    } else if changes.make_and_tell(:finish_day(played)) {
      on.finish()
    }

    on.close()
  }

  <dialog.Dialog aria-labelledby="finish-title" on.close={on.close()}>
    // This isn't a form, since Enter on any of a form's boxes would submit it.
    <div class="stack">
      <h2 id="finish-title">"Finish {wording.date(@calendar.week, @calendar.today)}"</h2>
      if @picks.is_empty() {
        <p>"Nobody has been picked for today's matches."</p>
      } else {
        <p>"Whoever played keeps the appearance, and anyone else gets it back."</p>
        <ul>
          for at, pick in @picks key at {
            <Row plan={@seen.plan} place={pick.place} has_played={edit @picks[at].has_played}/>
          }
        </ul>
      }
      if not @unfilled.is_empty() {
        <p class="alert warning">
          "Teams with vacancies: {@unfilled.map(it => it.team).join(", ")}."
        </p>
      }
      <p class="muted">"The clock moves on to {wording.date(@next.week, @next.today)}."</p>
      <p class="muted">{wording.undo_limit}</p>
      <footer>
        <button type="button" on.click={on.close()}>"Cancel"</button>
        <button type="button" class="primary" on.click={finish()}>"Finish the day"</button>
      </footer>
    </div>
  </dialog.Dialog>
}

view Row(plan: Plan, place: Place, edit has_played: Bool) {
  (sheet, seat) = (plan.sheets[place.sheet], plan.seat(place))
  person = seat.substitute() else return
  regular = wording.first_name(seat.regular)

  <li>
    <div>
      <b>{person.name}</b>
      <small class="muted">
        "{clock_text(sheet.fixture.period.from)} · {sheet.team} · for {regular}"
      </small>
    </div>
    <label>
      <input
        type="checkbox"
        aria-label="{person.name} played for {regular}"
        checked={edit @has_played}
      />
      "Played"
    </label>
  </li>
}

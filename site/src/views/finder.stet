// The main screen: one team's sheet for one match.
import icons { Icon }
import ../preview
import ../sample/fixtures { now }
import ../state/chosen
import ../state/store
import ../wording
import ./court { Court }
import ./funnel { Funnel }
import ./progress { Progress }
import ./referee { ChangeReferee, Referee }
import ./strength { Strength }
import ./vacancy { Vacancy }

pub view Finder() {
  // A button that's removed never hears the pointer leave it. So a preview ends at any change, and
  // when this screen comes back.
  task end_preview {
    restart on store.plan, chosen.index

    preview.stop()
  }

  <Heading/>
  <div class="finder">
    <section class="panel stack" aria-label="Team sheet">
      <Court key={chosen.index}/>
      <Strength sheet={chosen.sheet} cap={store.plan.limits.rating}/>
    </section>
    <div class="stack">
      <Progress/>
      <div class="vacancies" key={chosen.index}>
        for place in store.plan.places(chosen.index) key place.seat {
          if store.plan.seat(place).status is not :present { <Vacancy place={place}/> }
        }
      </div>
      if not store.plan.vacancies(chosen.index).is_empty() { <Funnel/> }
    </div>
  </div>
}

view Heading() {
  var is_changing_referee = false
  live fixture = chosen.sheet.fixture

  <header>
    <div>
      <h1>{chosen.sheet.team} <span>" v {chosen.sheet.opponent()}"</span></h1>
      <ul class="facts">
        if @fixture.period.day == store.today {
          <li class="countdown">"Starts in {@fixture.period.from - now} minutes"</li>
        }
        <li>
          <Icon name={icons.clock}/>
          "{wording.day_name(@fixture.period.day, store.today)}, {@fixture.period.hours()}"
        </li>
        <li><Icon name={icons.map_pin}/>"{@fixture.building.label} gym"</li>
        <li>
          <Icon name={icons.flag}/>
          <Referee label="Referee" fixture={@fixture}/>
          " "
          <button class="small" aria-haspopup="dialog" on.click={@is_changing_referee = true}>
            "Change"
          </button>
        </li>
      </ul>
    </div>
    <label>
      <span class="eyebrow">"Your team and match"</span>
      <select value={chosen.index} on.change={chosen.choose(value)}>
        for day in store.plan.calendar.open_days() {
          for index, sheet in store.plan.sheets if sheet.fixture.period.day == day key index {
            <option value={index}>
              "{wording.start(sheet.fixture, store.today)} · {sheet.team}"
            </option>
          }
        }
      </select>
    </label>
  </header>
  if @is_changing_referee { <ChangeReferee on.close={@is_changing_referee = false}/> }
}

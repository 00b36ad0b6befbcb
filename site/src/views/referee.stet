// A match's referee, and the dialog that changes them.
import icons { Icon }
import widgets/dialog
import ../rules/desk { referee_choices }
import ../rules/league { Fixture, Person }
import ../state/changes
import ../state/chosen
import ../state/other_tabs
import ../state/store
import ../wording

// Their name, which is marked if they've dropped out that day.
pub view Referee(label: Str, fixture: Fixture) {
  <span class="referee">
    "{label}: {store.plan.referee(fixture).name}"
    if store.plan.has_lost_referee(fixture) {
      " "
      <span class="badge danger">"dropped out"</span>
    }
  </span>
}

pub view ChangeReferee(on.close) {
  // It stays with the match that it opened on, though another tab may move the page to a new day.
  var fixture = copy chosen.sheet.fixture
  var match_day = store.plan.calendar.days_passed_on(@fixture.period.day)
  var problem: Text? = none

  fn choose(person: Person) {
    if other_tabs.has_been_finished(@fixture, @match_day) {
      changes.warn(:out_of_date)
      return on.close()
    }

    @problem = changes.make_quietly(:set_referee(@fixture, person)).map(wording.objection)
    if @problem is none { on.close() }
  }

  <dialog.Dialog aria-labelledby="referee-title" on.close={on.close()}>
    <div class="choosing">
      <hgroup>
        <h2 id="referee-title">"Choose a referee"</h2>
        <p>"{@fixture.title()} · {@fixture.period.day.label}, {@fixture.period.hours()}"</p>
      </hgroup>
      <ul>
        for person in referee_choices(store.plan, @fixture) {
          is_current = store.plan.referees(person, @fixture)
          <li>
            <button class="plain" aria-current={is_current} on.click={choose(person)}>
              <span class="person">{person.name}</span>
              if person.is_same_as(@fixture.usual_referee) {
                " "
                <span class="badge">"usual"</span>
              }
              if is_current { <Icon name={icons.check}/> }
            </button>
          </li>
        }
      </ul>
      if @problem is some(problem) { <p class="alert danger" role="alert">{problem}</p> }
      <footer><button type="button" on.click={on.close()}>"Cancel"</button></footer>
    </div>
  </dialog.Dialog>
}

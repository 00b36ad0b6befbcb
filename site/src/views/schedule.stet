// The open days' matches as a calendar, which shows the ones that overlap.
import ../rules/league { Building, Fixture }
import ../rules/outlook { Outlook, outlook }
import ../rules/period { clock_text }
import ../state/store
import ../wording
import ./referee { Referee }

const opening = 11 * 60 + 30
const closing = 14 * 60

pub view Schedule(on.open: Int) {
  <hgroup class="page-title">
    <h1>"The next two match days"</h1>
    <p>
      "Nobody can stand in at a match that overlaps their own. Choose a team to find it substitutes."
    </p>
  </hgroup>
  <div class="days">
    for day in store.plan.calendar.open_days() {
      name = wording.day_name(day, store.today)
      <section class="panel" aria-label={name}>
        <h2>{name}</h2>
        <div class="calendar">
          <div class="hours" aria-hidden="true">
            for minute in opening..closing by 30 {
              <small class="muted">{clock_text(minute)}</small>
            }
          </div>
          for building in Building.all {
            <h3 class="eyebrow">"{building.label} gym"</h3>
            <div class="gym">
              for fixture in store.plan.league.fixtures
                  if fixture.period.day == day and fixture.building == building {
                <Booking fixture={fixture} on.open={on.open(value)}/>
              }
            </div>
          }
        </div>
      </section>
    }
  </div>
}

fn percent_of_day(minutes: Int) -> F64 { F64(minutes) * 100.0 / F64(closing - opening) }

table tone(state: Outlook) -> Literal {
  :all_present                              => "muted"
  :open(_) or :waiting(_) or :needs_referee => "warning"
  :ready                                    => "success"
  :stuck(_)                                 => "danger"
}

view Booking(fixture: Fixture, on.open: Int) {
  <article
    aria-label={fixture.title()}
    style.top="{percent_of_day(fixture.period.from - opening)}%"
    style.min-height="{percent_of_day(fixture.period.to - fixture.period.from)}%"
  >
    <small>{fixture.period.hours()}</small>
    for index, sheet in store.plan.sheets if sheet.fixture.id == fixture.id key index {
      state = outlook(store.plan, sheet)
      <button class="plain" on.click={on.open(index)}>
        <b>{sheet.team}</b>
        <small class={tone(state)}>{wording.headline(state)}</small>
      </button>
    }
    <small class="muted"><Referee label="Ref" fixture={fixture}/></small>
  </article>
}

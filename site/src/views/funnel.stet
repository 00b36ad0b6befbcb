// Accounts for everyone on the roster, so that a captain can see why a name isn't offered.
import ../rules/plan { Plan, Refusal }
import ../rules/sheet { Sheet }
import ../rules/verdict { Finding, Verdict, findings }
import ../state/changes
import ../state/chosen
import ../state/store

const verdicts: List<Verdict> = [
  :unavailable(:playing),
  :unavailable(:refereeing),
  :unavailable(:borrowed),
  :unavailable(:refused),
  :unavailable(:other_building),
  :unavailable(:in_meeting),
  :unavailable(:no_appearances_left),
  :unavailable(:dropped_out),
  :wrong_position,
  :others_unfilled,
  :no_room,
  :offered,
]

table title(verdict: Verdict) -> Str {
  :unavailable(:playing)             => "Due to play at that time"
  :unavailable(:refereeing)          => "Refereeing at that time"
  :unavailable(:borrowed)            => "Already picked"
  :unavailable(:refused)             => "Said no to this match"
  :unavailable(:other_building)      => "In the other building"
  :unavailable(:in_meeting)          => "In a meeting"
  :unavailable(:no_appearances_left) => "No appearances left"
  :unavailable(:dropped_out)         => "Dropped out that day"
  :wrong_position                    => "Can't cover a vacancy"
  :others_unfilled                   => "Other places can't be filled"
  :no_room                           => "No full team within the cap"
  :offered                           => "On your lists"
}

pub view Funnel() {
  live found = findings(store.plan, chosen.index)
  live offered = @found.count(it => it.verdict == :offered)

  <section class="panel funnel" tabindex="-1">
    <hgroup>
      <h2>"From {@found.size} people to {@offered}"</h2>
      <p>"Each dot is someone on the roster. Open a row to see who."</p>
    </hgroup>
    for at, verdict in verdicts key at {
      group = @found.filter(it => it.verdict == verdict)
      if not group.is_empty() { <Group verdict={verdict} group={group}/> }
    }
  </section>
}

view Group(verdict: Verdict, group: [Finding]) {
  <details class.offered={verdict == :offered}>
    <summary>
      <span class="title">{title(verdict)}</span>
      <b>"{group.size}"</b>
      <span class="dots" aria-hidden="true">
        for found in group key found.person.name { <i></i> }
      </span>
    </summary>
    <ul>
      for found in group key found.person.name {
        <li>
          <span class="rating"><span class="sr-only">"Rated "</span>"{found.person.rating}"</span>
          <div>
            <span class="person">{found.person.name}</span>
            if verdict == :unavailable(:refused) {
              <Reconsider
                refusal={Refusal { person: found.person, fixture_id: chosen.sheet.fixture.id }}
              />
            } else {
              <small class="muted">{details(store.plan, chosen.sheet, found).join(", ")}</small>
            }
          </div>
        </li>
      }
    </ul>
  </details>
}

view Reconsider(refusal: Refusal) {
  <button
    class="link"
    aria-label="{refusal.person.name} can play after all"
    on.click={changes.make_and_tell(:withdraw_refusal(refusal))}
  >
    "Can play after all"
  </button>
}

fn details(plan: Plan, sheet: Sheet, found: Finding) -> List<Text> {
  (person, period) = (found.person, sheet.fixture.period)
  matches = plan.league.fixtures.filter(it => it.period.overlaps(period))
  sheets = plan.sheets.filter(it => it.fixture.period.overlaps(period))
  match found.verdict {
    :unavailable(:playing) => sheets.filter(it => it.has_regular(person)).map(team_and_hours)
    :unavailable(:refereeing) =>
      matches.filter(it => plan.referees(person, it)).map(it => it.title())
    :unavailable(:borrowed) => sheets.filter(it => it.borrows(person)).map(team_and_hours)
    :unavailable(:in_meeting) => person.meetings
      .filter(it => it.period.overlaps(period))
      .map(it => "{it.title}, {it.period.hours()}")
    :unavailable(:no_appearances_left) => [
      "Has used {plan.appearances(person)} of {plan.limits.appearances}",
    ]
    :no_room if found.lowest_total is some(total) => ["Team would be {total} or more"]
    else => person.positions.map(it => Text(it.label))
  }
}

fn team_and_hours(sheet: Sheet) -> Text { "{sheet.team}, {sheet.fixture.period.hours()}" }

// The banner above the vacancies, which says where things stand and what to do next.
import icons { Icon }
import ../clipboard
import ../rules/outlook { Outlook, Shortage, outlook }
import ../rules/sheet { Sheet }
import ../state/changes
import ../state/chosen
import ../state/store
import ../wording { headline, lineup, points }

pub view Progress() {
  live state = outlook(store.plan, chosen.sheet)
  live fixture = chosen.sheet.fixture

  <div
    class="panel progress"
    class.ready={@state is :ready}
    class.stuck={@state is :stuck(_)}
    tabindex="-1"
  >
    if @state is :ready { <Icon name={icons.volleyball}/> }
    <div role="status">
      <h2>{headline(@state)}</h2>
      <p>{advice(@state, chosen.sheet, store.plan.limits.rating)}</p>
      if store.plan.has_lost_referee(@fixture) {
        <p class="no-referee">
          "{store.plan.referee(@fixture).name} has dropped out, so this match needs another referee."
        </p>
      }
    </div>
    if @state is :open(_) {
      <button class="primary" on.click={changes.make_and_tell(:pick_the_rest(chosen.index))}>
        <Icon name={icons.sparkles}/>"Pick for me"
      </button>
    } else if @state is :needs_referee | :ready {
      <button on.click={clipboard.copy_for_chat(lineup(chosen.sheet, store.today))}>
        <Icon name={icons.clipboard}/>"Copy lineup"
      </button>
    }
  </div>
}

fn advice(state: Outlook, sheet: Sheet, cap: Int) -> Text {
  match state {
    :all_present => "If someone drops out, tick them on the court to see who could stand in."
    :open(_) => "{points(cap - sheet.rating())} left under the cap. Anyone listed leaves room for a full team."
    :waiting(_) => "{comparison(sheet)} Send each message, and record the reply."
    :needs_referee | :ready => "Everyone has said yes. {comparison(sheet)}"
    :stuck(shortage) => way_out(shortage, sheet, cap)
  }
}

fn comparison(sheet: Sheet) -> Text {
  drift = sheet.drift()
  if drift == 0 { return "The team is exactly as strong as usual." }
  direction = if drift > 0 { "stronger" } else { "weaker" }
  "The team is {points(drift.abs())} {direction} than usual."
}

fn way_out(shortage: Shortage, sheet: Sheet, cap: Int) -> Text {
  problem: Text = match shortage {
    :nobody_plays(position) => "Nobody who is available plays {position.name}."
    :too_few_people => "Too few people are available to cover all these positions at once."
    :over_cap(lowest) => "The lowest-rated full team would total {lowest}, and the cap is {cap}."
  }

  remedy = if sheet.has_substitutes() { "Try releasing a substitute, or see" } else { "See" }
  "{problem} {remedy} below for who is ruled out."
}

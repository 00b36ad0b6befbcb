// The banner above the vacancies, which says where things stand and what to do next.
import icons { Icon }
import ../clipboard
import ../rules/outlook { outlook }
import ../state/changes
import ../state/chosen
import ../state/store
import ../wording { advice, headline, lineup, lost_referee }

pub view Progress() {
  live state = outlook(store.plan, chosen.sheet)

  <div
    class="panel progress"
    class.ready={@state is :ready}
    class.stuck={@state is :stuck(_)}
    tabindex="-1"
  >
    if @state is :ready { <Icon name={icons.volleyball}/> }
    <div role="status">
      <h2>{headline(@state)}</h2>
      <p>{advice(@state, chosen.sheet, store.plan.limits.rating)}</p>
      if lost_referee(store.plan, chosen.sheet.fixture) is some(warning) {
        <p class="no-referee">{warning}</p>
      }
    </div>
    if @state is :open(_) {
      <button class="primary" on.click={changes.make_and_tell(:pick_the_rest(chosen.index))}>
        <Icon name={icons.sparkles}/>"Pick for me"
      </button>
    } else if @state is :needs_referee | :ready {
      <button on.click={clipboard.copy_for_chat(lineup(chosen.sheet, store.today))}>
        <Icon name={icons.clipboard}/>"Copy lineup"
      </button>
    }
  </div>
}

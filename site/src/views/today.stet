// Where the league's clock stands, which is above every screen.
import icons { Icon }
import ../state/store
import ../wording
import ./finish { Finish }

pub view Today(on.finish) {
  var is_finishing = false

  <div class="today">
    <Icon name={icons.calendar}/>
    <p role="status">{wording.date(store.plan.calendar.week, store.today)}</p>
    <button on.click={@is_finishing = true}>"Finish today"</button>
  </div>
  if @is_finishing {
    <Finish on.close={@is_finishing = false} on.finish={on.finish()}/>
  }
}

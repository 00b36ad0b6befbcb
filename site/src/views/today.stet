// Where the league's clock stands, which is above every screen.
import icons { Icon }
import ../week
import ../wording

pub view Today() {
  <div class="today">
    <Icon name={icons.calendar}/>
    <p role="status">{wording.date(week.plan.calendar.week, week.today)}</p>
  </div>
}

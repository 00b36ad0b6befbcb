// The season's finished days, newest first.
import ../rules/season { FinishedDay, ShortTeam }
import ../week
import ../wording

pub view History() {
  <hgroup class="page-title">
    <h1>"History"</h1>
    <p>"Who stood in this season. Each time counts as an appearance."</p>
  </hgroup>
  if week.plan.season.history.is_empty() {
    <p class="panel empty">"No day has been finished yet this season."</p>
  }
  for at, day in reverse week.plan.season.history key at { <Day day={day}/> }
}

view Day(day: FinishedDay) {
  live date = wording.date(day.week, day.day)

  <section class="panel finished" aria-label={@date}>
    <h2>{@date}</h2>
    if day.teams.is_empty() { <p class="muted">"Nobody was missing."</p> }
    <div class="teams">
      for at, team in day.teams key at { <Team team={team}/> }
    </div>
  </section>
}

view Team(team: ShortTeam) {
  <article>
    <h3>{team.name} <span class="muted">" v {team.opponent}"</span></h3>
    <ul>
      for at, gap in team.gaps key at {
        if gap.substitute is some(name) {
          <li><b>{name}</b>" for {gap.regular}"</li>
        } else {
          <li class="unfilled">"{gap.regular}'s place stayed empty"</li>
        }
      }
    </ul>
    <p>"Rating on court " <b>"{team.rating}"</b> ", usually {team.usual_rating}"</p>
  </article>
}

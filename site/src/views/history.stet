// The season's finished days, newest first.
import ../rules/season { FinishedDay, FinishedSheet }
import ../state/store
import ../wording

pub view History() {
  live days = store.plan.season.finished_days()

  <hgroup class="page-title">
    <h1>"History"</h1>
    <p>"Who stood in this season. Each time counts as an appearance."</p>
  </hgroup>
  if @days.is_empty() {
    <p class="panel empty">"No day has been finished yet this season."</p>
  }
  for at, day in reverse @days key at { <Day day={day}/> }
}

view Day(day: FinishedDay) {
  live date = wording.date(day.week, day.day)

  <section class="panel finished" aria-label={@date}>
    <h2>{@date}</h2>
    if day.sheets.is_empty() { <p class="muted">"Nobody was missing."</p> }
    <div class="teams">
      for at, sheet in day.sheets key at { <Team sheet={sheet}/> }
    </div>
  </section>
}

view Team(sheet: FinishedSheet) {
  <article>
    <h3>{sheet.team} <span class="muted">" v {sheet.opponent}"</span></h3>
    <ul>
      for at, gap in sheet.gaps key at {
        if gap.substitute is some(name) {
          <li><b>{name}</b>" for {gap.regular}"</li>
        } else {
          <li class="unfilled">"{gap.regular}'s place stayed empty"</li>
        }
      }
    </ul>
    <p>"Rating on court " <b>"{sheet.rating}"</b> ", usually {sheet.usual_rating}"</p>
  </article>
}

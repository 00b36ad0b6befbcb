// The league's two caps, and a way back to the first visit.
import widgets/dialog
import ../rules/plan { AppearanceCap, Limits, RatingCap }
import ../week
import ../wording

pub view Settings(on.close) {
  var rating: RatingCap? = week.plan.limits.rating
  var appearances: AppearanceCap? = week.plan.limits.appearances
  var problem: Text? = none

  fn save() {
    limits = Limits { rating: @rating else return, appearances: @appearances else return }
    @problem = week.attempt(:set_limits(limits)).map(wording.objection)
    if @problem is none { on.close() }
  }

  action start_over() {
    skip if running

    detail =
      "Every team's ticks, picks and answers, and both caps, go back to how you first found them."
    if await dialog.confirm(
      "Start the week over?",
      detail: detail,
      accept: "Start over",
      is_destructive: true,
    ) {
      week.start_over()
      await on.close()
    }
  }

  <dialog.Dialog aria-label="League settings" on.close={on.close()}>
    <form on.submit={save()} on.input={@problem = none}>
      <h2>"League settings"</h2>
      <label>
        "Rating cap"
        <input aria-label="Rating cap" inputmode="numeric" required value={edit @rating}/>
        <small>
          "The most that six ratings may add up to, in a team that has borrowed anyone."
        </small>
      </label>
      <label>
        "Appearance cap"
        <input aria-label="Appearance cap" inputmode="numeric" required value={edit @appearances}/>
        <small>"How many times one person may play as a substitute this season."</small>
      </label>
      if @problem is some(problem) { <p class="alert danger" role="alert">{problem}</p> }
      <footer>
        <button type="button" class="ghost" style.margin-right="auto" on.click={start_over()}>
          "Start over…"
        </button>
        <button type="button" on.click={on.close()}>"Cancel"</button>
        <button class="primary">"Save"</button>
      </footer>
    </form>
  </dialog.Dialog>
}

// The league's two caps, a new season, and a way back to the first visit.
import calls { Edit }
import editing { Draft }
import widgets/dialog
import ../rules/plan { Limits }
import ../state/changes
import ../state/store
import ../wording

table Restart | question: Str                      | accept: Str {
  new_season  | "Start a new season?"              | "Start new season"
  first_visit | "Start over from the first visit?" | "Start over"
}

table consequences(restart: Restart) -> Str {
  :new_season  => "History is emptied, everyone's past appearances are cleared, and it's Week 1 again. Both caps, the referees, the order of turns, and all ticks, picks and answers stay."
  :first_visit => "Every team's ticks, picks and answers, the referees and both caps go back to how you first found them. History goes too, and it's Week 1, Tuesday again."
}

pub view Settings(on.close) {
  // A draft's fields show their types' messages, which fields that are tied to plain vars don't.
  var draft = Draft.of(store.plan.limits)
  var problem: Text? = none

  fn save(entered: Edit<Limits>) {
    limits = entered.over(store.plan.limits)
    @problem = changes.make_quietly(:set_limits(limits)).map(wording.objection)
    if @problem is none { on.close() }
  }

  action ask_to_restart(restart: Restart) {
    skip if running

    if await dialog.confirm(
      restart.question,
      detail: "{consequences(restart)} {wording.undo_limit}",
      accept: restart.accept,
      is_destructive: true,
    ) {
      match restart {
        :new_season => changes.make_and_tell(:start_season)
        :first_visit => changes.start_over()
      }

      await on.close()
    }
  }

  <dialog.Dialog aria-label="League settings" on.close={on.close()}>
    <form edits={edit @draft} key="limits" on.submit={save(form)} on.input={@problem = none}>
      <h2>"League settings"</h2>
      <label>
        "Rating cap"
        <input aria-label="Rating cap" inputmode="numeric" required value={edit @draft.rating}/>
        <small>
          "The most that six ratings may add up to, in a team that has borrowed anyone."
        </small>
      </label>
      <label>
        "Appearance cap"
        <input
          aria-label="Appearance cap"
          inputmode="numeric"
          required
          value={edit @draft.appearances}
        />
        <small>"How many times one person may play as a substitute this season."</small>
      </label>
      if @problem is some(problem) { <p class="alert danger" role="alert">{problem}</p> }
      <div class="row">
        <button type="button" on.click={ask_to_restart(:new_season)}>"New season…"</button>
        <button type="button" on.click={ask_to_restart(:first_visit)}>"Start over…"</button>
      </div>
      <footer>
        <button type="button" on.click={on.close()}>"Cancel"</button>
        <button class="primary">"Save"</button>
      </footer>
    </form>
  </dialog.Dialog>
}

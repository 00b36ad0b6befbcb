import icons { Icon }
import site
import widgets/dialog
import widgets/tabs
import widgets/toasts
import ./state/changes
import ./state/chosen
import ./state/store
import ./state/undo
import ./views/finder { Finder }
import ./views/history { History }
import ./views/people { People }
import ./views/schedule { Schedule }
import ./views/settings { Settings }
import ./views/today { Today }

const config = site.Config { base: "./" }

table Screen | label: Str {
  finder     | "Substitutes"
  schedule   | "Matches"
  people     | "Roster"
  history    | "History"
}

var screen = Screen.finder
var is_in_settings = false

view Page() {
  <Masthead/>
  <main>
    if store.has_lost_work {
      <p class="alert warning" role="alert">
        "Some of what was saved in this browser couldn't be brought back. Check each team's ticks, picks and answers, the referees and both caps."
      </p>
    }
    <Today on.finish={show_finder()}/>
    <tabs.Panel id="screens">
      match @screen {
        :finder => <Finder/>
        :schedule => <Schedule on.open={open_sheet(value)}/>
        :people => <People/>
        :history => <History/>
      }
    </tabs.Panel>
    <footer class="muted">
      "The league is made up, and it's 11:30 there until you finish the day. What you do is kept in this browser."
    </footer>
  </main>
  if @is_in_settings { <Settings on.close={@is_in_settings = false}/> }
  <dialog.ConfirmDialog/>
  <toasts.ToastList/>
}

fn open_sheet(index: Int) {
  chosen.choose(index)
  show_finder()
}

fn show_finder() {
  @screen = :finder
  Window.scroll_into_view("masthead")
}

view Masthead() {
  <header id="masthead" class="masthead">
    <div class="bar dark">
      <p class="name"><Icon name={icons.volleyball}/>"Lunchtime Substitute"</p>
      <nav>
        <tabs.Tabs
          id="screens"
          aria-label="Screens"
          items={Screen.all}
          selected={@screen}
          on.select={@screen = value}
        >
          view label(screen) { {screen.label} }
        </tabs.Tabs>
      </nav>
      <div class="tools">
        <button
          class="ghost"
          aria-label="Undo"
          disabled={not undo.is_possible}
          on.click={changes.undo_last()}
        >
          <Icon name={icons.undo_2}/><span class="wide-only">"Undo"</span>
        </button>
        <button class="ghost" aria-label="League settings" on.click={@is_in_settings = true}>
          <Icon name={icons.sliders_horizontal}/><span class="wide-only">"League settings"</span>
        </button>
      </div>
    </div>
  </header>
}

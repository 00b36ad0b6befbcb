import icons { Icon }
import site
import widgets/dialog
import widgets/toasts
import ./views/finder { Finder }
import ./views/settings { Settings }
import ./week

const config = site.Config { base: "./" }

view Page() {
  var is_in_settings = false

  <header class="masthead">
    <div class="bar dark">
      <p class="name"><Icon name={icons.volleyball}/>"Lunchtime Substitute"</p>
      <div class="tools">
        <button
          class="ghost"
          aria-label="Undo"
          disabled={not week.can_undo}
          on.click={week.undo_last()}
        >
          <Icon name={icons.undo_2}/><span class="wide-only">"Undo"</span>
        </button>
        <button class="ghost" aria-label="League settings" on.click={@is_in_settings = true}>
          <Icon name={icons.sliders_horizontal}/><span class="wide-only">"League settings"</span>
        </button>
      </div>
    </div>
  </header>
  <main><Finder/></main>
  if @is_in_settings { <Settings on.close={@is_in_settings = false}/> }
  <dialog.ConfirmDialog/>
  <toasts.ToastList/>
}

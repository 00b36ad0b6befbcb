import icons { Icon }
import site
import widgets/toasts
import ./views/finder { Finder }

const config = site.Config { base: "./" }

view Page() {
  <header class="masthead">
    <div class="bar dark">
      <p class="name"><Icon name={icons.volleyball}/>"Lunchtime Substitute"</p>
    </div>
  </header>
  <main><Finder/></main>
  <toasts.ToastList/>
}

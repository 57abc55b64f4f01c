import icons { Icon }
import widgets/toasts
import widgets/tooltips
import ./views/stage { Stage }
import ./views/summary { Summary }
import ./views/timeline { Timeline }

view Page() {
  <div class="app dark">
    <header>
      <hgroup>
        <h1><Icon name={icons.scissors}/>"Macro Trimmer"</h1>
        <p>"Record a chore, cut the fumbles, and get a brisk replay with no key left held."</p>
      </hgroup>
    </header>
    <main>
      <Stage/>
      <Summary/>
      <Timeline/>
    </main>
    <tooltips.Tooltips/>
    <toasts.ToastList/>
  </div>
}

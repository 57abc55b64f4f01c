import icons { Icon }
import ./views/stage { Stage }

view Page() {
  <div class="app dark">
    <header>
      <hgroup>
        <h1><Icon name={icons.scissors}/>"Macro Trimmer"</h1>
        <p>"Record a chore, cut the fumbles, and get a brisk replay with no key left held."</p>
      </hgroup>
    </header>
    <main>
      <Stage/>
    </main>
  </div>
}

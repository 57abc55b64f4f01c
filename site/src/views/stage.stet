// The practice form at the playhead, with the accounts that it has added and the keys that are
// down.
import icons { Icon }
import ../rules/events { Control }
import ../rules/form { Account }
import ../rules/words { account_details, account_name, form_description, key_name, seconds }
import ../state/player { Version }
import ../state/recording
import ./form_picture { FormPicture }

pub view Stage() {
  live scene = if recording.is_on { recording.scene } else { player.scene }

  <section class="stage panel" class.recording={recording.is_on} aria-label="Practice form">
    <div class="paper">
      <div
        id="form"
        role={if recording.is_on { "application" } else { "img" }}
        aria-label={form_description(@scene.form)}
        tabindex="-1"
        data-tip={
          if recording.is_on { none } else { "This is a replay. Record your own to use the form." }
        }
        on.pointerdown={recording.pointer_down(event)}
        on.pointermove={recording.pointer_move(event)}
        on.pointerup={recording.pointer_up(event)}
        on.pointercancel={recording.pointer_cancel(event)}
        // A Mac opens a menu for Ctrl with a click, which would swallow the release.
        on.contextmenu={if recording.is_on { event.prevent_default() }}
      >
        <FormPicture scene={@scene} shows_pointer={not recording.is_on}/>
      </div>
      <Accounts accounts={@scene.form.accounts}/>
    </div>
    <div class="transport">
      if recording.is_on {
        <p class="on-air">"Recording · {seconds(recording.elapsed)}"</p>
      } else {
        <Transport/>
      }
      <Held controls={@scene.held}/>
    </div>
  </section>
}

view Accounts(accounts: [Account]) {
  <div class="accounts">
    <h2>"Test accounts " <span>"{accounts.size}"</span></h2>
    if accounts.is_empty() { <p>"None yet. Each one that’s added shows here."</p> }
    <ol follow={accounts.size}>
      for index, account in accounts key index {
        <li><b>{account_name(account)}</b><small>{account_details(account)}</small></li>
      }
    </ol>
  </div>
}

view Transport() {
  <button
    class="icon primary"
    aria-label={if player.is_playing { "Pause" } else { "Play" }}
    on.click={player.toggle_play()}
  >
    <Icon name={if player.is_playing { icons.pause } else { icons.play }}/>
  </button>
  <div class="segmented" role="group" aria-label="Version to show">
    for version in Version.all {
      <button aria-pressed={version == player.version} on.click={player.switch_to(version)}>
        {version.label}
      </button>
    }
  </div>
  <input
    type="range"
    aria-label="Playhead"
    aria-valuetext={seconds(player.time)}
    min="0"
    max={player.macro.length}
    value={Int(player.time)}
    on.input={player.seek(player.version, value)}
  />
  <span class="clock">"{seconds(player.time)} of {seconds(player.macro.length)}"</span>
}

view Held(controls: [Control]) {
  <div class="held" role="group" aria-label="Held down">
    for index, control in controls key index {
      match control {
        :button => <kbd class="tone-click">"Button"</kbd>
        :key(:modifier(modifier)) => <kbd class="tone-modifier">{modifier.label}</kbd>
        :key(key) => <kbd class="tone-key">{key_name(key)}</kbd>
      }
    }
    if controls.is_empty() { <span>"Nothing held"</span> }
  </div>
}

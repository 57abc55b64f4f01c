// The practice form at the playhead, with the accounts that it has added and the keys that are
// down.
import icons { Icon }
import ../rules/events { Control }
import ../rules/form { Account }
import ../rules/words { account_details, account_name, key_name, seconds }
import ../state/player { Version }
import ./form_picture { FormPicture }

pub view Stage() {
  <section class="stage panel" aria-label="Practice form">
    <div class="paper">
      <div class="form"><FormPicture scene={player.scene}/></div>
      <Accounts accounts={player.scene.form.accounts}/>
    </div>
    <div class="transport">
      <Transport/>
      <Held controls={player.scene.held}/>
    </div>
  </section>
}

view Accounts(accounts: [Account]) {
  <div class="accounts">
    <h2>"Test accounts " <span>"{accounts.size}"</span></h2>
    if accounts.is_empty() { <p>"None yet. Each one that’s added shows here."</p> }
    <ol follow={accounts.size}>
      for index, account in accounts key index {
        <li><b>{account_name(account)}</b><small>{account_details(account)}</small></li>
      }
    </ol>
  </div>
}

view Transport() {
  <button
    class="icon primary"
    aria-label={if player.is_playing { "Pause" } else { "Play" }}
    on.click={player.toggle_play()}
  >
    <Icon name={if player.is_playing { icons.pause } else { icons.play }}/>
  </button>
  <div class="segmented" role="group" aria-label="Version to show">
    for version in Version.all {
      <button aria-pressed={version == player.version} on.click={player.switch_to(version)}>
        {version.label}
      </button>
    }
  </div>
  <input
    type="range"
    aria-label="Playhead"
    aria-valuetext={seconds(player.time)}
    min="0"
    max={player.macro.length}
    value={Int(player.time)}
    on.input={player.seek(player.version, value)}
  />
  <span class="clock">"{seconds(player.time)} of {seconds(player.macro.length)}"</span>
}

view Held(controls: [Control]) {
  <div class="held" role="group" aria-label="Held down">
    for index, control in controls key index {
      match control {
        :button => <kbd class="tone-click">"Button"</kbd>
        :key(:modifier(modifier)) => <kbd class="tone-modifier">{modifier.label}</kbd>
        :key(key) => <kbd class="tone-key">{key_name(key)}</kbd>
      }
    }
    if controls.is_empty() { <span>"Nothing held"</span> }
  </div>
}

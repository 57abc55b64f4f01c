import widgets/dialog
import widgets/shortcuts
import ../state/commands

pub view Help() {
  <dialog.Dialog aria-label="Keyboard shortcuts" on.close={commands.show_help(false)}>
    <h2>"Keyboard shortcuts"</h2>
    <shortcuts.Sheet commands={commands.commands}/>
    <footer><button on.click={commands.show_help(false)}>"Close"</button></footer>
  </dialog.Dialog>
}

// The dialog for a loop with values, which shows what the turns would do as the list is typed.
import icons { Icon }
import widgets/dialog
import ../rules/limits { Turns }
import ../rules/preview { preview_of, warning_of }
import ../rules/span { Passage }
import ../rules/value_list { ValueList }
import ../rules/value_loop { ValueLoop }
import ../rules/words { account_details, account_name }
import ../state/editor
import ../state/project

// These outlast the dialog.
var text = ""
var turns: Turns? = 3

pub view ValuesDialog(passage: Passage) {
  live list = ValueList(@text)
  live preview = preview_of(project.edited, passage, @list, @turns)

  fn confirm() {
    :ready(made) = @preview else return
    editor.put_loop(made.looped.macro, passage.span)

    // The button that opened the dialog is disabled now, and can't take the focus back.
    Window.focus("timeline")
  }

  <dialog.Dialog
    class="values"
    aria-label="Loop with values"
    on.close={editor.ask_for_values(false)}
  >
    <form on.submit={confirm()}>
      <h2>"Loop with values"</h2>
      <label>
        "List"
        <textarea
          autofocus
          spellcheck="false"
          autocapitalize="off"
          placeholder="Name,Email\nBea King,bea@ex.dev\nQA \{n},qa\{n}@ex.dev"
          value={edit @text}
        ></textarea>
        <small>
          "A heading, and then a row for each turn, split by commas or tabs. \{n} is the turn’s number."
        </small>
      </label>
      if @list.asks_for_turns() {
        <label>"Turns" <input inputmode="numeric" value={edit @turns}/></label>
      }
      <div class="outcome" role="status">
        match @preview {
          :refused(reason) => <p class="refusal" class.danger={not @text.is_blank()}>{reason}</p>
          :ready(made) => <Tally made={made}/>
        }
      </div>
      if @preview is :ready(made) and not made.accounts.is_empty() {
        <ol class="list" aria-label="The accounts that the turns would add" tabindex="0">
          for index, account in made.accounts key index {
            <li><b>{account_name(account)}</b><small>{account_details(account)}</small></li>
          }
        </ol>
      }
      <footer>
        <button type="button" on.click={editor.ask_for_values(false)}>"Cancel"</button>
        <button class="primary" disabled={@preview is :refused(_)}>"Make the loop"</button>
      </footer>
    </form>
  </dialog.Dialog>
}

view Tally(made: ValueLoop) {
  <p>
    "{made.rows.size.with_noun("turn", "turns")} would add {made.accounts.size.with_noun("account", "accounts")}."
  </p>
  if warning_of(made) is some(warning) {
    <p class="alert warning"><Icon name={icons.triangle_alert}/>{warning}</p>
  }
}

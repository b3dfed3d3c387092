// The buttons at the top of a case.
import messages { translate }
import widgets/dialog
import widgets/toasts
import ../../share/terms { Outcome }
import ../../src/advising
import ../../src/cases { CaseFile }
import ./case_parts { TakeButton }
import ./notes_panel
import ./words

pub view CaseActions(file: CaseFile) {
  for allowed in file.actions {
    match allowed {
      :take_case => <TakeButton case={file.summary} class="primary"/>
      :advise => <HolderButtons number={file.summary.number}/>
    }
  }
}

view HolderButtons(number: Int) {
  var is_closing = false

  <button on.click={@is_closing = check_note_is_saved()}>{translate("Close case")}</button>
  if @is_closing {
    <CloseDialog number={number} on.close={@is_closing = false}/>
  }
}

// No note can be added once the case is out of the adviser's hands.
fn check_note_is_saved() -> Bool {
  if not notes_panel.has_unsaved_note() { return true }
  toasts.show(translate("First add the note that you're writing, or clear it."), kind: :warning)
  false
}

view CloseDialog(number: Int, on.close) {
  <dialog.Dialog aria-label={translate("How did it end?")} on.close={on.close()}>
    <form on.submit={await Server.advising.close(number, form)}>
      <h2>{translate("How did it end?")}</h2>
      <fieldset name="outcome">
        for outcome in Outcome.all {
          <label>
            <input type="radio" name="outcome" value={outcome.name} required/>
            {words.outcome_name(outcome)}
          </label>
        }
      </fieldset>
      <p class="muted">
        {translate("You can still read your notes afterward, but can't add to them.")}
      </p>
      <footer>
        <button type="button" on.click={on.close()}>{translate("Cancel")}</button>
        <button class="primary">{translate("Close it")}</button>
      </footer>
    </form>
  </dialog.Dialog>
}

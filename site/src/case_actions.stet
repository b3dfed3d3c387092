// The buttons at the top of a case.
import calls
import messages { translate }
import router
import widgets/dialog
import widgets/toasts
import ../../share/terms { Outcome }
import ../../src/advising
import ../../src/cases { CaseFile, Summary }
import ../../src/intake
import ../../src/returning
import ../../src/roster { Peer }
import ./case_parts { TakeButton }
import ./notes_panel
import ./pass_case { PassDialog }
import ./words

pub view CaseActions(file: CaseFile) {
  for allowed in file.actions {
    match allowed {
      :cancel => <CancelButton case={file.summary}/>
      :correct => <a class="button" href="/cases/{file.summary.number}/correct">
        {translate("Correct details")}
      </a>
      :open_to_all => <OpenToAllButton case={file.summary}/>
      :take_case => <TakeButton case={file.summary} class="primary"/>
      :advise => <HolderButtons number={file.summary.number}/>
    }
  }
}

view CancelButton(case: Summary) {
  live decision = calls.deciding_on(case)

  action cancel() {
    skip if running

    is_sure = await dialog.confirm(
      translate("Cancel this case?"),
      detail: translate("No adviser will be able to take it. This can't be undone."),
      accept: translate("Cancel it"),
      decline: translate("Keep it"),
      is_destructive: true,
    )
    if is_sure { await Server.intake.cancel(@decision.seen) }
  }

  <button class="ghost" on.click={cancel()}>{translate("Cancel case")}</button>
}

view OpenToAllButton(case: Summary) {
  live decision = calls.deciding_on(case)

  <button on.click={await Server.returning.open_to_all(@decision.seen)}>
    {translate("Open to all advisers")}
  </button>
}

view HolderButtons(number: Int) {
  var is_closing = false
  var offered: List<Peer>? = none

  action hand_back() {
    skip if running

    if not check_note_is_saved() { return }
    is_sure = await dialog.confirm(
      translate("Hand this case back?"),
      detail: translate(
        "You'll lose sight of your notes, and you still can't take the other side."
      ),
      accept: translate("Hand it back"),
    )
    if not is_sure { return }
    await Server.advising.hand_back(number)
    router.push("/")
  }

  <button class="ghost" on.click={hand_back()}>{translate("Hand back")}</button>
  <button
    class="ghost"
    on.click={if check_note_is_saved() { @offered = await Server.roster.colleagues() }}
  >
    {translate("Pass to a colleague")}
  </button>
  <button on.click={@is_closing = check_note_is_saved()}>{translate("Close case")}</button>
  if @is_closing {
    <CloseDialog number={number} on.close={@is_closing = false}/>
  }
  if @offered is some(colleagues) {
    <PassDialog number={number} colleagues={colleagues} on.close={@offered = none}/>
  }
}

// No note can be added once the case is out of the adviser's hands.
fn check_note_is_saved() -> Bool {
  if not notes_panel.has_unsaved_note() { return true }
  toasts.show(translate("First add the note that you're writing, or clear it."), kind: :warning)
  false
}

view CloseDialog(number: Int, on.close) {
  <dialog.Dialog aria-label={translate("How did it end?")} on.close={on.close()}>
    <form on.submit={await Server.advising.close(number, form)}>
      <h2>{translate("How did it end?")}</h2>
      <fieldset name="outcome">
        for outcome in Outcome.all {
          <label>
            <input type="radio" name="outcome" value={outcome.name} required/>
            {words.outcome_name(outcome)}
          </label>
        }
      </fieldset>
      <p class="muted">
        {translate("You can still read your notes afterward, but can't add to them.")}
      </p>
      <footer>
        <button type="button" on.click={on.close()}>{translate("Cancel")}</button>
        <button class="primary">{translate("Close it")}</button>
      </footer>
    </form>
  </dialog.Dialog>
}

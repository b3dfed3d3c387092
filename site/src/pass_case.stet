// For an adviser who passes their case straight to a colleague.
import locale
import messages { translate }
import router
import widgets/dialog
import ../../src/advising
import ../../src/roster { Peer }

// `colleagues` mustn't follow the roster, or the one who was chosen could vanish without a word.
pub view PassDialog(number: Int, colleagues: [Peer], on.close) {
  <dialog.Dialog aria-label={translate("Pass to a colleague")} on.close={on.close()}>
    <form
      on.submit={
        await Server.advising.pass_on(number, form)
        router.push("/")
      }
    >
      <h2>{translate("Pass to a colleague")}</h2>
      if colleagues.is_empty() {
        <p class="empty">{translate("The team has no other adviser.")}</p>
      } else {
        <fieldset class="colleagues" name="colleague_id" aria-label={translate("Advisers")}>
          for colleague in by_name(colleagues) {
            <label>
              <input type="radio" name="colleague_id" value={colleague.id} required/>
              {colleague.name}
            </label>
          }
        </fieldset>
        <p class="muted">
          {translate(
            "They'll hold the case at once, and won't see your notes. You'll lose sight of it, and you still can't take the other side."
          )}
        </p>
      }
      <footer>
        <button type="button" on.click={on.close()}>{translate("Cancel")}</button>
        <button class="primary" disabled={colleagues.is_empty()}>{translate("Pass it on")}</button>
      </footer>
    </form>
  </dialog.Dialog>
}

fn by_name(take colleagues: List<Peer>) -> List<Peer> {
  locale.sort_by(edit colleagues, colleague => colleague.name)
  colleagues
}

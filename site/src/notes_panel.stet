// The notes on a case, for the adviser who holds it.
import form_state
import icons { Icon }
import locale
import messages { translate }
import router
import ../../src/notes

pub view Notes(number: Int, may_write: Bool) {
  live found = Server.notes.of_case(number)

  <section class="stack">
    <hgroup>
      <h2 class="row"><Icon name={icons.lock}/>{translate("Advice notes")}</h2>
      <p>
        {translate("Only you can read these. Coordinators can't, and nor can a later adviser.")}
      </p>
    </hgroup>
    if @found is some(written) {
      if written.is_empty() and not may_write {
        <p class="empty">{translate("You wrote no notes.")}</p>
      }
      for note in written {
        <article class="note">
          <small class="muted">{locale.date_time(note.written_at)}</small>
          <p class="written">{note.text}</p>
        </article>
      }
    }
    if may_write { <NoteForm number={number}/> }
  </section>
}

pub fn has_unsaved_note() -> Bool { form_state.is_dirty("new-note") }

view NoteForm(number: Int) {
  task warn {
    run while form_state.is_dirty("new-note")

    await router.ask_before_leaving(translate("Your note hasn't been added. Leave anyway?"))
  }

  <form
    id="new-note"
    key={number}
    on.submit={
      await Server.notes.add(number, form)
      form.reset()
    }
  >
    <div><label>{translate("New note")} <textarea name="text" required></textarea></label></div>
    <button class="primary">{translate("Add note")}</button>
  </form>
}

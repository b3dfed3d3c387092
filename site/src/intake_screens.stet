// The form that an intake worker fills in during a call, and the one that corrects it later.
import editing { Draft }
import messages { translate }
import router
import ../../share/terms { unsaved_place }
import ../../src/intake { CallDetails }
import ./call_fields { CallFields }
import ./layout { Shell }
import ./words

view NewCall() at "/new-call" in Shell {
  var draft =
    Draft<CallDetails>.blank().preset((edit new) => new.opponents.add().place.set(unsaved_place))

  <title>{translate("New call")}</title>
  <header>
    <hgroup>
      <h1>{translate("New call")}</h1>
      <p>
        {translate("Ask for birth years and districts. They tell people with the same name apart.")}
      </p>
    </hgroup>
  </header>
  <form
    id="call"
    class="call"
    edits={edit @draft}
    key={1}
    autocomplete="off"
    on.submit={
      number = await Server.intake.record(form)
      form.reset()
      router.push("/cases/{number}")
    }
  >
    <CallFields call={edit @draft} shows_namesakes={true}/>
    <footer><button class="primary">{translate("Record the call")}</button></footer>
  </form>
}

view CorrectCall(number: Int) at "/cases/{number}/correct" in Shell {
  live details = await Server.intake.details_of(number)
  var draft = Draft.of(@details)

  <title>{words.case_name(number)}</title>
  <hgroup>
    <h1>{words.case_name(number)}</h1>
    <p>{translate("If you change a party, their matches go back to a coordinator for review.")}</p>
    <p>
      {translate(
        "Remove a party only if they were entered by mistake. They then make no conflict."
      )}
    </p>
  </hgroup>
  <form
    id="call"
    class="call"
    edits={edit @draft}
    key={number}
    autocomplete="off"
    on.submit={
      await Server.intake.correct(number, form)
      router.push("/cases/{number}")
    }
  >
    <CallFields call={edit @draft}/>
    <footer>
      <button type="button" on.click={router.push("/cases/{number}")}>{translate("Cancel")}</button>
      <button class="primary">{translate("Save")}</button>
    </footer>
  </form>
}

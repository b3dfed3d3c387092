// The form that an intake worker fills in during a call.
import editing { Draft }
import messages { translate }
import router
import ../../src/intake { CallDetails }
import ./call_fields { CallFields }
import ./layout { Shell }

view NewCall() at "/new-call" in Shell {
  var draft = Draft<CallDetails>.blank()

  <title>{translate("New call")}</title>
  <header>
    <hgroup>
      <h1>{translate("New call")}</h1>
      <p>
        {translate("Ask for birth years and districts. They tell people with the same name apart.")}
      </p>
    </hgroup>
  </header>
  <form
    class="call"
    edits={edit @draft}
    key={1}
    autocomplete="off"
    on.submit={
      number = await Server.intake.record(form)
      form.reset()
      router.push("/cases/{number}")
    }
  >
    <CallFields call={edit @draft}/>
    <footer><button class="primary">{translate("Record the call")}</button></footer>
  </form>
}

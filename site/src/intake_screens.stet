// The form that an intake worker fills in during a call.
import editing { Draft }
import messages { translate }
import ../../src/intake { CallDetails }
import ./call_fields { CallFields }
import ./layout { Shell }

view NewCall() at "/" in Shell {
  var draft = Draft<CallDetails>.blank()

  <title>{translate("New call")}</title>
  <header>
    <h1>{translate("New call")}</h1>
  </header>
  <form
    edits={edit @draft}
    key={1}
    autocomplete="off"
    on.submit={
      _ = await Server.intake.record(form)
      form.reset()
    }
  >
    <CallFields call={edit @draft}/>
    <footer><button class="primary">{translate("Record the call")}</button></footer>
  </form>
}

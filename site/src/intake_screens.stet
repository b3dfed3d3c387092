// The form that an intake worker fills in during a call.
import editing { Draft }
import messages { translate }
import ../../src/account
import ../../src/intake { CallDetails }
import ./call_fields { CallFields }
import ./layout { Layout }

view NewCall() at "/" in Layout {
  live me = await Server.account.me()
  var draft = Draft<CallDetails>.blank()

  <title>{translate("New call")}</title>
  <header>
    <h1>{translate("New call")}</h1>
    <a href="/account">{@me.name}</a>
    <button on.click={Server.sign_out("/")}>{translate("Sign out")}</button>
  </header>
  <form
    edits={edit @draft}
    key={1}
    autocomplete="off"
    on.submit={
      _ = await Server.intake.record(form)
      form.reset()
    }
  >
    <CallFields call={edit @draft}/>
    <footer><button class="primary">{translate("Record the call")}</button></footer>
  </form>
}

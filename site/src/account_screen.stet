// A user's own account.
import editing { Draft }
import messages { translate }
import widgets/toasts
import ../../src/account
import ../../src/address
import ./layout { Field, LanguageLink, Shell }

view AccountScreen() at "/account" in Shell {
  live me = await Server.account.me()
  var is_changed = false

  <title>{translate("Your account")}</title>
  <header><h1>{translate("Your account")}</h1><LanguageLink/></header>
  <NameForm name={@me.name}/>
  <form
    class="card short"
    on.submit={
      @is_changed = false
      await Server.account.change_password(form)
      form.reset()
      @is_changed = true
    }
  >
    <Field
      label={translate("Current password")}
      name="old_password"
      type="password"
      required
      autocomplete="current-password"
    />
    <Field
      label={translate("New password")}
      name="new_password"
      type="password"
      required
      autocomplete="new-password"
    />
    <button class="primary">{translate("Change password")}</button>
    <p role="status">
      if @is_changed { {translate("Your password has been changed.")} }
    </p>
  </form>
  <AddressForm/>
}

view NameForm(name: account.UserName) {
  var draft = Draft.of(name)

  <form
    class="card short"
    edits={edit @draft}
    key={1}
    on.submit={
      await Server.account.rename(form)
      toasts.show(translate("Your name has been saved."), kind: :success)
    }
  >
    <Field label={translate("Your name")} value={edit @draft} required/>
    <button>{translate("Save name")}</button>
  </form>
}

type AddressStep = asking | code_sent | changed

view AddressForm() {
  var step = AddressStep.asking

  fn submit(email: Text, password: Text, code: Text?) {
    if code is some(typed) {
      await Server.address.change(email, password, typed)
      @step = :changed
    } else {
      await Server.address.send_code(email, password)
      @step = :code_sent
    }
  }

  <form
    class="card short"
    on.submit={
      await submit(form)
      if @step is :changed { form.reset() }
    }
  >
    <Field
      label={translate("New email address")}
      name="email"
      type="email"
      required
      autocomplete="off"
      on.input={@step = :asking}
    />
    <Field
      label={translate("Your password")}
      name="password"
      type="password"
      required
      autocomplete="current-password"
    />
    if @step is :code_sent {
      <Field label={translate("Code")} name="code" required autocomplete="one-time-code" autofocus/>
      <div class="row">
        <button class="primary">{translate("Change address")}</button>
        <button type="button" on.click={@step = :asking}>{translate("Start again")}</button>
      </div>
    } else {
      <button>{translate("Send a code")}</button>
    }
    <p role="status">
      match @step {
        :asking => {}
        :code_sent => "{translate("A code is on its way to the new address.")}"
        :changed => "{translate("Your address has been changed. Use the new one to sign in.")}"
      }
    </p>
  </form>
}

// A user's own account.
import editing { Draft }
import messages { translate }
import widgets/toasts
import ../../src/account
import ./layout { Field, LanguageLink, Shell }

view AccountScreen() at "/account" in Shell {
  live me = await Server.account.me()
  var is_changed = false

  <title>{translate("Your account")}</title>
  <header><h1>{translate("Your account")}</h1><LanguageLink/></header>
  <NameForm name={@me.name}/>
  <form
    class="card short"
    on.submit={
      @is_changed = false
      await Server.account.change_password(form)
      form.reset()
      @is_changed = true
    }
  >
    <Field
      label={translate("Current password")}
      name="old_password"
      type="password"
      required
      autocomplete="current-password"
    />
    <Field
      label={translate("New password")}
      name="new_password"
      type="password"
      required
      autocomplete="new-password"
    />
    <button class="primary">{translate("Change password")}</button>
    <p role="status">
      if @is_changed { {translate("Your password has been changed.")} }
    </p>
  </form>
}

view NameForm(name: account.UserName) {
  var draft = Draft.of(name)

  <form
    class="card short"
    edits={edit @draft}
    key={1}
    on.submit={
      await Server.account.rename(form)
      toasts.show(translate("Your name has been saved."), kind: :success)
    }
  >
    <Field label={translate("Your name")} value={edit @draft} required/>
    <button>{translate("Save name")}</button>
  </form>
}

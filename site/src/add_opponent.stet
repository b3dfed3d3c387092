// For an adviser who learns a name when they call back. It shows nothing of who is on file.
import icons { Icon }
import messages { translate }
import widgets/dialog
import ../../src/advising
import ./layout { Field }

pub view AddOpponentButton(number: Int) {
  var is_adding = false

  <div>
    <button on.click={@is_adding = true}>
      <Icon name={icons.plus}/>{translate("Add an opposing party")}
    </button>
    if @is_adding {
      <AddOpponentDialog number={number} on.close={@is_adding = false}/>
    }
  </div>
}

view AddOpponentDialog(number: Int, on.close) {
  <dialog.Dialog aria-label={translate("Add an opposing party")} on.close={on.close()}>
    <form
      autocomplete="off"
      on.submit={
        await Server.advising.add_opponent(number, form)
        on.close()
      }
    >
      <h2>{translate("Add an opposing party")}</h2>
      <Field label={translate("Opposing party's full name")} name="party.name" required/>
      <div class="year-and-district">
        <Field label={translate("Birth year")} name="party.birth_year" inputmode="numeric"/>
        <Field label={translate("District")} name="party.district"/>
      </div>
      <p class="muted">{translate("Only a coordinator can change or remove them afterward.")}</p>
      <footer>
        <button type="button" on.click={on.close()}>{translate("Cancel")}</button>
        <button class="primary">{translate("Add to the case")}</button>
      </footer>
    </form>
  </dialog.Dialog>
}

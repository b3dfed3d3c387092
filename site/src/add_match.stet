// For a match that no comparison of names would find, such as one under a nickname.
import messages { translate }
import extra/data_table { Query }
import widgets/combobox { Option }
import widgets/dialog
import ../../share/terms { caller_place, side_at }
import ../../src/cases { Summary }
import ../../src/matches
import ../../src/search
import ./words

pub view AddMatchDialog(case: Summary, on.close) {
  var typed = ""
  live found = Server.search.find(Query { search: @typed })

  <dialog.Dialog aria-label={translate("Add a match")} on.close={on.close()}>
    <form
      autocomplete="off"
      on.submit={
        // allow(unchecked-edit): It only adds a match, and replaces nothing.
        await add_match(case.number, form)
        on.close()
      }
    >
      <h2>{translate("Add a match")}</h2>
      <p class="muted">
        {translate("For someone who is on file under a nickname or a misspelling.")}
      </p>
      <label>
        {translate("This party")}
        <select name="place">
          for (place, name) in names_in(case) key place { <option value="{place}">{name}</option> }
        </select>
      </label>
      <div>
        <label>
          {translate("May be")}
          <combobox.SearchableSelect
            name="choice"
            options={@found.map(
              page => parties_in(page.rows.filter(it => it.number != case.number))
            )}
            on.search={@typed = value}
            required
          />
        </label>
      </div>
      <footer>
        <button type="button" on.click={on.close()}>{translate("Cancel")}</button>
        <button class="primary">{translate("Add for review")}</button>
      </footer>
    </form>
  </dialog.Dialog>
}

fn names_in(case: Summary) -> List<(Int, Text)> {
  [(caller_place, Text(case.caller.name))]
    + case.opponents.map(it => (it.place, Text(it.party.name)))
}

// An option's value is a case and a place in it, as in "12 0".
fn parties_in(cases: [Summary]) -> List<Option> {
  cases.flat_map(case => {
    names_in(case).map(((place, name)) => {
      side = side_at(place)
      Option {
        value: "{case.number} {place}",
        label: "{name} · {words.side_name(side)} · {words.case_name(case.number)}",
      }
    })
  })
}

fn add_match(number: Int, place: Int, choice: Text) {
  numbers = choice.split(' ').list().filter_map(digits => digits.to_int())
  [other_number, other_place] = numbers else panic("each option has a case and a place")
  await Server.matches.add(number, place, other_number, other_place)
}

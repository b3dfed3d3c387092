// The fields of a call.
import calls
import editing { Draft }
import form_state
import icons { Icon }
import messages { translate }
import router
import widgets/combobox
import ../../share/terms { Absence, District, Party, Side, Topic, max_opponents, unsaved_place }
import ../../src/hints
import ../../src/intake { CallDetails }
import ./layout { Field }
import ./words

table Say             | text: Literal? {
  on_file(count: Int) | `{count, plural, one {# possible match} other {# possible matches}} on file. Don't tell the caller.`
  remove(number: Int) | `Remove opposing party {number}`
}

Say is translated

// These go in a form whose id is "call".
pub view CallFields(edit call: Draft<CallDetails>, shows_namesakes: Bool = false) {
  task warn {
    run while form_state.is_dirty("call")

    await router.ask_before_leaving(translate("What you've typed hasn't been saved. Leave anyway?"))
  }

  <div class="sides">
    <div class="party stack caller" role="group" aria-label={words.side_name(:caller)}>
      <h2 class="eyebrow">{words.side_name(:caller)}</h2>
      <PartyFields
        side={:caller}
        party={edit @call.caller}
        shows_namesakes={shows_namesakes}
        has_focus={true}
      />
    </div>
    <OpponentFields call={edit @call} shows_namesakes={shows_namesakes}/>
  </div>
  <div class="sides">
    <Field label={translate("Number to call back")} type="tel" value={edit @call.phone}/>
    <label>
      {translate("Topic")}
      <select value={edit @call.topic}>
        for topic in Topic.all {
          <option value={topic.name}>{words.topic_name(topic)}</option>
        }
      </select>
    </label>
  </div>
  <div>
    <label>
      {translate("Question")}
      <textarea value={edit @call.question} required></textarea>
    </label>
  </div>
}

// Returns the row's place. That's also its key, so it's random, and won't be one that another row
// has or once had.
fn add_row(edit call: Draft<CallDetails>) -> Int {
  place = unsaved_place - 1 - Random.below(1 << 50)
  call.opponents.add().place.set(place)
  call.absence.set(none)
  place
}

view OpponentFields(edit call: Draft<CallDetails>, shows_namesakes: Bool) {
  var just_added: Int? = none  // The place of the row that takes the focus as it appears.

  <div class="stack">
    for i, row in @call.opponents {
      title = words.opponent_title(i, @call.opponents.size)

      <div class="party stack opponent" role="group" aria-label={title}>
        <h2 class="eyebrow">{title}</h2>
        <PartyFields
          side={:opponent}
          party={edit @call.opponents[i].party}
          shows_namesakes={shows_namesakes}
          has_focus={row.place.value() == @just_added}
        />
        <button
          type="button"
          class="ghost small remove"
          aria-label={say(:remove(i + 1))}
          on.click={_ = @call.opponents.remove(i)}
        >
          {translate("Remove")}
        </button>
      </div>
    }
    // This is offered from the start, so that nobody types "Không có" as a name.
    if @call.opponents.all(row => row.party.name.text().is_blank()) {
      <fieldset name="absence">
        <legend>{translate("If there's nobody to name")}</legend>
        for absence in Absence.all {
          <label>
            <input
              type="radio"
              value={absence.name}
              checked={edit @call.absence}
              on.change={@call.opponents.clear()}
            />
            {words.absence_name(absence)}
          </label>
        }
      </fieldset>
    }
    if @call.opponents.size < max_opponents {
      <div>
        <button type="button" on.click={@just_added = add_row(edit @call)}>
          <Icon name={icons.plus}/>{translate("Add an opposing party")}
        </button>
      </div>
    }
  </div>
}

view PartyFields(side: Side, edit party: Draft<Party>, shows_namesakes: Bool, has_focus: Bool) {
  live name_label = match side {
    :caller => translate("Caller's full name")
    :opponent => translate("Opposing party's full name")
  }

  <Field label={@name_label} value={edit @party.name} required autofocus={has_focus}/>
  <div class="year-and-district">
    <div class="year">
      <Field label={translate("Birth year")} value={edit @party.birth_year} inputmode="numeric"/>
    </div>
    <DistrictField district={edit @party.district}/>
  </div>
  if shows_namesakes and @party.value() is some(typed) { <Namesakes party={typed}/> }
}

view DistrictField(edit district: Draft<District>) {
  live known = Server.hints.districts(@district.value() else "")

  <div>
    <label>
      {translate("District")}
      <combobox.Combobox
        text={@district.text()}
        options={@known else []}
        no_options=""
        form-part={edit @district}
        on.input={editing.enter(edit @district, value)}
        on.pick={editing.enter(edit @district, value)}
      >
        view row(option) { "{option}" }
      </combobox.Combobox>
    </label>
  </div>
}

const max_namesakes_shown = 3

view Namesakes(party: Party) {
  live latest = Server.hints.namesakes(party)
  live shown = calls.keep_previous(@latest)

  if @shown.value is some(found) and not found.is_empty() {
    <div class="namesakes" role="status">
      <strong>{say(:on_file(found.size))}</strong>
      <ul>
        for i, namesake in found[..min(found.size, max_namesakes_shown)] key i {
          <li>{words.party_line(namesake)}</li>
        }
      </ul>
    </div>
  }
}

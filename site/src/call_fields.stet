// The fields of a call.
import editing { Draft }
import messages { translate }
import ../../share/terms { Party, Side, Topic }
import ../../src/intake { CallDetails }
import ./layout { Field }
import ./words

pub view CallFields(edit call: Draft<CallDetails>) {
  <div class="sides">
    <PartyFields side={:caller} party={edit @call.caller}/>
    <PartyFields side={:opponent} party={edit @call.opponent}/>
  </div>
  <div class="sides">
    <Field label={translate("Number to call back")} type="tel" value={edit @call.phone}/>
    <label>
      {translate("Topic")}
      <select value={edit @call.topic}>
        for topic in Topic.all {
          <option value={topic.name}>{words.topic_name(topic)}</option>
        }
      </select>
    </label>
  </div>
  <div>
    <label>
      {translate("Question")}
      <textarea value={edit @call.question} required></textarea>
    </label>
  </div>
}

view PartyFields(side: Side, edit party: Draft<Party>) {
  live name_label = match side {
    :caller => translate("Caller's full name")
    :opponent => translate("Opposing party's full name")
  }

  <div class="party stack {side.name}" role="group" aria-label={words.side_name(side)}>
    <h2 class="eyebrow">{words.side_name(side)}</h2>
    <Field label={@name_label} value={edit @party.name} required autofocus={side is :caller}/>
    <div class="year-and-district">
      <div class="year">
        <Field label={translate("Birth year")} value={edit @party.birth_year} inputmode="numeric"/>
      </div>
      <Field label={translate("District")} value={edit @party.district}/>
    </div>
  </div>
}

// The pieces of a case that several screens draw.
import calls
import messages { translate }
import router
import widgets/relative_time { RelativeTime }
import ../../share/terms { Party, Side }
import ../../src/advising
import ../../src/cases { Status, Summary }
import ./words

table Say                 | text: Literal? {
  take_case(number: Text) | `Take case {number}`
}

Say is translated

// `children` go below the opposing parties.
pub view Parties(case: Summary, children: view()) {
  <div class="sides">
    <PartyCard side={:caller} title={words.side_name(:caller)} party={case.caller}/>
    <div class="stack">
      for i, opponent in case.opponents {
        <PartyCard
          side={:opponent}
          title={words.opponent_title(i, case.opponents.size)}
          party={opponent.party}
        />
      }
      if case.absence is some(absence) {
        <div class="party opponent">
          <h2 class="eyebrow">{words.side_name(:opponent)}</h2>
          <p class="party-name absence">{words.absence_name(absence)}</p>
        </div>
      }
      children()
    </div>
  </div>
}

view PartyCard(side: Side, title: Str, party: Party) {
  <div class="party {side.name}">
    <h2 class="eyebrow">{title}</h2>
    <p class="party-name">{party.name}</p>
    <p class="muted">{words.particulars(party)}</p>
  </div>
}

table tone(status: Status) -> Literal {
  :in_review => "warning"
  :ready     => "hue-1"
  :kept      => "hue-3"
  :open      => "success"
  else       => "finished"
}

pub view StatusBadge(status: Status) {
  <span class="badge {tone(status)}">{words.status_name(status)}</span>
}

pub view CaseRow(case: Summary, children: view()) {
  <li class="case-row">
    <div>
      <a href="/cases/{case.number}">
        <span class="caller">{case.caller.name}</span>
        if case.opponents.first() is some(first) {
          " {translate("against")} "
          <span class="opponent">{first.party.name}</span>
        }
        if words.more_opponents(case.opponents.size) is some(more) { " {more}" }
        if case.absence is some(absence) { " · {words.absence_name(absence)}" }
      </a>
      <small>
        "{words.case_name(case.number)} · {words.topic_name(case.topic)} · "
        <RelativeTime at={case.recorded_at} is_past={true}/>
      </small>
    </div>
    children()
  </li>
}

pub view TakeButton(case: Summary, ...button) {
  live decision = calls.deciding_on(case)

  <button
    on.click={
      await Server.advising.take_case(@decision.seen)
      router.push("/cases/{case.number}")
    }
    ...
  >
    {say(:take_case("{case.number}"))}
  </button>
}

// One case. The server decides which parts of it each person gets.
import icons { Icon }
import locale
import messages { translate }
import ../../src/account
import ../../src/cases
import ./case_parts { PartyCard, StatusBadge, TakeButton }
import ./desk_panels { CaseMatches }
import ./layout { Shell }
import ./prospects { Prospects }
import ./words

view CaseScreen(number: Int) at "/cases/{number}" in Shell {
  live me = await Server.account.me()
  live file = await Server.cases.file(number)
  live case = @file.summary

  <title>{words.case_name(number)}</title>
  <header>
    <hgroup>
      <h1 class="row">{words.case_name(number)}<StatusBadge status={@case.status}/></h1>
      <p>"{words.topic_name(@case.topic)} · {locale.date_time(@case.recorded_at)}"</p>
    </hgroup>
    if @file.may_take { <TakeButton case={@case} class="primary"/> }
  </header>
  <div class="sides">
    <PartyCard side={:caller} party={@case.caller}/>
    <PartyCard side={:opponent} party={@case.opponent}/>
  </div>
  if @file.question is some(question) {
    <Inquiry question={question} phone={@file.phone}/>
  } else {
    <p class="empty">
      {translate(
        "Reading the question is hearing this caller's side, so it shows once you take the case."
      )}
    </p>
  }
  if @me.duties.has(:answer_calls) {
    if @case.status is :ready { <Prospects number={number}/> }
    <CaseMatches number={number} may_decide={@me.duties.has(:coordinate)}/>
  }
}

view Inquiry(question: Str, phone: Str) {
  <div class="inquiry">
    <h2 class="eyebrow">{translate("Question")}</h2>
    <p class="written">{question}</p>
    if not phone.is_blank() {
      <p class="row phone"><Icon name={icons.phone}/>{phone}</p>
    }
  </div>
}

// One case. The server decides which parts of it each person gets.
import icons { Icon }
import locale
import messages { translate }
import ../../src/account
import ../../src/cases
import ./case_parts { PartyCard }
import ./desk_panels { CaseMatches }
import ./layout { Shell }
import ./words

view CaseScreen(number: Int) at "/cases/{number}" in Shell {
  live me = await Server.account.me()
  live file = await Server.cases.file(number)
  live case = @file.summary

  <title>{words.case_name(number)}</title>
  <header>
    <hgroup>
      <h1>{words.case_name(number)}</h1>
      <p>"{words.topic_name(@case.topic)} · {locale.date_time(@case.recorded_at)}"</p>
    </hgroup>
  </header>
  <div class="sides">
    <PartyCard side={:caller} party={@case.caller}/>
    <PartyCard side={:opponent} party={@case.opponent}/>
  </div>
  if @file.question is some(question) { <Inquiry question={question} phone={@file.phone}/> }
  <CaseMatches number={number} may_decide={@me.duties.has(:coordinate)}/>
}

view Inquiry(question: Str, phone: Str) {
  <div class="inquiry">
    <h2 class="eyebrow">{translate("Question")}</h2>
    <p class="written">{question}</p>
    if not phone.is_blank() {
      <p class="row phone"><Icon name={icons.phone}/>{phone}</p>
    }
  </div>
}

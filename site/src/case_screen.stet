// One case. The server decides which parts of it each person gets.
import icons { Icon }
import locale
import messages { translate }
import ../../share/terms { max_opponents }
import ../../src/account
import ../../src/cases { CaseFile }
import ../../src/returning
import ./add_opponent { AddOpponentButton }
import ./case_actions { CaseActions }
import ./case_parts { CaseRow, Parties, StatusBadge }
import ./history_panel { History }
import ./layout { Shell }
import ./matches_panel { CaseMatches }
import ./notes_panel { Notes }
import ./prospects { Prospects }
import ./words

view CaseScreen(number: Int) at "/cases/{number}" in Shell {
  live me = await Server.account.me()
  live file = await Server.cases.file(number)
  live case = @file.summary

  <title>{words.case_name(number)}</title>
  <header>
    <hgroup>
      <h1 class="row">{words.case_name(number)}<StatusBadge status={@case.status}/></h1>
      <p>{subtitle(@file)}</p>
    </hgroup>
    <CaseActions file={@file}/>
  </header>
  <Parties case={@case}>
    if @file.actions.has(:advise) and @case.opponents.size < max_opponents {
      <AddOpponentButton number={number}/>
    }
  </Parties>
  if @file.question is some(question) {
    <Inquiry question={question} phone={@file.phone}/>
  } else {
    <p class="empty">
      {translate(
        "Reading the question is hearing this caller's side, so it shows once you take the case."
      )}
    </p>
  }
  if @me.duties.has(:answer_calls) {
    if @case.status is :ready | :kept { <Prospects number={number}/> }
    <CaseMatches case={@case} may_decide={@me.duties.has(:coordinate)}/>
  } else if @case.status is :open | :closed {
    <Notes number={number} may_write={@file.actions.has(:advise)}/>
  }
  <OtherCalls number={number}/>
  if @me.duties.has(:answer_calls) { <History number={number}/> }
}

fn subtitle(file: CaseFile) -> Text {
  case = file.summary
  var parts: List<Text> = [words.topic_name(case.topic), locale.date_time(case.recorded_at)]
  if case.adviser is some(name) { parts.push(words.adviser(name)) }
  if case.passed_by is some(name) { parts.push(words.passed_by(name)) }
  if file.outcome is some(outcome) { parts.push(words.outcome_name(outcome)) }
  parts.join(" · ")
}

view Inquiry(question: Str, phone: Str) {
  <div class="inquiry">
    <h2 class="eyebrow">{translate("Question")}</h2>
    <p class="written">{question}</p>
    if not phone.is_blank() {
      <p class="row phone"><Icon name={icons.phone}/>{phone}</p>
    }
  </div>
}

view OtherCalls(number: Int) {
  live found = Server.returning.other_calls(number)

  if @found is some(others) and not others.is_empty() {
    <section>
      <h2>{translate("This caller's other cases")}</h2>
      <ul class="list other-calls">
        for case in others {
          <CaseRow case={case}><StatusBadge status={case.status}/></CaseRow>
        }
      </ul>
    </section>
  }
}

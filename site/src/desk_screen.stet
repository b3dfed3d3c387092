// The first screen, which depends on the person's role.
import avatar { Avatar }
import icons { Icon }
import messages { translate }
import ../../src/account
import ../../src/advising
import ../../src/overview { Overview }
import ./case_parts { CaseRow, StatusBadge, TakeButton }
import ./layout { Shell }
import ./words

table Say                 | text: Literal? {
  withdrawn(number: Text) | `Stop work on case {number}. A conflict has been found, so it has gone back to the queue.`
}

Say is translated

view DeskScreen() at "/" in Shell {
  live me = await Server.account.me()

  <title>{translate("Desk")}</title>
  if @me.duties.has(:advise) { <AdviserDesk/> } else { <IntakeDesk/> }
}

view IntakeDesk() {
  live found = Server.overview.today()

  <header>
    <h1>{translate("Intake desk")}</h1>
    <a class="button primary" href="/new-call">
      <Icon name={icons.phone_incoming}/>{translate("Record a call")}
    </a>
  </header>

  today = @found else return

  <Totals today={today}/>
  <div class="columns">
    <section class="wide">
      <h2>{translate("Waiting, longest first")}</h2>
      if today.waiting.is_empty() { <p class="empty">{translate("No caller is waiting.")}</p> }
      <ul class="list waiting">
        for case in today.waiting {
          <CaseRow case={case}><StatusBadge status={case.status}/></CaseRow>
        }
      </ul>
    </section>
    <section>
      <h2>{translate("Advisers")}</h2>
      if today.advisers.is_empty() {
        <p class="empty">
          {translate("There are no advisers yet. A coordinator invites them from Team.")}
        </p>
      }
      <ul class="list advisers">
        for adviser in today.advisers {
          <li>
            <Avatar name={adviser.name}/>
            <div>
              <strong>{adviser.name}</strong><small>{words.open_cases(adviser.open_cases)}</small>
            </div>
          </li>
        }
      </ul>
    </section>
  </div>
}

view Totals(today: Overview) {
  <dl class="stats">
    <div>
      <dt>{translate("Held for review")}</dt>
      <dd>{today.waiting.count(case => case.status is :in_review)}</dd>
    </div>
    <div>
      <dt>{translate("Ready for an adviser")}</dt>
      <dd>{today.waiting.count(case => case.status is not :in_review)}</dd>
    </div>
    <div>
      <dt>{translate("Being advised")}</dt>
      <dd>{today.advisers.sum(adviser => adviser.open_cases)}</dd>
    </div>
  </dl>
}

view AdviserDesk() {
  live found = Server.advising.workload()

  <h1>{translate("Your desk")}</h1>

  workload = @found else return

  for number in workload.withdrawn {
    <div class="alert danger row" role="alert">
      <p>{say(:withdrawn("{number}"))}</p>
      <button class="end" on.click={await Server.advising.acknowledge_withdrawal(number)}>
        {translate("Understood")}
      </button>
    </div>
  }

  <section>
    <h2>{translate("Your open cases")}</h2>
    if workload.open.is_empty() {
      <p class="empty">{translate("You have no open cases.")}</p>
    }
    <ul class="list held">
      for case in workload.open {
        <CaseRow case={case}>
          if case.passed_by is some(name) {
            <span class="badge hue-3 passed">{words.passed_by(name)}</span>
          }
          <StatusBadge status={case.status}/>
        </CaseRow>
      }
    </ul>
  </section>
  <section>
    <hgroup>
      <h2>{translate("Cases you can take")}</h2>
      <p>
        {translate(
          "You haven't heard the other side of these. You'll see the question once you take one."
        )}
      </p>
    </hgroup>
    if workload.available.is_empty() {
      <p class="empty">{translate("Nothing is waiting for you right now.")}</p>
    }
    <ul class="list available">
      for case in workload.available {
        <CaseRow case={case}>
          if case.status is :kept { <StatusBadge status={case.status}/> }
          <TakeButton case={case}/>
        </CaseRow>
      }
    </ul>
  </section>
}

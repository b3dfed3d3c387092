// Cases, as the page shows them.
import fields
import server/backend { User }
import ../share/terms { Absence, Opponent, Outcome, Party, Topic }
import ./access { CaseAction }
import ./account
import ./case { Case }
import ./conflicts
import ./returning
import ./state { State }

pub type Status = in_review | ready | kept | open | closed | canceled

pub data Summary {
  key number: Int,
  caller: Party,
  opponents: List<Opponent>,
  absence: Absence?,
  topic: Topic,
  recorded_at: Moment,
  status: Status,
  adviser: Text?,    // Who holds it, or whom it's kept for.
  passed_by: Text?,  // Who passed it to its holder, for as long as it's open.
}

pub Summary is fields.Fields

pub fn summarize(db: State, number: Int, case: Case) -> Summary {
  status = status_of(db, case)
  adviser = if status is :kept { returning.kept_for(db, case) } else { case.holder() }
  passed_by = if status is :open { case.passed_by } else { none }
  Summary {
    number,
    caller: case.caller,
    opponents: case.opponents(),
    absence: case.absence,
    topic: case.topic,
    recorded_at: case.recorded_at,
    status,
    adviser: adviser.map(id => Text(account.name_of(db, id))),
    passed_by: passed_by.map(id => Text(account.name_of(db, id))),
  }
}

pub fn status_of(db: State, case: Case) -> Status {
  match case.stage {
    :waiting if conflicts.awaits_review(db, case) => :in_review
    :waiting => if returning.kept_for(db, case) is none { :ready } else { :kept }
    :open(_) => :open
    :closed(_, _) => :closed
    :canceled => :canceled
  }
}

pub data CaseFile {
  summary: Summary,
  question: Text?,
  phone: Text,
  outcome: Outcome?,
  actions: List<CaseAction>,
}

export query file(user: User, db: State, number: Int) -> CaseFile {
  case = access.visible_case(db, user, number)
  inquiry = access.inquiry(db, user, number)
  CaseFile {
    summary: summarize(db, number, case),
    question: inquiry?.question,
    phone: inquiry?.phone else "",
    outcome: if case.stage is :closed(_, outcome) { outcome } else { none },
    actions: access.actions(db, user, case),
  }
}

// Cases, as the page shows them.
import server/backend { User }
import ../share/terms { Outcome, Party, Topic }
import ./access { CaseAction }
import ./account
import ./case { Case }
import ./conflicts
import ./state { State }

pub type Status = in_review | ready | open | closed | canceled

pub data Summary {
  key number: Int,
  caller: Party,
  opponent: Party,
  topic: Topic,
  recorded_at: Moment,
  status: Status,
  adviser: Text?,
}

pub fn summarize(db: State, number: Int, case: Case) -> Summary {
  Summary {
    number,
    caller: case.caller,
    opponent: case.opponent,
    topic: case.topic,
    recorded_at: case.recorded_at,
    status: status_of(db, case),
    adviser: case.holder().map(id => Text(account.name_of(db, id))),
  }
}

fn status_of(db: State, case: Case) -> Status {
  match case.stage {
    :waiting => if conflicts.awaits_review(db, case) { :in_review } else { :ready }
    :open(_) => :open
    :closed(_, _) => :closed
    :canceled => :canceled
  }
}

pub data CaseFile {
  summary: Summary,
  question: Text?,
  phone: Text,
  outcome: Outcome?,
  actions: List<CaseAction>,
}

export query file(user: User, db: State, number: Int) -> CaseFile {
  case = access.visible_case(db, user, number)
  inquiry = access.inquiry(db, user, number)
  CaseFile {
    summary: summarize(db, number, case),
    question: inquiry?.question,
    phone: inquiry?.phone else "",
    outcome: if case.stage is :closed(_, outcome) { outcome } else { none },
    actions: access.actions(db, user, case),
  }
}

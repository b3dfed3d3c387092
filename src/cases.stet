// Cases, as the page shows them.
import server/backend { User }
import ../share/terms { Party, Topic }
import ./access
import ./case { Case }
import ./state { State }

pub data Summary {
  key number: Int,
  caller: Party,
  opponent: Party,
  topic: Topic,
  recorded_at: Moment,
}

pub fn summarize(number: Int, case: Case) -> Summary {
  Summary {
    number,
    caller: case.caller,
    opponent: case.opponent,
    topic: case.topic,
    recorded_at: case.recorded_at,
  }
}

pub data CaseFile { summary: Summary, question: Text?, phone: Text }

export query file(user: User, db: State, number: Int) -> CaseFile {
  case = access.desk_case(db, user, number)
  inquiry = access.inquiry(db, user, number)
  CaseFile {
    summary: summarize(number, case),
    question: inquiry?.question,
    phone: inquiry?.phone else "",
  }
}

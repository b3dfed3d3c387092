// How the hotline stands, for intake workers and coordinators.
import server/backend { User }
import ./access
import ./cases { Summary }
import ./roster { Adviser }
import ./state { State }

// `waiting` has the oldest call first.
pub data Overview { waiting: List<Summary>, advisers: List<Adviser> }

export query today(user: User, db: State) -> Overview {
  access.permit(user, :answer_calls)
  waiting =
    db.cases.all_by(it => it.waiting).map(row => cases.summarize(db, row.key(), row.value()))
  Overview { waiting, advisers: roster.advisers(db) }
}

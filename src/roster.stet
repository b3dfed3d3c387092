// The advisers who work here now, and which of them may take a case.
import server/backend { Tx, User }
import ./access
import ./account
import ./advising
import ./case { Case }
import ./conflicts
import ./returning
import ./roles { Role }
import ./state { State }

// Call this after changing someone's account. An adviser who has left loses their open cases.
pub fn update(edit db: State, edit tx: Tx, id: Str) {
  if tx.members.get(id) is some(member)
      and member.role == Role.adviser.rank()
      and not member.disabled {
    db.advisers.put(id, tx.now)
  } else {
    db.advisers.remove(id)
    for number in db.cases.all_with_key(it => it.open, id).keys() {
      advising.return_to_queue(edit db, edit tx, number, :adviser_left)
    }
  }
}

pub data Adviser { key id: Text, name: Text, open_cases: Int }

// The least busy come first.
pub fn advisers(db: State) -> List<Adviser> {
  all = db.advisers.all().keys().map(id => Adviser {
    id,
    name: account.name_of(db, id),
    open_cases: db.cases.count_by(it => it.open, id),
  })

  all.sorted_by(adviser => (adviser.open_cases, adviser.name[..]))
}

pub type Standing =
  | usual
  | clear
  | heard_opponent(case_number: Int)
  | opposed_caller(case_number: Int)

pub data Prospect { adviser: Adviser, standing: Standing }

// Every adviser, with those who may take the case first.
export query for_case(user: User, db: State, number: Int) -> List<Prospect> {
  case = access.desk_case(db, user, number)
  all = advisers(db).map(adviser => Prospect { standing: standing(db, adviser.id, case), adviser })
  all.sorted_by(prospect => (prospect.standing is not :usual, prospect.standing is not :clear))
}

fn standing(db: State, adviser: Str, case: Case) -> Standing {
  if returning.kept_for(db, case) == adviser { return :usual }
  number = conflicts.conflicting_case(db, adviser, case) else return :clear
  if db.cases.get(number)?.caller_id == case.opponent_id {
    :heard_opponent(number)
  } else {
    :opposed_caller(number)
  }
}

// The advisers who work here now, and which of them may take a case.
import server/backend { Tx, User }
import ./access
import ./account
import ./advising
import ./case { Case }
import ./conflicts
import ./on_file { is_at_most_requeued, keeps_history, overlooks_nobody_new }
import ./returning
import ./roles { Role }
import ./state { State }

// Call this after changing someone's account. An adviser who has left loses their open cases.
pub fn update(edit db: State, edit tx: Tx, id: Str) {
  if tx.members.get(id) is some(member)
      and member.role == Role.adviser.rank()
      and not member.disabled {
    db.advisers.put(id, tx.now)
  } else {
    db.advisers.remove(id)
    requeue_open_cases(edit db, edit tx, id)
  }
}

fn requeue_open_cases(edit db: State, edit tx: Tx, adviser: Str) {
  claim db.cases.count_by(it => it.open, adviser) == 0
  claim every number: Int { is_at_most_requeued(old db, db, number) }
  claim keeps_history(old db, db) and overlooks_nobody_new(old db, db)

  numbers = db.cases.all_with_key(it => it.open, adviser).keys()
  for done, number in numbers {
    invariant every it: Int { is_at_most_requeued(old db, db, it) }
    invariant every it in numbers[..done] { db.cases.row(it)?.stage == :waiting }
    invariant keeps_history(old db, db)

    advising.return_to_queue(edit db, edit tx, number, :adviser_left)
  }

  prove every it: Int { db.cases.row(it)?.stage != :open(adviser) }
  spec left = db.cases.rows_with(it => it.open, adviser)
  prove every it: Int { not left.has(it) }
  prove every _, _ in left { false }
  prove left.size() == 0
  proof on_file.searching_again_is_enough(old db, db)
}

pub data Adviser { key id: Text, name: Text, open_cases: Int }

// The least busy come first.
pub fn advisers(db: State) -> List<Adviser> {
  all = db.advisers.all().keys().map(id => Adviser {
    id,
    name: account.name_of(db, id),
    open_cases: db.cases.count_by(it => it.open, id),
  })

  all.sorted_by(adviser => (adviser.open_cases, adviser.name[..]))
}

pub data Peer { key id: Text, name: Text }

// Whom a holder is offered. Leaving out those with a conflict would reveal it.
export query colleagues(user: User, db: State) -> List<Peer> {
  access.permit(user, :advise)
  others = db.advisers.all().keys().filter(id => id != user.id)
  others.map(id => Peer { id, name: account.name_of(db, id) })
}

pub type Standing =
  | usual
  | clear
  | heard_opponent(case_number: Int)
  | opposed_caller(case_number: Int)

pub data Prospect { adviser: Adviser, standing: Standing }

// Every adviser, with those who may take the case first.
export query for_case(user: User, db: State, number: Int) -> List<Prospect> {
  case = access.desk_case(db, user, number)
  all = advisers(db).map(adviser => Prospect { standing: standing(db, adviser.id, case), adviser })
  all.sorted_by(prospect => (prospect.standing is not :usual, prospect.standing is not :clear))
}

fn standing(db: State, adviser: Str, case: Case) -> Standing {
  if returning.kept_for(db, case) == adviser { return :usual }
  number = conflicts.conflicting_case(db, adviser, case) else return :clear
  if db.cases.get(number) is some(other) and case.is_against(other.caller_id) {
    :heard_opponent(number)
  } else {
    :opposed_caller(number)
  }
}

// What an adviser does with a case.
import calls { Seen }
import server/backend { Tx, User }
import ../share/terms { Outcome, Party }
import ./access
import ./case { Case, Happening, Mention }
import ./cases { Summary }
import ./conflicts { has_clear_holder }
import ./history
import ./identity
import ./intake
import ./on_file { is_at_most_requeued, is_person, keeps_history }
import ./opponents
import ./state { State }

pub data Workload { open: List<Summary>, available: List<Summary>, withdrawn: List<Int> }

// Each list has the oldest call first, but returning callers go ahead of the rest.
export query workload(user: User, db: State) -> Workload {
  access.permit(user, :advise)
  open = db.cases.all_with_key(it => it.open, user.id).to_list()
  waiting = db.cases.all_by(it => it.waiting).to_list()
  available = waiting.filter(((_, case)) => access.may_see(db, user, case))
  Workload {
    withdrawn: db.withdrawals.all().under(user.id).keys().map(key => key.1),
    open: open.map(((number, case)) => cases.summarize(db, number, case)),
    available: available
      .map(((number, case)) => cases.summarize(db, number, case))
      .sorted_by(case => case.status is not :kept),
  }
}

export mutation take_case(user: User, edit db: State, edit tx: Tx, seen: Seen<Summary>) {
  number = seen.value.number
  case = access.case_to_take(db, user, number)
  seen.check_unchanged(cases.summarize(db, number, case))
  assign(edit db, number, case, user.id, none)
  history.add(edit db, edit tx, number, :taken)
  proof if (old db).cases.row(number) is some(waiting) and db.cases.row(number) is some(taken) {
    conflicts.a_new_holder_raises_no_doubt(old db, db, waiting, taken)
  }
}

// The colleague holds the case at once, and it never goes through the queue.
export mutation pass_on(user: User, edit db: State, edit tx: Tx, number: Int, colleague_id: Text) {
  claim if fails { identical(db, old db) }
  claim if succeeds { db.cases.row(number)?.stage == :open(colleague_id) }

  case = access.case_to_pass(db, user, number, colleague_id)
  assign(edit db, number, case, colleague_id, user.id)
  history.add(edit db, edit tx, number, :passed(colleague_id))
  proof if (old db).cases.row(number) is some(held) and db.cases.row(number) is some(passed) {
    conflicts.a_new_holder_raises_no_doubt(old db, db, held, passed)
  }
}

fn assign(edit db: State, number: Int, take case: Case, adviser: Str, take passed_by: Text?) {
  if not case.taken_by.has(adviser) { case.taken_by.push(adviser) }
  case.stage = :open(adviser)
  case.passed_by = passed_by
  db.cases.put(number, case)
  db.withdrawals.remove((adviser, number))  // A conflict may have been found, and then undone.
}

// Advisers often learn the names only when they call back. The reply says nothing of any match.
export mutation add_opponent(user: User, edit db: State, edit tx: Tx, number: Int, party: Party) {
  _ = access.open_case(db, user, number)
  intake.check_party(party, "party", tx.now)
  opponents.add(edit db, edit tx, number, party)
}

export mutation close(user: User, edit db: State, edit tx: Tx, number: Int, outcome: Outcome) {
  var case = access.open_case(db, user, number)
  case.stage = :closed(user.id, outcome)
  db.cases.put(number, case)
  history.add(edit db, edit tx, number, :closed)
}

export mutation hand_back(user: User, edit db: State, edit tx: Tx, number: Int) {
  _ = access.open_case(db, user, number)
  return_to_queue(edit db, edit tx, number, :handed_back)
}

// Takes a person's open cases from any holders whom a confirmation has put in conflict. Refusing
// the match instead would keep the truth off the record, and leave the adviser at work.
pub fn withdraw_conflicted(edit db: State, edit tx: Tx, person: Str) -> List<Int> {
  claim identical(db.matches, old db.matches)
  claim every number: Int { is_at_most_requeued(old db, db, number) }
  claim keeps_history(old db, db)
  claim every mention: Mention {
    if is_person(db, mention, person) { has_clear_holder(db, mention.case_number) }
  }

  // Nobody loses a case without a conflict.
  claim every number: Int {
    if has_clear_holder(old db, number) { db.cases.row(number) == (old db).cases.row(number) }
  }

  var withdrawn = List<Int>()
  mentions = identity.mentions_of(db, person)
  for done, mention in mentions {
    invariant every it: Int { is_at_most_requeued(old db, db, it) }
    invariant keeps_history(old db, db)
    invariant every it: Int {
      if has_clear_holder(old db, it) { db.cases.row(it) == (old db).cases.row(it) }
    }

    invariant every it in mentions[..done] { has_clear_holder(db, it.case_number) }

    number = mention.case_number
    adviser = conflicts.conflicted_holder(db, number) else continue
    return_to_queue(edit db, edit tx, number, :conflict_found)
    db.withdrawals.put((adviser, number), tx.now)
    withdrawn.push(number)
  }

  withdrawn
}

export mutation acknowledge_withdrawal(user: User, edit db: State, number: Int) {
  access.permit(user, :advise)
  db.withdrawals.remove((user.id, number))
}

// The adviser stays in `taken_by`, since they can't unhear the case.
pub fn return_to_queue(edit db: State, edit tx: Tx, number: Int, why: Happening) {
  _ = db.cases.update(number, case => { case.stage = :waiting })
  history.add(edit db, edit tx, number, why)
}

// Recording a call.
import calls { Edit, Seen }
import time
import server/backend { Tx, User }
import server/private_rows { Private }
import ../share/terms { Absence, Opponent, Party, Phone, Question, Topic, side_at }
import ./access
import ./case { Case, FormerParty, Inquiry, Mention, Opposing }
import ./cases { Summary }
import ./conflicts { has_no_open_case, holders_are_clear }
import ./history
import ./identity
import ./namesakes
import ./on_file { decides_nothing, only_amends, stays_valid }
import ./opponents
import ./reopening
import ./state { State }

pub data CallDetails {
  caller: Party,
  opponents: List<Opponent>,
  absence: Absence? = none,  // It's ignored unless there are no opponents.
  topic: Topic = :other,
  question: Question,
  phone: Phone = "",
}

fn CallDetails.inquiry(self) -> Inquiry { Inquiry { question: @question, phone: @phone } }

// Returns the new case's number.
export mutation record(user: User, edit db: State, edit tx: Tx, details: CallDetails) -> Int {
  access.permit(user, :answer_calls)
  check_details(details, tx.now)
  number = db.cases.size() + 1

  // allow(slow-guard): Its test goes through one case's parties.
  case = Case {
    caller: details.caller,
    caller_id: identity.new_person(db, edit tx),
    opposing: as_new_people(db, edit tx, details.opponents),
    absence: if details.opponents.is_empty() { details.absence } else { none },
    topic: details.topic,
    recorded_by: user.id,
    recorded_at: tx.now,
  }

  db.cases.insert(number, case)
  db.inquiries.insert(number, Private(user.id, details.inquiry()))
  history.add(edit db, edit tx, number, :recorded)
  namesakes.suggest_for_each(edit db, edit tx, case.places()
    .map(place => Mention { case_number: number, place }))

  proof on_file.searching_again_is_enough(old db, db)
  proof if holders_are_clear(old db) { conflicts.strangers_add_no_conflict(old db, db) }
  number
}

fn as_new_people(db: State, edit tx: Tx, rows: [Opponent]) -> List<Opposing> {
  claim every it in result {
    every mention: Mention { not on_file.is_person(db, mention, it.person) }
  }

  var people = List<Opposing>()
  for row in rows {
    people.push(Opposing { party: row.party, person: identity.new_person(db, edit tx) })
  }

  people
}

export query details_of(user: User, db: State, number: Int) -> CallDetails {
  case = access.desk_case(db, user, number)
  inquiry = access.inquiry(db, user, number) else panic("every case has an inquiry")
  CallDetails {
    caller: case.caller,
    opponents: case.opponents(),
    absence: case.absence,
    topic: case.topic,
    question: inquiry.question,
    phone: inquiry.phone,
  }
}

export mutation correct(
  user: User,
  edit db: State,
  edit tx: Tx,
  number: Int,
  change: Edit<CallDetails>,
) -> CallDetails {
  _ = access.case_to_correct(db, user, number)
  old_details = details_of(user, db, number)
  details = change.over(old_details)
  if details == old_details { return details }
  check_details(details, tx.now)
  saved = old_details.opponents.map(row => row.place)
  if saved.any(place => details.opponents.count(row => row.place == place) > 1) {
    fail calls.invalid("Each opposing party can only be listed once.")
  }

  // Removals come first, since the search for a corrected party could give them new matches.
  dropped =
    old_details.opponents.filter(it => not details.opponents.any(row => row.place == it.place))
  opponents.remove_each(user, edit db, edit tx, number, dropped)
  spec removed = db
  replace_details(user, edit db, edit tx, number, details)
  spec replaced = db
  opponents.add_each(
    edit db,
    edit tx,
    number,
    details.opponents.filter(row => not saved.has(row.place)),
  )
  proof on_file.amendments_add_up(old db, removed, replaced, number, tx.user_id, tx.now)
  proof on_file.amendments_add_up(old db, replaced, db, number, tx.user_id, tx.now)
  details_of(user, db, number)
}

// Saves all of a correction but the parties that it adds or removes.
fn replace_details(user: User, edit db: State, edit tx: Tx, number: Int, details: CallDetails) {
  claim if succeeds {
    only_amends(old db, db, number, old tx.user_id, old tx.now) and decides_nothing(old db, db)
  }

  claim if succeeds and has_no_open_case(old db, old tx.user_id) { stays_valid(old db, db) }
  claim if succeeds {
    every it: Int {
      db.inquiries.row(it) == (old db).inquiries.row(it)
        or (it == number
          and db.inquiries.row(it) is not none
          and db.cases.row(it) is some(case)
          and case.handled_by.has(old tx.user_id))
    }
  }

  was = db.cases.get(number) else panic("no case is ever deleted")
  opposing = List.filled_by(was.opposing.size, i => corrected_by(details, i + 1, was.opposing[i]))
  var case = Case { ..was, caller: details.caller, opposing, topic: details.topic }
  if details.opponents.is_empty() { case.absence = details.absence }
  if case == was and access.inquiry(db, user, number) == details.inquiry() { return }
  case.add_handler(tx.user_id)
  db.cases.put(number, case)
  db.inquiries.put(number, Private(user.id, details.inquiry()))
  places = was.places().filter(place => case.party(place) != was.party(place))
  replaced =
    places.filter_map(place => FormerParty { side: side_at(place), party: try was.party(place) })
  history.add(edit db, edit tx, number, :corrected, replaced: replaced)
  spec corrected = db
  mentions = places.map(place => Mention { case_number: number, place })
  prove every it: Mention { on_file.person_at(db, it) == on_file.person_at(old db, it) }
  prove every it: Mention {
    on_file.party_at(db, it) == on_file.party_at(old db, it) or mentions.has(it)
  }

  prove only_amends(old db, db, number, tx.user_id, tx.now)
  proof if holders_are_clear(old db) and has_no_open_case(old db, tx.user_id) {
    conflicts.strangers_add_no_conflict(old db, db)
  }

  reopening.review_afresh(edit db, edit tx, mentions)
  proof on_file.amendments_add_up(old db, corrected, db, number, tx.user_id, tx.now)
  proof if (old db).is_valid() and has_no_open_case(old db, tx.user_id) {
    on_file.reviewing_the_corrected_is_enough(old db, corrected, db)
  }
}

fn corrected_by(details: CallDetails, place: Int, saved: Opposing) -> Opposing {
  claim result.person == saved.person and result.is_removed == saved.is_removed
  claim if saved.is_removed { result == saved }

  row = details.opponents.first_where(it => it.place == place) else return saved
  if saved.is_removed { saved } else { Opposing { ..saved, party: row.party } }
}

// For a caller who no longer wants advice, or a call that was recorded twice.
export mutation cancel(user: User, edit db: State, edit tx: Tx, seen: Seen<Summary>) {
  number = seen.value.number
  var case = access.desk_case(db, user, number)
  if case.stage is not :waiting {
    fail calls.invalid("That case has already been taken, or was canceled.")
  }

  seen.check_unchanged(cases.summarize(db, number, case))
  case.stage = :canceled
  db.cases.put(number, case)
  history.add(edit db, edit tx, number, :canceled)
}

fn check_details(details: CallDetails, now: Moment) {
  check_party(details.caller, "caller", now)
  opponents.check_count(details.opponents.size)
  if details.opponents.is_empty() and details.absence is none {
    fail calls.invalid("Name an opposing party, or choose why there is none.", field: "absence")
  }

  for i, row in details.opponents { check_party(row.party, "opponents[{i}].party", now) }
}

const vietnam_utc_offset = 7h

pub fn check_party(party: Party, field: Str, now: Moment) {
  if party.birth_year is some(year) and year > time.date(now + vietnam_utc_offset).year {
    fail calls.invalid("That year hasn't come yet.", field: "{field}.birth_year")
  }
}

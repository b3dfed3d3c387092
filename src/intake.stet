// Recording a call.
import calls { Edit, Seen }
import time
import server/backend { Tx, User }
import server/private_rows { Private }
import ../share/terms { Absence, Opponent, Party, Phone, Question, Topic, side_at }
import ./access
import ./case { Case, FormerParty, Inquiry, Mention, Opposing }
import ./cases { Summary }
import ./conflicts { holders_are_clear }
import ./history
import ./identity
import ./namesakes
import ./on_file
import ./opponents
import ./state { State }
import ./verdicts

pub data CallDetails {
  caller: Party,
  opponents: List<Opponent>,
  absence: Absence? = none,  // It's ignored unless there are no opponents.
  topic: Topic = :other,
  question: Question,
  phone: Phone = "",
}

fn CallDetails.inquiry(self) -> Inquiry { Inquiry { question: @question, phone: @phone } }

// Returns the new case's number.
export mutation record(user: User, edit db: State, edit tx: Tx, details: CallDetails) -> Int {
  access.permit(user, :answer_calls)
  check_details(details, tx.now)
  number = db.cases.size() + 1
  case = Case {
    caller: details.caller,
    caller_id: identity.new_person(db, edit tx),
    opposing: details.opponents.map(it => Opposing {
      party: it.party,
      person: identity.new_person(db, edit tx),
    }),
    absence: if details.opponents.is_empty() { details.absence } else { none },
    topic: details.topic,
    recorded_by: user.id,
    recorded_at: tx.now,
  }

  db.cases.insert(number, case)
  db.inquiries.insert(number, Private(user.id, details.inquiry()))
  history.add(edit db, edit tx, number, :recorded)
  namesakes.suggest_for_each(edit db, edit tx, case.places()
    .map(place => Mention { case_number: number, place }))

  proof on_file.searching_again_is_enough(old db, db)
  proof if holders_are_clear(old db) { conflicts.strangers_add_no_conflict(old db, db, number) }
  number
}

export query details_of(user: User, db: State, number: Int) -> CallDetails {
  case = access.desk_case(db, user, number)
  inquiry = access.inquiry(db, user, number) else panic("every case has an inquiry")
  CallDetails {
    caller: case.caller,
    opponents: case.opponents(),
    absence: case.absence,
    topic: case.topic,
    question: inquiry.question,
    phone: inquiry.phone,
  }
}

export mutation correct(
  user: User,
  edit db: State,
  edit tx: Tx,
  number: Int,
  change: Edit<CallDetails>,
) -> CallDetails {
  _ = access.case_to_correct(db, user, number)
  old_details = details_of(user, db, number)
  details = change.over(old_details)
  if details == old_details { return details }
  check_details(details, tx.now)
  saved = old_details.opponents.map(row => row.place)
  if saved.any(place => details.opponents.count(row => row.place == place) > 1) {
    fail calls.invalid("Each opposing party can only be listed once.")
  }

  // Removals come first, since the search for a corrected party could give them new matches.
  for opponent in old_details.opponents {
    if not details.opponents.any(row => row.place == opponent.place) {
      opponents.remove(user, edit db, edit tx, number, opponent)
    }
  }

  replace_details(user, edit db, edit tx, number, details)
  for row in details.opponents {
    if not saved.has(row.place) { opponents.add(edit db, edit tx, number, row.party) }
  }

  details_of(user, db, number)
}

// Saves all of a correction but the parties that it adds or removes.
fn replace_details(user: User, edit db: State, edit tx: Tx, number: Int, details: CallDetails) {
  was = db.cases.get(number) else panic("no case is ever deleted")
  var case = Case { ..was, caller: details.caller, topic: details.topic }
  if details.opponents.is_empty() { case.absence = details.absence }
  for i, edit opposing in case.opposing {
    if opposing.is_removed { continue }
    if details.opponents.first_where(it => it.place == i + 1) is some(row) {
      opposing.party = row.party
    }
  }

  if case == was and access.inquiry(db, user, number) == details.inquiry() { return }
  case.add_handler(user.id)
  db.cases.put(number, case)
  db.inquiries.put(number, Private(user.id, details.inquiry()))
  places = was.places().filter(place => case.party(place) != was.party(place))
  replaced =
    places.filter_map(place => FormerParty { side: side_at(place), party: try was.party(place) })
  history.add(edit db, edit tx, number, :corrected, replaced: replaced)
  spec corrected = db
  verdicts.review_afresh(edit db, edit tx, places.map(place => Mention {
    case_number: number,
    place,
  }))

  proof if (old db).is_valid() {
    on_file.reviewing_the_corrected_is_enough(old db, corrected, db)
  }
}

// For a caller who no longer wants advice, or a call that was recorded twice.
export mutation cancel(user: User, edit db: State, edit tx: Tx, seen: Seen<Summary>) {
  number = seen.value.number
  var case = access.desk_case(db, user, number)
  if case.stage is not :waiting {
    fail calls.invalid("That case has already been taken, or was canceled.")
  }

  seen.check_unchanged(cases.summarize(db, number, case))
  case.stage = :canceled
  db.cases.put(number, case)
  history.add(edit db, edit tx, number, :canceled)
}

fn check_details(details: CallDetails, now: Moment) {
  check_party(details.caller, "caller", now)
  opponents.check_count(details.opponents.size)
  if details.opponents.is_empty() and details.absence is none {
    fail calls.invalid("Name an opposing party, or choose why there is none.", field: "absence")
  }

  for i, row in details.opponents { check_party(row.party, "opponents[{i}].party", now) }
}

const vietnam_utc_offset = 7h

pub fn check_party(party: Party, field: Str, now: Moment) {
  if party.birth_year is some(year) and year > time.date(now + vietnam_utc_offset).year {
    fail calls.invalid("That year hasn't come yet.", field: "{field}.birth_year")
  }
}

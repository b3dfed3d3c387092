// What the page calls things, in the reader's language.
import messages { translate }
import ../../share/terms { Absence, Outcome, Party, Side, Topic }
import ../../src/cases { Status }
import ../../src/roles { Role }

// Numbers are passed as text, so that a case's number or a year gets no thousands separator.
table Say                        | text: Literal? {
  case_name(number: Text)        | `Case {number}`
  born(year: Text)               | `Born {year}`
  adviser(name: Text)            | `Adviser: {name}`
  passed_by(name: Text)          | `Passed on by {name}`
  open_cases(count: Int)         | `{count, plural, =0 {No open cases} one {# open case} other {# open cases}}`
  numbered_opponent(number: Int) | `Opposing party {number}`
  more(count: Int)               | `and {count} more`
}

Say is translated

pub fn case_name(number: Int) -> Text { say(:case_name("{number}")) }
pub fn open_cases(count: Int) -> Text { say(:open_cases(count)) }
pub fn adviser(name: Str) -> Text { say(:adviser(name)) }
pub fn passed_by(name: Str) -> Text { say(:passed_by(name)) }

// Whichever of a party's birth year and district are known.
pub fn known_particulars(party: Party) -> Text? {
  var known = List<Text>()
  if party.birth_year is some(year) { known.push(say(:born("{year}"))) }
  if not party.district.is_blank() { known.push(party.district) }
  if known.is_empty() { none } else { known.join(" · ") }
}

pub fn particulars(party: Party) -> Text {
  known_particulars(party) else translate("No birth year or district")
}

pub fn party_line(party: Party) -> Text { "{party.name} · {particulars(party)}" }

pub fn role_name(role: Role) -> Text {
  match role {
    :intake => translate("Intake worker")
    :adviser => translate("Adviser")
    :coordinator => translate("Coordinator")
  }
}

pub fn side_name(side: Side) -> Text {
  match side {
    :caller => translate("Caller")
    :opponent => translate("Opposing party")
  }
}

// They're numbered only if the case has several.
pub fn opponent_title(index: Int, count: Int) -> Text {
  if count == 1 { side_name(:opponent) } else { say(:numbered_opponent(index + 1)) }
}

// What a list says after the first of this many opposing parties.
pub fn more_opponents(count: Int) -> Text? {
  if count > 1 { say(:more(count - 1)) } else { none }
}

pub fn absence_name(absence: Absence) -> Text {
  match absence {
    :nobody => translate("No opposing party")
    :name_not_known => translate("Name not known")
  }
}

pub fn topic_name(topic: Topic) -> Text {
  match topic {
    :land => translate("Land")
    :family => translate("Marriage and family")
    :work => translate("Work")
    :debt => translate("Loans and debts")
    :inheritance => translate("Inheritance")
    :housing => translate("Housing")
    :other => translate("Other")
  }
}

pub fn status_name(status: Status) -> Text {
  match status {
    :in_review => translate("Match to review")
    :ready => translate("Needs an adviser")
    :kept => translate("Returning caller")
    :open => translate("Being advised")
    :closed => translate("Closed")
    :canceled => translate("Canceled")
  }
}

pub fn outcome_name(outcome: Outcome) -> Text {
  match outcome {
    :advised => translate("Advice given")
    :referred => translate("Referred elsewhere")
    :unreachable => translate("Caller couldn't be reached")
  }
}

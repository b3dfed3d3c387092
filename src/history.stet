// Who did what to a case. Notes leave no trace here.
import server/backend { Tx, User }
import ./access
import ./account
import ./case { Event, FormerParty, Happening, Match, Verdict }
import ./state { State }

pub fn add(
  edit db: State,
  edit tx: Tx,
  number: Int,
  what: Happening,
  replaced: [FormerParty] = [],
  undone: Verdict? = none,
) {
  event = Event { what, user_id: tx.user_id, at: tx.now, replaced, undone }
  db.history.insert((number, tx.new_id()), event)
}

// Each of the match's cases gets a line that names the other.
pub fn add_for_match(
  edit db: State,
  edit tx: Tx,
  saved: Match,
  what: fn(Int) -> Happening,
  undone: Verdict? = none,
) {
  (first, second) = (saved.subject.case_number, saved.candidate.case_number)
  add(edit db, edit tx, first, what(second), undone: undone)
  add(edit db, edit tx, second, what(first), undone: undone)
}

pub data Line {
  key id: Text,
  what: Happening,
  who: Text,
  colleague: Text,  // The name of whoever a pass went to. It's empty on other lines.
  at: Moment,
  replaced: List<FormerParty>,
}

// The oldest comes first.
export query of_case(user: User, db: State, number: Int) -> List<Line> {
  _ = access.desk_case(db, user, number)
  db.history.all().under(number).map(row => {
    event = row.value()
    Line {
      id: row.key().1,
      what: event.what,
      who: account.name_of(db, event.user_id),
      colleague: if event.what is :passed(id) { account.name_of(db, id) } else { "" },
      at: event.at,
      replaced: event.replaced,
    }
  })
}

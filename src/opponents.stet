// Changes which opposing parties a case has. The others keep their places, and so their matches.
import calls
import server/backend { Tx, User }
import ../share/terms { Opponent, Party, max_opponents }
import ./access
import ./case { Mention, Opposing }
import ./history
import ./identity
import ./namesakes
import ./state { State }
import ./verdicts

pub fn check_count(count: Int) {
  if count > max_opponents {
    fail calls.invalid("A case can have up to eight opposing parties.")
  }
}

pub fn add(edit db: State, edit tx: Tx, number: Int, party: Party) {
  var case = db.cases.get(number) else panic("no case is ever deleted")
  check_count(case.opponents().size + 1)
  case.opposing.push(Opposing { party, person: identity.new_person(db, edit tx) })
  case.absence = none
  case.add_handler(tx.user_id)
  added = Mention { case_number: number, place: case.opposing.size }
  db.cases.put(number, case)
  history.add(edit db, edit tx, number, :opponent_added(party))
  namesakes.suggest_for_each(edit db, edit tx, [added])
}

// For a party who was entered by mistake.
pub fn remove(user: User, edit db: State, edit tx: Tx, number: Int, opponent: Opponent) {
  mention = Mention { case_number: number, place: opponent.place }
  access.permit_removal(db, user, mention)
  if identity.mentions_of(db, identity.person_of(db, mention)).any(it => it != mention) {
    fail calls.invalid("A party with a confirmed match can't be removed until that's taken back.")
  }

  var case = identity.case_of(db, mention)
  case.opposing[opponent.place - 1].is_removed = true
  case.add_handler(tx.user_id)
  db.cases.put(number, case)
  history.add(edit db, edit tx, number, :opponent_removed(opponent.party))
  verdicts.lapse_matches(edit db, edit tx, mention)
}

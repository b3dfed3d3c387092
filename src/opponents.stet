// Changes which opposing parties a case has. The others keep their places, and so their matches.
import calls
import server/backend { Tx }
import ../share/terms { Party, max_opponents }
import ./case { Mention, Opposing }
import ./history
import ./identity
import ./namesakes
import ./state { State }

pub fn check_count(count: Int) {
  if count > max_opponents {
    fail calls.invalid("A case can have up to eight opposing parties.")
  }
}

pub fn add(edit db: State, edit tx: Tx, number: Int, party: Party) {
  var case = db.cases.get(number) else panic("no case is ever deleted")
  check_count(case.opponents().size + 1)
  case.opposing.push(Opposing { party, person: identity.new_person(db, edit tx) })
  case.absence = none
  case.add_handler(tx.user_id)
  added = Mention { case_number: number, place: case.opposing.size }
  db.cases.put(number, case)
  history.add(edit db, edit tx, number, :opponent_added(party))
  namesakes.suggest_for_each(edit db, edit tx, [added])
}

// Why a change leaves no match dismissed between two people whom no coordinator told apart.
part of on_file

// A dismissal stays founded if its two people keep all of their parties, and their dismissals.
pub proof fn keeping_dismissals_is_enough(was: State, db: State) {
  require every id: Text {
    if is_unfounded_dismissal(db, id) { keeps_grounds(was, db, id) }
  }

  claim keeps_dismissals_founded(was, db)
}

pub spec fn keeps_grounds(was: State, db: State, id: Text) -> Bool {
  was.matches.row(id) is some(saved)
    and db.matches.row(id) == saved
    and is_current(was, saved)
    and every other: Text {
      if was.matches.row(other) is some(it)
          and it.verdict is :different
          and is_between(was, it, saved.subject, saved.candidate) {
        db.matches.row(other) == it and is_between(db, it, saved.subject, saved.candidate)
      }
    }
}

pub proof fn joining_keeps_dismissals(was: State, db: State, confirmed: Match) {
  require is_current(was, confirmed)
  require every it: Mention {
    person_at(db, it)
      == if person_at(was, it) == person_at(was, confirmed.subject) {
        person_at(was, confirmed.candidate)
      } else {
        person_at(was, it)
      }
  }

  require every id: Text {
    if was.matches.row(id) is some(saved)
        and is_between(was, saved, confirmed.subject, confirmed.candidate) {
      db.matches.row(id)?.verdict == :same
    } else {
      db.matches.row(id) == was.matches.row(id)
    }
  }

  claim keeps_dismissals_founded(was, db)

  keeping_dismissals_is_enough(was, db)
}

// It's enough to look again at the matches of the person who was divided.
pub proof fn dividing_keeps_dismissals(was: State, db: State, person: Text) {
  require every it: Mention {
    is_person(was, it, person) or person_at(db, it) == person_at(was, it)
  }

  require every id: Text {
    if was.matches.row(id) is some(saved) and is_about(was, saved, person) {
      not is_unfounded_dismissal(db, id)
    } else {
      db.matches.row(id) == was.matches.row(id)
    }
  }

  claim keeps_dismissals_founded(was, db)

  keeping_dismissals_is_enough(was, db)
}

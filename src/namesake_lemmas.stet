// Why a change that searches for only some parties leaves no namesakes uncompared.
part of on_file

// Two people who were compared still are, unless one has been divided. So it's enough to search
// again for the parties who are new, corrected or divided.
pub proof fn searching_again_is_enough(was: State, db: State) {
  require every id: Text {
    if was.matches.row(id) is some(saved) {
      db.matches.row(id) is some(it)
        and it.subject == saved.subject
        and it.candidate == saved.candidate
    }
  }

  require every it: Mention { is_searched_for(db, it) or is_as_it_was(was, db, it) }
  claim overlooks_nobody_new(was, db)

  prove every one: Mention {
    every other: Mention {
      if is_overlooked(db, one, other) {
        is_overlooked(was, one, other) and party_at(db, one) == party_at(was, one)
      }
    }
  } by {
    prove if is_overlooked(db, one, other) { is_overlooked(db, other, one) }
    prove if is_overlooked(db, one, other) {
      is_as_it_was(was, db, one) and is_as_it_was(was, db, other)
    }
  }
}

pub proof fn reviewing_the_corrected_is_enough(was: State, corrected: State, db: State) {
  require identical(corrected.matches, was.matches)
  require every it: Mention { person_at(corrected, it) == person_at(was, it) }
  require every it: Mention {
    party_at(corrected, it) == party_at(was, it) or is_searched_for(db, it)
  }

  require overlooks_nobody_new(corrected, db)
  claim overlooks_nobody_new(was, db)

  prove every one: Mention {
    every other: Mention {
      if is_overlooked(db, one, other) {
        is_overlooked(was, one, other) and party_at(db, one) == party_at(was, one)
      }
    }
  } by {
    prove if is_overlooked(db, one, other) { is_overlooked(db, other, one) }
  }
}

// An adviser's confidential notes. They're a record of what was advised, so they can't be edited.
import server/backend { Tx, User }
import server/private_rows { Private }
import ../share/terms { NoteText }
import ./access
import ./case { Note }
import ./state { State }

pub data WrittenNote { key id: Text, text: Text, written_at: Moment }

// The oldest comes first.
export query of_case(user: User, db: State, number: Int) -> List<WrittenNote> {
  _ = access.held_case(db, user, number)
  db.notes.all().under(number).keys().filter_map(key => {
    note = try access.note(db, user, key)
    WrittenNote { id: key.1, text: note.text, written_at: note.written_at }
  })
}

export mutation add(user: User, edit db: State, edit tx: Tx, number: Int, text: NoteText) {
  _ = access.open_case(db, user, number)
  db.notes.insert((number, tx.new_id()), Private(user.id, Note { text, written_at: tx.now }))
}

// What's already on file, for someone who is typing in a party.
import server/backend { User }
import ../share/terms { District, Party }
import ./access
import ./districts
import ./identity
import ./namesakes { lookalikes }
import ./state { State }

const max_hints = 8

// Districts that have been recorded before, each as it was last spelled.
export query districts(user: User, db: State, typed: District) -> List<Text> {
  access.permit(user, :answer_calls)
  start = districts.key_of(typed)
  if start.is_empty() { return [] }
  var found = Map<Text, Text>()
  for row in db.cases.all_by(it => it.district).with_prefix(start) {
    for party in row.value().parties() {
      key = districts.key_of(party.district)
      if key.starts_with(start) { found[key] = party.district }
    }

    if found.size >= max_hints { break }
  }

  found.values()
}

// The people whom this party might be, each once and the likeliest first.
export query namesakes(user: User, db: State, party: Party) -> List<Party> {
  access.permit(user, :answer_calls)
  var people = Set<Text>(), found = List<Party>()
  for mention in lookalikes(db, party) {
    if not people.add(identity.person_of(db, mention)) { continue }
    found.push(identity.party_of(db, mention))
  }

  found
}

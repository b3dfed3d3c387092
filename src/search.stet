// Finding cases.
import extra/data_table { Query, ServerPage }
import server/backend { User }
import ./access
import ./case { Case }
import ./cases { Summary }
import ./spelling { Compound }
import ./state { State }

// The longest name and district fit in this. The rest is ignored, since each case is tried against
// it.
const max_search_bytes = 1_000

// An adviser searches only the cases that they hold.
export query find(user: User, db: State, query: Query) -> ServerPage<Summary> {
  words = spelling.compounds(query.search.first_bytes(max_search_bytes))
  (statuses, topics) = (query.filter_values("status"), query.filter_values("topic"))
  var numbers = List<Int>()
  for row in db.cases.all() {
    (number, case) = (row.key(), row.value())
    if access.may_list(user, case)
        and (topics.is_empty() or topics.has(case.topic.name))
        and (statuses.is_empty() or statuses.has(cases.status_of(db, case).name))
        and (words.is_empty() or has_words(db, user, number, case, words)) {
      numbers.push(number)
    }
  }

  if query.order("-number").is_descending { numbers.reverse() }
  page = query.page_of(numbers)
  rows = db.cases.get_all(page.rows).map(((number, case)) => cases.summarize(db, number, case))
  ServerPage { rows, total: page.total, query: page.query }
}

// A shorter run of digits is more likely a case's number than part of a phone number.
const min_phone_digits = 4

// The words have to be in one party's name and district, or else be the case's or phone's number.
fn has_words(db: State, user: User, number: Int, case: Case, words: [Compound]) -> Bool {
  typed = words.map(word => word.whole()).join("")
  if typed.bytes.all(byte => byte.is_digit()) {
    phone = access.inquiry(db, user, number)?.phone else ""
    digits = phone.bytes.filter(byte => byte.is_digit())
    return typed == "{number}" or (typed.size >= min_phone_digits and digits.contains(typed))
  }

  case.parties().any(party => {
    findable = spelling.findable_words("{party.name} {party.district}")
    words.all(word => word.is_found_in(findable))
  })
}

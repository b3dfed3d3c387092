// Plays random days at the hotline, and compares each adviser's desk with a slow, plain model. The
// model knows nothing of person ids or indexes. It works from the matches, as a coordinator would.
import calls { Edit, ExportCall, Seen }
import random
import server/scenarios { TestClient }
import ../share/terms { Party, Side }
import ./advising
import ./cases { Status }
import ./hotline { Team, available, call, new_team }
import ./intake
import ./main { play }
import ./matches { Appearance, Review }
import ./returning

// Each of these lists has several ways of writing one thing, which the model is told.
const titles: [Str] = ["", "Ông ", "Cô "]
const name_forms: [Str] = ["Khách #", "KHACH #", "Khách Văn #", "# Khách"]
const district_forms: [Str] = ["Huyện Xa #", "xa #", "Xa # - Hà Nội"]

data Guest { party: Party, name: Int, district: Int? }

fn Guest.is_like(self, other: Guest) -> Bool {
  is_another_age =
    (@party.birth_year, other.party.birth_year) is (some(a), some(b)) and (a - b).abs() > 1
  lives_elsewhere = (@district, other.district) is (some(a), some(b)) and a != b
  @name == other.name and not (is_another_age and lives_elsewhere)
}

const name_count = 5

fn draw_guest(edit rng: random.Rng) -> Guest {
  name = rng.below(name_count)
  district = if rng.below(4) == 0 { none } else { some(rng.below(2)) }
  party = Party {
    name: titles[rng.below(titles.size)] + draw_form(name_forms, name, edit rng),
    birth_year: if rng.below(4) == 0 { none } else { 1970 + rng.below(4) },
    district: if district is some(number) {
      draw_form(district_forms, number, edit rng)
    } else {
      ""
    },
  }

  Guest { party, name, district }
}

fn draw_form(forms: [Str], number: Int, edit rng: random.Rng) -> Text {
  forms[rng.below(forms.size)].replace("#", "{number}")
}

// Case n is at index n - 1. Its caller is party 2 * index, and its opponent is the next.
data PlainCase {
  guests: List<Guest>,
  holder: Int? = none,
  is_closed: Bool = false,
  is_canceled: Bool = false,
  is_open_to_all: Bool = false,
  heard_by: List<Int> = [],
}

data Model { cases: List<PlainCase> = [], reviews: List<Review> = [], people: List<Int> = [] }

fn party_index(seen: Appearance) -> Int { 2 * (seen.case_number - 1) + Int(seen.side) }

fn Model.read_matches(edit self, team: Team) {
  @reviews = []
  for number in 1..=@cases.size {
    @reviews.append(team.hoa.send(Server.matches.of_case(number)))
  }

  @people = List.filled_by(2 * @cases.size, party => party)
  for review in @reviews {
    if review.pair.verdict is not :same { continue }
    (from, to) = @people_in(review)
    @people = @people.map(person => if person == from { to } else { person })
  }
}

fn Model.people_in(self, review: Review) -> (Int, Int) {
  (@people[party_index(review.pair.subject)], @people[party_index(review.pair.candidate)])
}

fn Model.caller(self, case: Int) -> Int { @people[2 * case] }
fn Model.opponent(self, case: Int) -> Int { @people[2 * case + 1] }

fn Model.has_conflict(self, adviser: Int, case: Int) -> Bool {
  for other, heard in @cases {
    are_opposed = @caller(other) == @opponent(case) or @opponent(other) == @caller(case)
    if are_opposed and heard.heard_by.has(adviser) { return true }
  }

  false
}

fn Model.is_on_hold(self, case: Int) -> Bool {
  @reviews.any(review => {
    (first, second) = @people_in(review)
    review.pair.verdict is :unreviewed
      and [first, second].any(it => it == @caller(case) or it == @opponent(case))
  })
}

fn Model.usual_adviser(self, case: Int) -> Int? {
  if @cases[case].is_open_to_all { return none }
  var usual: Int? = none
  for other, earlier in @cases {
    holder = earlier.holder else continue
    can_help = not @has_conflict(holder, case) and not @cases[case].heard_by.has(holder)
    if @caller(other) == @caller(case) and can_help { usual = holder }
  }

  usual
}

fn Model.status(self, case: Int) -> Status {
  if @cases[case].is_canceled { return :canceled }
  if @cases[case].is_closed { return :closed }
  if @cases[case].holder is not none { return :open }
  if @is_on_hold(case) { return :in_review }
  if @usual_adviser(case) is none { :ready } else { :kept }
}

fn Model.may_take(self, adviser: Int, case: Int) -> Bool {
  @status(case) is :ready | :kept
    and not @has_conflict(adviser, case)
    and (@usual_adviser(case) else adviser) == adviser
}

fn Model.withdraw_conflicted(edit self) {
  for case in 0..@cases.size {
    holder = @cases[case].holder else continue
    if not @cases[case].is_closed and @has_conflict(holder, case) { @cases[case].holder = none }
  }
}

fn Model.check_desk(self, client: TestClient, adviser: Int) {
  numbers = List.filled_by(@cases.size, case => case + 1)
  expect available(client).sorted() == numbers.filter(it => @may_take(adviser, it - 1))
  open = numbers.filter(it => @cases[it - 1].holder == adviser and not @cases[it - 1].is_closed)
  expect client.send(Server.advising.workload()).open.map(it => it.number) == open
}

fn Model.check_statuses(self, team: Team) {
  for case in 0..@cases.size { expect team.summary(case + 1).status == @status(case) }
}

fn Model.guest(self, party: Int) -> Guest { @cases[party / 2].guests[party % 2] }

// Whether these parties are one person, or have been put before a coordinator.
fn Model.are_compared(self, a: Int, b: Int) -> Bool {
  (first, second) = (@people[a], @people[b])
  first == second or @reviews.any(it => [(first, second), (second, first)].has(@people_in(it)))
}

fn Model.check_namesakes(self) {
  for a in 0..@people.size {
    for b in 0..a {
      if a / 2 != b / 2 and @guest(a).is_like(@guest(b)) { expect @are_compared(a, b) }
    }
  }
}

fn PlainCase.details(self) -> intake.CallDetails { call(@guests[0].party, @guests[1].party) }

fn Model.record(edit self, team: Team, edit rng: random.Rng) {
  case = PlainCase { guests: [draw_guest(edit rng), draw_guest(edit rng)] }
  number = team.hoa.send(Server.intake.record(case.details()))
  @cases.push(case)
  for review in team.hoa.send(Server.matches.of_case(number)) {
    expect @guest(party_index(review.pair.subject))
      .is_like(@guest(party_index(review.pair.candidate)))
  }
}

fn Model.correct(edit self, team: Team, edit rng: random.Rng) {
  case = rng.below(@cases.size)
  was = @cases[case].details()
  for _ in 0..=rng.below(2) { @cases[case].guests[rng.below(2)] = draw_guest(edit rng) }
  _ = team.coordinator.send(Server.intake.correct(case + 1, Edit.of(was, @cases[case].details())))
}

// A step is tried whether or not it's allowed, and mustn't be refused by a rule or a panic.
fn goes_through<T: Owned>(client: TestClient, request: ExportCall<T>) -> Bool {
  _ = client.send(request) catch e {
    expect e.kind is :invalid | :forbidden
    return false
  }

  true
}

// Most steps are refused on most cases, so this usually picks one with the status that's wanted.
fn Model.draw_case(self, wanted: Status, edit rng: random.Rng) -> Int {
  fitting = List.filled_by(@cases.size, case => case).filter(case => @status(case) == wanted)
  if fitting.is_empty() or rng.below(3) == 0 { return rng.below(@cases.size) }
  fitting[rng.below(fitting.size)]
}

fn Model.cancel(edit self, team: Team, edit rng: random.Rng) {
  case = rng.below(@cases.size)
  is_allowed = @status(case) is :in_review | :ready | :kept
  expect goes_through(team.hoa, Server.intake.cancel(Seen.of(team.summary(case + 1)))) == is_allowed
  if is_allowed { @cases[case].is_canceled = true }
}

fn Model.open_to_all(edit self, team: Team, edit rng: random.Rng) {
  case = @draw_case(:kept, edit rng)
  is_allowed = @status(case) is :kept
  opening = Server.returning.open_to_all(Seen.of(team.summary(case + 1)))
  expect goes_through(team.coordinator, opening) == is_allowed
  if is_allowed { @cases[case].is_open_to_all = true }
}

fn Model.add_match(edit self, team: Team, edit rng: random.Rng) {
  (a, b) = (rng.below(@people.size), rng.below(@people.size))
  is_allowed = a / 2 != b / 2 and not @are_compared(a, b)
  adding = Server.matches.add(a / 2 + 1, Side.all[a % 2], b / 2 + 1, Side.all[b % 2])
  expect goes_through(team.coordinator, adding) == is_allowed
  @read_matches(team)
  if is_allowed {
    expect @are_compared(a, b) and @is_on_hold(a / 2) and @is_on_hold(b / 2)
  }
}

fn Model.reopen(self, team: Team, edit rng: random.Rng) {
  if @reviews.is_empty() { return }
  pair = @reviews[rng.below(@reviews.size)].pair
  team.coordinator.send(Server.matches.reopen(Seen.of(pair)))
}

fn review_a_few(team: Team, edit rng: random.Rng) {
  for _ in 0..5 {
    review = copy (team.to_review().first() else return)
    if rng.below(3) == 0 {
      team.dismiss(review)
    } else {
      team.confirm(review) catch e {
        expect e.message.contains("they oppose each other")
        team.dismiss(review)
      }
    }
  }
}

// The adviser tries a case whether or not it's on their desk, or else lets go of it if it's theirs.
fn Model.advise(edit self, team: Team, edit rng: random.Rng) {
  (adviser, case) = (rng.below(2), rng.below(@cases.size))
  client = if adviser == 0 { team.mai } else { team.son }
  if @cases[case].holder != adviser or @cases[case].is_closed {
    is_allowed = @may_take(adviser, case)
    expect (team.take_case(client, case + 1) fails _) != is_allowed
    if not is_allowed { return }
    @cases[case].holder = adviser
    @cases[case].heard_by.push(adviser)
  } else if rng.below(2) == 0 {
    client.send(Server.advising.close(case + 1, :advised))
    @cases[case].is_closed = true
  } else {
    client.send(Server.advising.hand_back(case + 1))
    @cases[case].holder = none
  }
}

test "on a random day, each adviser has and is offered just what the model says" with scenarios {
  set_time_limit(5m)
  seed = each(0..24)
  play(() => {
    team = new_team()
    var model = Model {}, rng = random.new(seed)
    for _ in 0..80 {
      match if model.cases.is_empty() { 0 } else { rng.below(20) } {
        0..=2 => model.record(team, edit rng)
        3 => model.correct(team, edit rng)
        4 => model.reopen(team, edit rng)
        5..=10 => review_a_few(team, edit rng)
        11 => model.cancel(team, edit rng)
        12 => model.open_to_all(team, edit rng)
        13 => model.add_match(team, edit rng)
        else => model.advise(team, edit rng)
      }

      model.read_matches(team)
      model.withdraw_conflicted()
      model.check_namesakes()
      model.check_statuses(team)
      model.check_desk(team.mai, 0)
      model.check_desk(team.son, 1)
    }
  })
}

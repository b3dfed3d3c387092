// Plays random days at the hotline, and compares what everyone sees with a slow, plain model. The
// model knows nothing of person ids or indexes. It works from the matches, as a coordinator would.
import calls { Edit, ExportCall, Seen }
import random
import extra/data_table { Query }
import server/scenarios { TestClient }
import ../share/terms { Absence, Opponent, Party }
import ./account { signed_in }
import ./advising
import ./case { Verdict }
import ./cases { Status }
import ./hotline { Team, available, call_against, new_team }
import ./intake { CallDetails }
import ./main { play }
import ./matches { Appearance, Review }
import ./notes
import ./people { id_of }
import ./returning
import ./roles { Role }
import ./search

// ## The parties

// Each of these lists has several ways of writing one thing, which the model is told.
const titles: [Str] = ["", "Ông ", "Cô "]

const name_forms: [Str] = [
  "Khách #", "KHACH #", "Khách Văn #", "# Khách", "Khách T. #", "Khách # (chồng cũ)",
]

const district_forms: [Str] = ["Huyện Xa #", "xa #", "Xa # - Hà Nội"]
const missing_districts: [Str] = ["", "Không rõ", "chua ro."]

data Guest { party: Party, name: Int, district: Int?, is_removed: Bool = false }

fn Guest.is_like(self, other: Guest) -> Bool {
  is_another_age =
    (@party.birth_year, other.party.birth_year) is (some(a), some(b)) and (a - b).abs() > 1
  lives_elsewhere = (@district, other.district) is (some(a), some(b)) and a != b
  @name == other.name and not (is_another_age and lives_elsewhere)
}

const name_count = 5

fn draw_guest(edit rng: random.Rng) -> Guest {
  name = rng.below(name_count)
  district = if rng.below(4) == 0 { none } else { some(rng.below(2)) }
  party = Party {
    name: titles[rng.below(titles.size)] + draw_form(name_forms, name, edit rng),
    birth_year: if rng.below(4) == 0 { none } else { 1970 + rng.below(4) },
    district: if district is some(number) {
      draw_form(district_forms, number, edit rng)
    } else {
      missing_districts[rng.below(missing_districts.size)]
    },
  }

  Guest { party, name, district }
}

fn draw_form(forms: [Str], number: Int, edit rng: random.Rng) -> Text {
  forms[rng.below(forms.size)].replace("#", "{number}")
}

// ## The model

// People are known by their place in `Model.staff`. The last is the coordinator, who never changes.
data Colleague { name: Text, id: Text, client: TestClient, role: Role, is_disabled: Bool = false }

const first_staff: [(Str, Role)] = [
  ("mai", :adviser), ("son", :adviser), ("hoa", :intake), ("admin", :coordinator),
]

const hoa = 2
const coordinator = 3

fn Colleague.works_as(self, role: Role) -> Bool { @role == role and not @is_disabled }
fn Colleague.is_at_desk(self) -> Bool { @works_as(:intake) or @works_as(:coordinator) }

data PlainNote { author: Int, text: Text }

// Case n is at index n - 1. Its first guest is its caller, and a removed one stays in the list.
data PlainCase {
  guests: List<Guest>,
  absence: Absence,  // for whenever it has no opposing party
  phone: Text,
  holder: Int? = none,
  passed_by: Int? = none,
  is_closed: Bool = false,
  is_canceled: Bool = false,
  is_open_to_all: Bool = false,
  taken_by: List<Int> = [],
  worked_on_by: List<Int>,  // by recording it, correcting it or deciding a match about it
  notes: List<PlainNote> = [],
}

// A case's index, and a guest's index in it.
type Seat = (Int, Int)

data Model {
  staff: List<Colleague>,
  cases: List<PlainCase> = [],
  reviews: List<Review> = [],
  given: Map<Text, Verdict> = Map(),  // The verdicts that were given and still stand, by match.
  // For each party who is in a case, one who stands for that person.
  people: Map<Seat, Seat> = Map(),
}

fn new_model(team: Team) -> Model {
  clients = [copy team.mai, copy team.son, copy team.hoa, copy team.coordinator]
  Model {
    staff: List.filled_by(clients.size, who => {
      (name, role) = first_staff[who]
      Colleague { name, id: id_of(team.coordinator, name), client: clients[who], role }
    }),
  }
}

fn seat_of(seen: Appearance) -> Seat { (seen.case_number - 1, seen.place) }

// Every party who was ever entered.
fn Model.seats(self) -> List<Seat> {
  List
    .filled_by(@cases.size, case => List.filled_by(@cases[case].guests.size, i => (case, i)))
    .flatten()
}

fn Model.read_matches(edit self, team: Team) {
  @reviews = []
  for number in 1..=@cases.size {
    @reviews.append(team.coordinator.send(Server.matches.of_case(number)))
  }

  @given = Map.of(
    @reviews.filter(it => @given.get(it.pair.id) == it.pair.verdict),
    it => (it.pair.id, it.pair.verdict),
  )
  @people = Map.of(@seats().filter(seat => not @guest(seat).is_removed), seat => (seat, seat))
  for review in @reviews {
    if @given.get(review.pair.id) != Verdict.same { continue }
    (from, to) = @people_in(review) else panic("a removed party has no confirmed match")
    @people = Map.of(
      @people.map((seat, person) => (seat, if person == from { to } else { person })),
      it => it,
    )
  }
}

// It's none if either has been removed.
fn Model.people_in(self, review: Review) -> (Seat, Seat)? {
  (try @people.get(seat_of(review.pair.subject)), try @people.get(seat_of(review.pair.candidate)))
}

// Whether the verdicts that were given lead to this match's.
fn Model.is_founded(self, review: Review) -> Bool {
  (one, other) = @people_in(review) else return true
  match review.pair.verdict {
    :same => one == other
    :different => @reviews.any(it => {
      @given.get(it.pair.id) == Verdict.different
        and (@people_in(it) == (one, other) or @people_in(it) == (other, one))
    })
    :unreviewed | :lapsed => true
  }
}

fn Model.caller(self, case: Int) -> Seat { @people.get((case, 0)) else panic("it has one") }

fn Model.opponents(self, case: Int) -> List<Seat> {
  List
    .filled_by(@cases[case].guests.size - 1, i => (case, i + 1))
    .filter_map(seat => @people.get(seat))
}

fn Model.has_conflict(self, adviser: Int, case: Int) -> Bool {
  for other, heard in @cases {
    are_opposed = @opponents(case).has(@caller(other)) or @opponents(other).has(@caller(case))
    if are_opposed and (heard.taken_by.has(adviser) or heard.worked_on_by.has(adviser)) {
      return true
    }
  }

  false
}

fn Model.is_on_hold(self, case: Int) -> Bool {
  @reviews.any(review => {
    (first, second) = @people_in(review) else return false
    review.pair.verdict is :unreviewed
      and [first, second].any(it => it == @caller(case) or @opponents(case).has(it))
  })
}

fn Model.usual_adviser(self, case: Int) -> Int? {
  if @cases[case].is_open_to_all { return none }
  var usual: Int? = none
  for other, earlier in @cases {
    holder = earlier.holder else continue
    can_help = @staff[holder].works_as(:adviser)
      and not @has_conflict(holder, case)
      and not @cases[case].taken_by.has(holder)
    if @caller(other) == @caller(case) and can_help { usual = holder }
  }

  usual
}

fn Model.status(self, case: Int) -> Status {
  if @cases[case].is_canceled { return :canceled }
  if @cases[case].is_closed { return :closed }
  if @cases[case].holder is not none { return :open }
  if @is_on_hold(case) { return :in_review }
  if @usual_adviser(case) is none { :ready } else { :kept }
}

fn Model.may_take(self, adviser: Int, case: Int) -> Bool {
  @staff[adviser].works_as(:adviser)
    and @status(case) is :ready | :kept
    and not @has_conflict(adviser, case)
    and (@usual_adviser(case) else adviser) == adviser
}

fn Model.holds(self, who: Int, case: Int) -> Bool {
  @staff[who].works_as(:adviser) and @cases[case].holder == who
}

// An adviser loses an open case to a conflict, or by ceasing to be an adviser.
fn Model.requeue_lost_cases(edit self) {
  for case in 0..@cases.size {
    holder = @cases[case].holder else continue
    is_lost = @has_conflict(holder, case) or not @holds(holder, case)
    if is_lost and not @cases[case].is_closed { @cases[case].holder = none }
  }
}

// ## What's compared after each step

fn Model.check_desk(self, adviser: Int) {
  client = @staff[adviser].client
  if not @staff[adviser].works_as(:adviser) {
    expect not goes_through(client, Server.advising.workload())
    return
  }

  numbers = List.filled_by(@cases.size, case => case + 1)
  expect available(client).sorted() == numbers.filter(it => @may_take(adviser, it - 1))
  open = numbers.filter(it => @cases[it - 1].holder == adviser and not @cases[it - 1].is_closed)
  expect client.send(Server.advising.workload()).open.map(it => it.number) == open
}

fn Model.check_notes(self, who: Int, case: Int) {
  (client, reading) = (@staff[who].client, Server.notes.of_case(case + 1))
  if @holds(who, case) {
    own = @cases[case].notes.filter(note => note.author == who)
    expect client.send(reading).map(note => note.text) == own.map(note => note.text)
  } else {
    expect not goes_through(client, reading)
  }
}

fn Model.check_inquiry(self, who: Int, case: Int) {
  if @staff[who].is_disabled { return }
  (client, details) = (@staff[who].client, @cases[case].details())
  may_read = @staff[who].is_at_desk() or @holds(who, case)
  by_phone = client.send(Server.search.find(Query { search: details.phone }))
  expect by_phone.total == Int(may_read)
  file = client.send(Server.cases.file(case + 1)) catch e {
    expect e.kind is :not_found and not may_read and not @may_take(who, case)
    return
  }

  if may_read {
    expect file.question == details.question and file.phone == details.phone
  } else {
    expect file.question is none and file.phone == "" and @may_take(who, case)
  }
}

fn Model.check_statuses(self, team: Team) {
  for case in 0..@cases.size {
    (summary, details) = (team.summary(case + 1), @cases[case].details())
    expect summary.status == @status(case)
    passer = if summary.status is :open { @cases[case].passed_by } else { none }
    expect summary.passed_by == passer.map(who => copy @staff[who].name)
    expect summary.opponents == details.opponents and summary.absence == details.absence
  }

  for review in @reviews {
    expect @is_founded(review)
    is_current = @people_in(review) is not none
    expect review.pair.verdict != if is_current { Verdict.lapsed } else { Verdict.unreviewed }
    for seen in [review.pair.subject, review.pair.candidate] {
      expect seen.party == @guest(seat_of(seen)).party
    }
  }
}

fn Model.guest(self, seat: Seat) -> Guest { @cases[seat.0].guests[seat.1] }

// Whether these parties are one person, or have been put before a coordinator.
fn Model.are_compared(self, a: Seat, b: Seat) -> Bool {
  (first, second) = (@people.get(a), @people.get(b))
  first == second or @reviews.any(it => {
    (one, other) = @people_in(it) else return false
    (first == one and second == other) or (first == other and second == one)
  })
}

fn Model.check_namesakes(self) {
  for a, _ in @people {
    for b, _ in @people {
      if a.0 < b.0 and @guest(a).is_like(@guest(b)) { expect @are_compared(a, b) }
    }
  }
}

// After a correction, the matches of the parties that it left alone are as they were, unless they
// had only followed from a verdict that it ended. Only a coordinator has released a case.
fn Model.check_correction(edit self, team: Team, was: Model, who: Int) {
  @read_matches(team)
  for old_review in was.reviews {
    pair = old_review.pair
    now = @reviews.first_where(it => it.pair.id == pair.id)?.pair else panic("no match is deleted")
    seats = [seat_of(pair.subject), seat_of(pair.candidate)]
    expect [seat_of(now.subject), seat_of(now.candidate)] == seats
    if seats.any(seat => @guest(seat).is_removed) {
      expect now.verdict == if pair.verdict is :unreviewed { Verdict.lapsed } else { pair.verdict }
    } else if seats.any(seat => @guest(seat).party != was.guest(seat).party) {
      expect now.verdict is :unreviewed
    } else {
      stands = was.given.has(pair.id) or @is_founded(old_review)
      expect now.verdict == if stands { pair.verdict } else { Verdict.unreviewed }
    }
  }

  for case in 0..@cases.size {
    if was.is_on_hold(case) {
      expect @is_on_hold(case) or @staff[who].works_as(:coordinator)
    }
  }
}

// ## The steps

// A step is tried whether or not it's allowed, and mustn't be refused by a rule or a panic.
fn goes_through<T: Owned>(client: TestClient, request: ExportCall<T>) -> Bool {
  _ = client.send(request) catch e {
    expect e.kind is :invalid | :forbidden | :signed_out
    return false
  }

  true
}

// Usually the one whose job it is, and otherwise anyone.
fn draw_colleague(usual: Int, edit rng: random.Rng) -> Int {
  if rng.below(4) == 0 { rng.below(first_staff.size) } else { usual }
}

// Most steps are refused on most cases, so this usually picks one with the status that's wanted.
fn Model.draw_case(self, wanted: Status, edit rng: random.Rng) -> Int {
  fitting = List.filled_by(@cases.size, case => case).filter(case => @status(case) == wanted)
  if fitting.is_empty() or rng.below(3) == 0 { return rng.below(@cases.size) }
  fitting[rng.below(fitting.size)]
}

fn PlainCase.details(self) -> CallDetails {
  opponents = List
    .filled_by(@guests.size, place => Opponent { place, party: @guests[place].party })
    .filter(it => it.place > 0 and not @guests[it.place].is_removed)
  CallDetails {
    ..call_against(@guests[0].party, []),
    opponents,
    absence: if opponents.is_empty() { @absence } else { none },
    question: "Who is at {@phone}?",
    phone: @phone,
  }
}

fn Model.record(edit self, team: Team, edit rng: random.Rng) {
  who = if @cases.is_empty() { hoa } else { draw_colleague(hoa, edit rng) }
  case = PlainCase {
    guests: List.filled_by([1, 2, 2, 2, 3, 4][rng.below(6)], _ => draw_guest(edit rng)),
    absence: Absence.all[rng.below(2)],
    phone: "0912{@cases.size.zero_pad(6)}",
    worked_on_by: [who],
  }

  is_allowed = @staff[who].is_at_desk()
  expect goes_through(@staff[who].client, Server.intake.record(case.details())) == is_allowed
  if not is_allowed { return }
  @cases.push(case)
  for review in team.coordinator.send(Server.matches.of_case(@cases.size)) {
    expect @guest(seat_of(review.pair.subject)).is_like(@guest(seat_of(review.pair.candidate)))
  }
}

// One correction may change, remove and add several parties.
fn Model.correct(edit self, team: Team, edit rng: random.Rng) {
  (who, case) = (draw_colleague(hoa + rng.below(2), edit rng), rng.below(@cases.size))
  var corrected = copy @cases[case]
  saved_count = corrected.guests.size
  for _ in 0..=rng.below(3) {
    i = rng.below(saved_count)
    match rng.below(4) {
      0 => corrected.guests.push(draw_guest(edit rng))
      1 if i > 0 => corrected.guests[i] = Guest { ..@cases[case].guests[i], is_removed: true }
      else => if not corrected.guests[i].is_removed { corrected.guests[i] = draw_guest(edit rng) }
    }
  }

  ended = @reviews.filter(review => [review.pair.subject, review.pair.candidate].any(seen => {
    seen.case_number == case + 1
      and corrected.guests[seen.place].is_removed
      and not @guest(seat_of(seen)).is_removed
  }))

  is_heard = not corrected.taken_by.is_empty()
    or corrected.worked_on_by.any(it => @staff[it].works_as(:adviser))
  is_their_job = @staff[who].works_as(:coordinator)
    or (@staff[who].works_as(:intake) and not is_heard and ended.is_empty())
  is_allowed = is_their_job
    and not ended.any(it => it.pair.verdict is :same)
    and corrected.details().opponents.size <= 8
  change = Edit.of(@cases[case].details(), corrected.details())
  expect goes_through(@staff[who].client, Server.intake.correct(case + 1, change)) == is_allowed
  if corrected.details() != @cases[case].details() { corrected.worked_on_by.push(who) }
  was = copy self
  if is_allowed { @cases[case] = corrected }
  @check_correction(team, was, who)
}

fn Model.add_as_holder(edit self, team: Team, edit rng: random.Rng) {
  (case, guest) = (@draw_case(:open, edit rng), draw_guest(edit rng))
  who = draw_colleague(@cases[case].holder else 0, edit rng)
  is_allowed = @holds(who, case) and @status(case) is :open and @opponents(case).size < 8
  adding = Server.advising.add_opponent(case + 1, guest.party)
  expect goes_through(@staff[who].client, adding) == is_allowed
  was = copy self
  if is_allowed { @cases[case].guests.push(guest) }
  @check_correction(team, was, who)
}

fn Model.cancel(edit self, team: Team, edit rng: random.Rng) {
  (who, case) = (draw_colleague(hoa, edit rng), rng.below(@cases.size))
  is_allowed = @staff[who].is_at_desk() and @status(case) is :in_review | :ready | :kept
  canceling = Server.intake.cancel(Seen.of(team.summary(case + 1)))
  expect goes_through(@staff[who].client, canceling) == is_allowed
  if is_allowed { @cases[case].is_canceled = true }
}

fn Model.open_to_all(edit self, team: Team, edit rng: random.Rng) {
  (who, case) = (draw_colleague(coordinator, edit rng), @draw_case(:kept, edit rng))
  is_allowed = @staff[who].works_as(:coordinator) and @status(case) is :kept
  opening = Server.returning.open_to_all(Seen.of(team.summary(case + 1)))
  expect goes_through(@staff[who].client, opening) == is_allowed
  if is_allowed { @cases[case].is_open_to_all = true }
}

fn Model.add_match(edit self, team: Team, edit rng: random.Rng) {
  seats = @seats()
  (a, b) = (seats[rng.below(seats.size)], seats[rng.below(seats.size)])
  is_allowed = a.0 != b.0 and @people.has(a) and @people.has(b) and not @are_compared(a, b)
  adding = Server.matches.add(a.0 + 1, a.1, b.0 + 1, b.1)
  expect goes_through(team.coordinator, adding) == is_allowed
  @read_matches(team)
  if is_allowed {
    expect @are_compared(a, b) and @is_on_hold(a.0) and @is_on_hold(b.0)
  }
}

fn Model.reopen(self, team: Team, edit rng: random.Rng) {
  if @reviews.is_empty() { return }
  review = @reviews[rng.below(@reviews.size)]
  reopening = Server.matches.reopen(Seen.of(review.pair))
  expect goes_through(team.coordinator, reopening) == (@people_in(review) is not none)
}

// Anyone who is a coordinator for now does the reviewing, since they may go back to advising.
fn Model.review_a_few(edit self, team: Team, edit rng: random.Rng) {
  who = @staff.find_where(it => it.works_as(:coordinator)) else panic("the last always is")
  reviewer = Team { ..team, coordinator: @staff[who].client }
  for _ in 0..5 {
    review = copy (team.to_review().first() else return)
    var verdict = if rng.below(3) == 0 { Verdict.different } else { Verdict.same }
    if verdict is :same {
      reviewer.confirm(review) catch e {
        expect e.message.contains("they oppose each other")
        verdict = :different
      }
    }

    if verdict is :different { reviewer.dismiss(review) }
    @given[review.pair.id] = verdict
    for shown in [review.pair.subject, review.pair.candidate] {
      @cases[shown.case_number - 1].worked_on_by.push(who)
    }
  }
}

// The adviser tries a case whether or not it's on their desk.
fn Model.take_case(edit self, team: Team, edit rng: random.Rng) {
  (who, case) = (
    draw_colleague(rng.below(2), edit rng),
    @draw_case(if rng.below(2) == 0 { :ready } else { :kept }, edit rng),
  )
  is_allowed = @may_take(who, case)
  taking = Server.advising.take_case(Seen.of(team.summary(case + 1)))
  expect goes_through(@staff[who].client, taking) == is_allowed
  if not is_allowed { return }
  @cases[case].holder = who
  @cases[case].passed_by = none
  @cases[case].taken_by.push(who)
}

fn Model.pass_on(edit self, edit rng: random.Rng) {
  case = @draw_case(:open, edit rng)
  who = draw_colleague(@cases[case].holder else 0, edit rng)
  colleague = draw_colleague(if who == 0 { 1 } else { 0 }, edit rng)
  is_allowed = @holds(who, case)
    and @status(case) is :open
    and colleague != who
    and @staff[colleague].works_as(:adviser)
    and not @has_conflict(colleague, case)
    and not @is_on_hold(case)
  passing = Server.advising.pass_on(case + 1, @staff[colleague].id)
  expect goes_through(@staff[who].client, passing) == is_allowed
  if not is_allowed { return }
  @cases[case].holder = colleague
  @cases[case].passed_by = who
  @cases[case].taken_by.push(colleague)
}

// Writes a note on a case, closes it or hands it back.
fn Model.advise(edit self, edit rng: random.Rng) {
  case = @draw_case(:open, edit rng)
  who = draw_colleague(@cases[case].holder else 0, edit rng)
  (client, is_allowed) = (copy @staff[who].client, @holds(who, case) and @status(case) is :open)
  match rng.below(4) {
    0 => {
      expect goes_through(client, Server.advising.close(case + 1, :advised)) == is_allowed
      if is_allowed { @cases[case].is_closed = true }
    }
    1 => {
      expect goes_through(client, Server.advising.hand_back(case + 1)) == is_allowed
      if is_allowed { @cases[case].holder = none }
    }
    else => {
      note = PlainNote { author: who, text: "Note {@cases.sum(it => it.notes.size)}" }
      expect goes_through(client, Server.notes.add(case + 1, note.text)) == is_allowed
      if is_allowed { @cases[case].notes.push(note) }
    }
  }
}

// Whoever is away from their first job goes back to it, so that the day's work goes on.
fn Model.change_account(edit self, team: Team, edit rng: random.Rng) {
  away = List
    .filled_by(coordinator, who => who)
    .first_where(who => not @staff[who].works_as(first_staff[who].1))
  who = away else rng.below(coordinator)
  edit colleague = @staff[who]
  if colleague.is_disabled or (away is none and rng.below(3) == 0) {
    colleague.is_disabled = not colleague.is_disabled
    team.coordinator.send(Server.people.set_disabled(colleague.id, colleague.is_disabled))
    if not colleague.is_disabled { colleague.client = signed_in(colleague.name) }
  } else {
    colleague.role = if away is none { Role.all[rng.below(3)] } else { first_staff[who].1 }
    team.coordinator.send(Server.people.set_role(colleague.id, colleague.role))
  }
}

test "on a random day, everyone can see and do just what the model says" with scenarios {
  set_time_limit(5m)
  seed = each(0..24)
  play(() => {
    team = new_team()
    var model = new_model(team), rng = random.new(seed)
    for _ in 0..138 {
      match if model.cases.is_empty() { 0 } else { rng.below(39) } {
        0..=3 => model.record(team, edit rng)
        4..=7 => model.correct(team, edit rng)
        8 => model.reopen(team, edit rng)
        9..=17 => model.review_a_few(team, edit rng)
        18 => model.cancel(team, edit rng)
        19 => model.open_to_all(team, edit rng)
        20 => model.add_match(team, edit rng)
        21 | 22 => model.change_account(team, edit rng)
        23..=28 => model.take_case(team, edit rng)
        29 => model.add_as_holder(team, edit rng)
        30..=34 => model.pass_on(edit rng)
        else => model.advise(edit rng)
      }

      model.read_matches(team)
      model.requeue_lost_cases()
      model.check_namesakes()
      model.check_statuses(team)
      case = model.draw_case(:open, edit rng)
      for who in 0..model.staff.size {
        model.check_desk(who)
        model.check_notes(who, case)
        model.check_inquiry(who, case)
      }
    }
  })
}

// A verdict settles every match between two people. These follow the others once they're three.
import random
import server/scenarios
import ../share/terms { Party }
import ./case { Happening }
import ./history
import ./hotline { Team, available, correct, hung, lan, new_team, open_cases }
import ./main { play }
import ./matches { Appearance, Pair, Review }

// With no birth year, he may be any of his namesakes.
const any_hung = Party { ..hung, birth_year: none }

// Cases 1 and 2 are from two men, who have been confirmed as one. Case 3 is against the first.
fn with_a_mistaken_confirmation() -> Team {
  team = new_team()
  team.take_case(team.mai, team.record_alone(Party { ..any_hung, birth_year: 1970 }))
  _ = team.record_alone(Party { ..any_hung, birth_year: 1990 })
  _ = team.record(Party { ..lan, district: "Ba Vì" }, any_hung)
  team.confirm(between(team, 2, 1))
  team
}

fn between(team: Team, subject: Int, candidate: Int) -> Review {
  found = team.coordinator.send(Server.matches.of_case(subject)).first_where(
    it => it.pair.subject.case_number == subject and it.pair.candidate.case_number == candidate
  )
  copy (found else panic("those cases have a match"))
}

fn review_again_between(team: Team, subject: Int, candidate: Int) {
  team.review_again(between(team, subject, candidate).pair)
}

// Those of 2–1, 3–2 and 3–1.
fn verdicts(team: Team) -> List<Verdict> {
  [(2, 1), (3, 2), (3, 1)].map(((one, other)) => between(team, one, other).pair.verdict)
}

fn has_line(team: Team, number: Int, what: Happening) -> Bool {
  team.hoa.send(Server.history.of_case(number)).any(line => line.what == what)
}

fn is_on_hold(team: Team, number: Int) -> Bool {
  for adviser in [copy team.mai, copy team.son] {
    if available(adviser).has(number) { return false }
    expect team.take_case(adviser, number) fails e and e.message.contains("on hold")
  }

  true
}

test "a dismissal that only followed goes back with the confirmation that it rested on"
    with scenarios {
  play(() => {
    team = with_a_mistaken_confirmation()
    team.dismiss(between(team, 3, 2))
    review_again_between(team, 2, 1)
    team.dismiss(between(team, 2, 1))
    expect verdicts(team) == [:different, :different, :unreviewed] and is_on_hold(team, 3)
    expect has_line(team, 3, :match_reopened(1)) and has_line(team, 1, :match_reopened(3))

    team.confirm(between(team, 3, 1))
    expect team.take_case(team.mai, 3) fails e
      and e.message == "That case has to go to another adviser."
    team.take_case(team.son, 3)
  })
}

test "a correction sends back a dismissal that rested on the corrected party" with scenarios {
  play(() => {
    team = with_a_mistaken_confirmation()
    team.dismiss(between(team, 3, 2))
    correct(team.coordinator, 2, details => { details.caller.birth_year = 1991 })
    expect verdicts(team) == [:unreviewed, :unreviewed, :unreviewed]
    team.dismiss(between(team, 2, 1))
    team.dismiss(between(team, 3, 2))
    expect is_on_hold(team, 3)
  })
}

test "a confirmation that only followed goes back too" with scenarios {
  play(() => {
    team = with_a_mistaken_confirmation()
    team.confirm(between(team, 3, 2))
    review_again_between(team, 2, 1)
    expect verdicts(team) == [:unreviewed, :unreviewed, :unreviewed]
    for candidate in [1, 2] { expect between(team, 3, candidate).subject_cases.is_empty() }
    team.dismiss(between(team, 2, 1))
    expect verdicts(team) == [:different, :unreviewed, :unreviewed]
  })
}

test "a dismissal that was given stands, and a holder keeps their case during the review"
    with scenarios {
  play(() => {
    team = with_a_mistaken_confirmation()
    team.dismiss(between(team, 3, 1))
    team.take_case(team.son, 3)
    review_again_between(team, 2, 1)
    expect verdicts(team) == [:unreviewed, :unreviewed, :different]
    expect team.pass(team.son, 3, "mai") fails e and e.kind is :forbidden
    expect open_cases(team.son) == [3]
  })
}

test "taking back a dismissal leaves a line for each match that it had settled" with scenarios {
  play(() => {
    team = with_a_mistaken_confirmation()
    team.dismiss(between(team, 3, 2))
    review_again_between(team, 3, each(1, 2))
    expect verdicts(team) == [:same, :unreviewed, :unreviewed]
    for other in [1, 2] {
      expect has_line(team, 3, :match_reopened(other)) and has_line(team, other, :match_reopened(3))
    }
  })
}

// ## Random reviews
// The model remembers only the verdicts that were given and still stand, and works out from those
// what every match has to say.

// A case's number, and a place in it.
type Seat = (Int, Int)

fn seat_of(seen: Appearance) -> Seat { (seen.case_number, seen.place) }
fn seats_in(pair: Pair) -> List<Seat> { [seat_of(pair.subject), seat_of(pair.candidate)] }

data Ledger { case_count: Int = 0, confirmed: List<Pair> = [], dismissed: List<Pair> = [] }

fn Ledger.are_one(self, one: Seat, other: Seat) -> Bool {
  var reached: List<Seat> = [one]
  for _ in @confirmed {
    for pair in @confirmed {
      if seats_in(pair).count(seat => reached.has(seat)) == 1 { reached.extend(seats_in(pair)) }
    }
  }

  reached.has(other)
}

fn Ledger.are_of_same_people(self, one: Pair, other: Pair) -> Bool {
  (a, b) = (seats_in(one), seats_in(other))
  (@are_one(a[0], b[0]) and @are_one(a[1], b[1])) or (@are_one(a[0], b[1]) and @are_one(a[1], b[0]))
}

fn Ledger.drop_dismissals_like(edit self, pair: Pair) {
  @dismissed = @dismissed.filter(it => not @are_of_same_people(it, pair))
}

// `just_dismissed` is the match that this step dismissed, if it did.
fn Ledger.verdict_on(self, pair: Pair, was: Verdict, just_dismissed: Pair?) -> Verdict {
  if pair.subject.is_removed or pair.candidate.is_removed {
    return if was is :unreviewed { :lapsed } else { was }
  }

  if @are_one(seat_of(pair.subject), seat_of(pair.candidate)) { return :same }
  if just_dismissed is some(it) and @are_of_same_people(it, pair) { return :different }
  stands = was is :different and @dismissed.any(it => @are_of_same_people(it, pair))
  if stands { :different } else { :unreviewed }
}

fn Ledger.numbers(self) -> List<Int> { List.filled_by(@case_count, index => index + 1) }

fn Ledger.read_matches(self, team: Team) -> Map<Text, Review> {
  all = @numbers().flat_map(number => team.hoa.send(Server.matches.of_case(number)))
  Map.of(all, review => (review.pair.id, review))
}

// Each line that says that a match went back, as its own case's number and the other's.
fn Ledger.read_lines(self, team: Team) -> List<(Int, Int)> {
  @numbers().flat_map(number => {
    team.hoa.send(Server.history.of_case(number)).filter_map(line => {
      :match_reopened(other) = line.what else return none
      some((number, other))
    })
  })
}

fn Ledger.take_back(edit self, team: Team, pair: Pair) {
  team.review_again(pair)
  if pair.verdict is :same {
    @confirmed.retain(it => not seats_in(it).has(seat_of(pair.subject)))
  } else if pair.verdict is :different {
    @drop_dismissals_like(pair)
  }
}

fn Ledger.correct_party(edit self, team: Team, seen: Appearance) {
  correct(team.coordinator, seen.case_number, details => {
    edit party = if seen.place == 0 { details.caller } else { details.opponents[0].party }
    party.birth_year = (party.birth_year else 1970) + 1
  })

  @confirmed.retain(it => not seats_in(it).has(seat_of(seen)))
  @dismissed.retain(it => not seats_in(it).has(seat_of(seen)))
}

fn Ledger.remove_if_allowed(self, team: Team, seen: Appearance) {
  if seen.place == 0 or @confirmed.any(it => seats_in(it).has(seat_of(seen))) { return }
  correct(team.coordinator, seen.case_number, details => {
    details.opponents = []
    details.absence = :nobody
  })
}

// Returns the match that it dismissed, if any.
fn Ledger.take_a_step(edit self, team: Team, reviews: [Review], edit rng: random.Rng) -> Pair? {
  current =
    reviews.filter(it => not it.pair.subject.is_removed and not it.pair.candidate.is_removed)
  if current.is_empty() or (@case_count < 6 and rng.below(3) == 0) {
    @case_count = if rng.below(3) == 0 {
      team.record(any_hung, any_hung)
    } else {
      team.record_alone(any_hung)
    }

    return none
  }

  // Mostly there are verdicts to give, so that many stand when one is undone.
  waiting = current.filter(it => it.pair.verdict is :unreviewed)
  if waiting.is_empty() or rng.below(5) == 0 {
    pair = current[rng.below(current.size)].pair
    party = if rng.below(2) == 0 { pair.subject } else { pair.candidate }
    match rng.below(6) {
      0 => @remove_if_allowed(team, party)
      1 | 2 => @correct_party(team, party)
      else => @take_back(team, pair)
    }

    return none
  }

  review = waiting[rng.below(waiting.size)]
  if rng.below(2) == 0 {
    team.dismiss(review)
    @dismissed.push(review.pair)
    return review.pair
  }

  team.confirm(review) catch e {
    expect e.message.contains("they oppose each other")
    return none
  }

  @drop_dismissals_like(review.pair)
  @confirmed.push(review.pair)
  none
}

test "a match stays settled for just as long as verdicts that were given settle it" with scenarios {
  set_time_limit(3m)
  seed = each(0..12)
  play(() => {
    team = new_team()
    var ledger = Ledger {}, rng = random.new(seed), before = Map<Text, Review>()
    var lines = List<(Int, Int)>()
    for _ in 0..60 {
      just_dismissed = ledger.take_a_step(team, before.values(), edit rng)
      after = ledger.read_matches(team)
      for id, review in after {
        (pair, was) = (review.pair, before.get(id)?.pair.verdict else Verdict.unreviewed)
        expect pair.verdict == ledger.verdict_on(pair, was, just_dismissed)
        if was is not :unreviewed and pair.verdict is :unreviewed {
          (one, other) = (pair.subject.case_number, pair.candidate.case_number)
          lines.extend([(one, other), (other, one)])
        }
      }

      expect ledger.read_lines(team).sorted() == lines.sorted()
      before = after
    }
  })
}

// A verdict settles every match between two people. These follow the others once they're three.
import calls { Seen }
import server/scenarios
import ../share/terms { Party }
import ./advising
import ./case { Happening, Verdict }
import ./history
import ./hotline { Team, available, correct, lan, new_team }
import ./main { play }
import ./matches { Review }
import ./people { id_of }

const hung = Party { name: "Trần Văn Hùng", district: "Ba Vì" }

// Cases 1 and 2 are from two men, who have been confirmed as one. Case 3 is against the first.
fn with_a_mistaken_confirmation() -> Team {
  team = new_team()
  team.take_case(team.mai, team.record_alone(Party { ..hung, birth_year: 1970 }))
  _ = team.record_alone(Party { ..hung, birth_year: 1990 })
  _ = team.record(Party { ..lan, district: "Ba Vì" }, hung)
  team.confirm(between(team, 2, 1))
  team
}

fn between(team: Team, subject: Int, candidate: Int) -> Review {
  found = team.coordinator.send(Server.matches.of_case(subject)).first_where(
    it => it.pair.subject.case_number == subject and it.pair.candidate.case_number == candidate
  )
  copy (found else panic("those cases have a match"))
}

fn review_again(team: Team, subject: Int, candidate: Int) {
  team.coordinator.send(Server.matches.reopen(Seen.of(between(team, subject, candidate).pair)))
}

// Those of 2–1, 3–2 and 3–1.
fn verdicts(team: Team) -> List<Verdict> {
  [(2, 1), (3, 2), (3, 1)].map(((one, other)) => between(team, one, other).pair.verdict)
}

fn has_line(team: Team, number: Int, what: Happening) -> Bool {
  team.hoa.send(Server.history.of_case(number)).any(line => line.what == what)
}

fn is_on_hold(team: Team, number: Int) -> Bool {
  for adviser in [copy team.mai, copy team.son] {
    if available(adviser).has(number) { return false }
    expect team.take_case(adviser, number) fails e and e.message.contains("on hold")
  }

  true
}

test "a dismissal that only followed goes back with the confirmation that it rested on"
    with scenarios {
  play(() => {
    team = with_a_mistaken_confirmation()
    team.dismiss(between(team, 3, 2))
    review_again(team, 2, 1)
    team.dismiss(between(team, 2, 1))
    expect verdicts(team) == [:different, :different, :unreviewed] and is_on_hold(team, 3)
    expect has_line(team, 3, :match_reopened(1)) and has_line(team, 1, :match_reopened(3))

    team.confirm(between(team, 3, 1))
    expect team.take_case(team.mai, 3) fails e
      and e.message == "That case has to go to another adviser."
    team.take_case(team.son, 3)
  })
}

test "a correction sends back a dismissal that rested on the corrected party" with scenarios {
  play(() => {
    team = with_a_mistaken_confirmation()
    team.dismiss(between(team, 3, 2))
    correct(team.coordinator, 2, details => { details.caller.birth_year = 1991 })
    expect verdicts(team) == [:unreviewed, :unreviewed, :unreviewed]
    team.dismiss(between(team, 2, 1))
    team.dismiss(between(team, 3, 2))
    expect is_on_hold(team, 3)
  })
}

test "a confirmation that only followed goes back too" with scenarios {
  play(() => {
    team = with_a_mistaken_confirmation()
    team.confirm(between(team, 3, 2))
    review_again(team, 2, 1)
    expect verdicts(team) == [:unreviewed, :unreviewed, :unreviewed]
    for candidate in [1, 2] { expect between(team, 3, candidate).subject_cases.is_empty() }
    team.dismiss(between(team, 2, 1))
    expect verdicts(team) == [:different, :unreviewed, :unreviewed]
  })
}

test "a dismissal that was given stands, and a holder keeps their case during the review"
    with scenarios {
  play(() => {
    team = with_a_mistaken_confirmation()
    team.dismiss(between(team, 3, 1))
    team.take_case(team.son, 3)
    review_again(team, 2, 1)
    expect verdicts(team) == [:unreviewed, :unreviewed, :different]
    expect team.son.send(Server.advising.pass_on(3, id_of(team.coordinator, "mai"))) fails e
      and e.kind is :invalid
    expect team.son.send(Server.advising.workload()).open.map(it => it.number) == [3]
  })
}

test "taking back a dismissal leaves a line for each match that it had settled" with scenarios {
  play(() => {
    team = with_a_mistaken_confirmation()
    team.dismiss(between(team, 3, 2))
    review_again(team, 3, each(1, 2))
    expect verdicts(team) == [:same, :unreviewed, :unreviewed]
    for other in [1, 2] {
      expect has_line(team, 3, :match_reopened(other)) and has_line(team, other, :match_reopened(3))
    }
  })
}

import calls { Seen }
import test_tabs { becomes_true, css }
import server/scenarios
import ../share/terms { Party }
import ./hotline { Team, available, binh, hung, lan, new_team, tam }
import ./main { play }
import ./matches
import ./notes

// Mai has taken case 1 against Hùng, and case 2 from a Hùng whose details were all different.
// Case 3 names a Hùng who could be either.
fn with_a_hidden_conflict() -> Team {
  team = new_team()
  team.take_case(team.mai, team.record(lan, hung))
  team.take_case(
    team.mai,
    team.record(Party { ..hung, birth_year: 1980, district: "Sơn Tây" }, tam),
  )
  _ = team.record(binh, Party { name: hung.name })
  team
}

test "an adviser loses both cases when a late match shows a conflict, and is told"
    with scenarios, test_tabs {
  play(() => {
    team = with_a_hidden_conflict()
    team.mai.send(Server.notes.add(1, "She would settle."))
    tab = team.mai.open_tab("/cases/1")
    expect tab.is_visible("She would settle.")
    for _ in 0..2 { team.confirm(team.to_review()[0]) }
    expect becomes_true(15s, () => not tab.is_visible("She would settle."))
    expect available(team.mai).is_empty() and available(team.son) == [1, 2, 3]

    tab.visit("/")
    tab.click(css(".alert:first-of-type button"))
    expect tab.texts(css(".alert p"))
      == ["Stop work on case 2. A conflict has been found, so it has gone back to the queue."]
  })
}

test "a late match leaves a closed case closed" with scenarios {
  play(() => {
    team = with_a_hidden_conflict()
    (closed, open) = each((1, 2), (2, 1))
    team.mai.send(Server.advising.close(closed, :advised))
    for _ in 0..2 { team.confirm(team.to_review()[0]) }
    expect team.summary(closed).status is :closed and team.summary(open).status is :ready
  })
}

test "a coordinator can take back either verdict" with scenarios, test_tabs {
  play(() => {
    team = new_team()
    team.take_case(team.mai, team.record(lan, hung))
    tab = team.coordinator.open_tab("/cases/{team.record_confirmed(hung, tam)}")
    tab.click("Review again")
    expect available(team.son).is_empty()
    tab.click("Different people")
    expect available(team.mai) == [2]
    tab.click("Review again")
    tab.click("Same person")
    expect available(team.mai).is_empty() and available(team.son) == [2]
  })
}

test "two parties who were joined only through a third are compared once it's taken away"
    with scenarios {
  play(() => {
    team = new_team()
    _ = (
      team.record(lan, hung),
      team.record_confirmed(hung, tam),
      team.record_confirmed(binh, hung),
    )
    middle = copy team.hoa.send(Server.matches.of_case(1))[0].pair
    expect team.hoa.send(Server.matches.reopen(Seen.of(middle))) fails e and e.kind is :forbidden
    team.review_again(middle)
    pairs = team.to_review().map(it => (it.pair.subject.case_number, it.pair.candidate.case_number))
    expect pairs == [(2, 1), (3, 2), (3, 1)]
  })
}

test "a coordinator is shown an earlier verdict, and told whose case a new one undoes"
    with scenarios, test_tabs {
  play(() => {
    team = new_team()
    _ = (team.record(lan, hung), team.record(hung, tam))
    team.dismiss(team.to_review()[0])
    for number in [1, 2] { team.take_case(team.mai, number) }
    _ = team.record(binh, hung)
    team.confirm(team.to_review()[0])

    tab = team.coordinator.open_tab("/matches")
    expect tab.is_visible("Judged different in another match")
      and tab.is_visible("Also in cases: 2")
    tab.click("Same person")
    for number in [1, 2] {
      expect tab.is_visible("Case {number} is back in the queue. Tell its adviser to stop work.")
    }
  })
}

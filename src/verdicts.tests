import test_tabs { becomes_true, css }
import server/scenarios
import ../share/terms { Party }
import ./hotline { Team, available, binh, hung, lan, new_team, tam }
import ./main { play }
import ./notes

// Mai has taken case 1 against Hùng, and case 2 from a Hùng whose details were all different.
// Case 3 names a Hùng who could be either.
fn with_a_hidden_conflict() -> Team {
  team = new_team()
  team.take_case(team.mai, team.record(lan, hung))
  team.take_case(
    team.mai,
    team.record(Party { ..hung, birth_year: 1980, district: "Sơn Tây" }, tam),
  )
  _ = team.record(binh, Party { name: hung.name })
  team
}

test "an adviser loses both cases when a late match shows a conflict, and is told"
    with scenarios, test_tabs {
  play(() => {
    team = with_a_hidden_conflict()
    team.mai.send(Server.notes.add(1, "She would settle."))
    tab = team.mai.open_tab("/cases/1")
    expect tab.is_visible("She would settle.")
    for _ in 0..2 { team.confirm(team.to_review()[0]) }
    expect becomes_true(15s, () => not tab.is_visible("She would settle."))
    expect available(team.mai).is_empty() and available(team.son) == [1, 2, 3]

    tab.visit("/")
    tab.click(css(".alert:first-of-type button"))
    expect tab.texts(css(".alert p"))
      == ["Stop work on case 2. A conflict has been found, so it has gone back to the queue."]
  })
}

test "a late match leaves a closed case closed" with scenarios {
  play(() => {
    team = with_a_hidden_conflict()
    (closed, open) = each((1, 2), (2, 1))
    team.mai.send(Server.advising.close(closed, :advised))
    for _ in 0..2 { team.confirm(team.to_review()[0]) }
    expect team.summary(closed).status is :closed and team.summary(open).status is :ready
  })
}

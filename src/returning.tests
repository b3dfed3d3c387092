import test_tabs { css }
import server/scenarios
import ../share/terms { Party }
import ./advising
import ./hotline { Team, available, binh, correct, hung, lan, new_team, stranger, tam }
import ./main { play }
import ./matches
import ./people { id_of }

// Mai has advised Lan in case 1, which is closed.
fn after_lans_first_call() -> Team {
  team = new_team()
  team.take_case(team.mai, team.record(lan, hung))
  team.mai.send(Server.advising.close(1, :advised))
  team
}

test "a returning caller is kept for their adviser, ahead of other calls"
    with scenarios, test_tabs {
  play(() => {
    team = after_lans_first_call()
    _ = (team.record(binh, stranger(1)), team.record_confirmed(lan, tam))
    expect available(team.son) == [2]
    expect team.take_case(team.son, 3) fails e and e.message.contains("another adviser")
    desk = team.hoa.open_tab("/cases/3")
    expect desk.has_text(css("h1"), "Returning caller")
      and desk.has_text(css("hgroup"), "Adviser: mai")
    expect desk.texts(css(".prospects .badge")) == ["Their adviser", "No conflict"]

    tab = team.mai.open_tab("/")
    expect tab.texts(css(".available button")) == ["Take case 3", "Take case 2"]
    tab.click("Take case 3")
    expect tab.attribute(css(".other-calls a"), "href") == "/cases/1"
  })
}

test "a coordinator opens the case to all, and its new adviser gets the next call"
    with scenarios, test_tabs {
  play(() => {
    team = after_lans_first_call()
    opening = Server.returning.open_to_all(Seen.of(team.summary(team.record_confirmed(lan, tam))))
    for other in [copy team.hoa, copy team.son] {
      expect other.send(opening) fails e and e.kind is :forbidden
    }

    team.coordinator.open_tab("/cases/2").click("Open to all advisers")
    team.take_case(team.son, 2)
    expect team.son.send(Server.returning.other_calls(2)).is_empty()
    expect team.summary(team.record_confirmed(lan, binh)).adviser == "son"
    expect team.hoa.send(Server.returning.other_calls(3)).map(it => it.number) == [2, 1]
  })
}

test "a caller doesn't return to an adviser who has heard the new opponent" with scenarios {
  play(() => {
    team = after_lans_first_call()
    team.take_case(team.mai, team.record(tam, binh))
    _ = team.record_confirmed(lan, tam)
    expect available(team.mai).is_empty() and available(team.son) == [3]
  })
}

test "a caller doesn't wait for an adviser who has left, or handed the case back" with scenarios {
  play(() => {
    team = after_lans_first_call()
    _ = team.record_confirmed(lan, tam)
    if each(true, false) {
      team.coordinator.send(Server.people.set_disabled(id_of(team.coordinator, "mai"), true))
    } else {
      team.take_case(team.mai, 2)
      team.mai.send(Server.advising.hand_back(2))
    }

    expect available(team.son) == [2]
  })
}

// Mai has closed case 1, from Lan alone. Case 2 is from Lan too, against Hùng.
fn with_case_2_kept_for_mai() -> Team {
  team = new_team()
  team.take_case(team.mai, team.record_alone(lan))
  team.mai.send(Server.advising.close(1, :advised))
  kept = team.summary(team.record_confirmed(lan, hung))
  expect kept.status is :kept and kept.adviser == "mai"
  team
}

fn is_offered_to_all(team: Team, number: Int) -> Bool {
  team.summary(number).status is :ready
    and available(team.mai) == [number]
    and available(team.son) == [number]
}

test "a case that has been opened to all stays so when its caller is corrected" with scenarios {
  play(() => {
    team = with_case_2_kept_for_mai()
    team.coordinator.send(Server.returning.open_to_all(Seen.of(team.summary(2))))
    correct(team.coordinator, 2, details => { details.caller.birth_year = 1976 })
    expect team.summary(2).status is :in_review
    team.confirm(team.to_review()[0])
    expect is_offered_to_all(team, 2)
  })
}

test "a case isn't kept for an adviser who lost it to a conflict, even once that's undone"
    with scenarios {
  play(() => {
    team = with_case_2_kept_for_mai()
    team.take_case(team.mai, 2)
    team.take_case(team.mai, team.record_alone(Party { name: "Sáu Lò Gạch" }))
    team.mai.send(Server.advising.close(3, :advised))
    team.coordinator.send(Server.matches.add(3, 0, 2, 1))
    expect team.coordinator.send(Server.matches.confirm(Seen.of(team.to_review()[0]))) == [2]

    team.review_again(team.hoa.send(Server.matches.of_case(3))[0].pair)
    team.dismiss(team.to_review()[0])
    expect is_offered_to_all(team, 2)
  })
}

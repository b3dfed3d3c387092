import test_tabs { css }
import server/scenarios
import ./advising
import ./hotline { Team, available, binh, hung, lan, new_team, stranger, tam }
import ./main { play }
import ./people { id_of }

// Mai has advised Lan in case 1, which is closed.
fn after_lans_first_call() -> Team {
  team = new_team()
  team.take_case(team.mai, team.record(lan, hung))
  team.mai.send(Server.advising.close(1, :advised))
  team
}

test "a returning caller is kept for their adviser, ahead of other calls"
    with scenarios, test_tabs {
  play(() => {
    team = after_lans_first_call()
    _ = (team.record(binh, stranger(1)), team.record_confirmed(lan, tam))
    expect available(team.son) == [2]
    expect team.take_case(team.son, 3) fails e and e.message.contains("another adviser")
    desk = team.hoa.open_tab("/cases/3")
    expect desk.has_text(css("h1"), "Returning caller")
      and desk.has_text(css("hgroup"), "Adviser: mai")
    expect desk.texts(css(".prospects .badge")) == ["Their adviser", "No conflict"]

    tab = team.mai.open_tab("/")
    expect tab.texts(css(".available button")) == ["Take case 3", "Take case 2"]
    tab.click("Take case 3")
    expect tab.attribute(css(".other-calls a"), "href") == "/cases/1"
  })
}

test "a coordinator opens the case to all, and its new adviser gets the next call"
    with scenarios, test_tabs {
  play(() => {
    team = after_lans_first_call()
    opening = Server.returning.open_to_all(Seen.of(team.summary(team.record_confirmed(lan, tam))))
    for other in [copy team.hoa, copy team.son] {
      expect other.send(opening) fails e and e.kind is :forbidden
    }

    team.coordinator.open_tab("/cases/2").click("Open to all advisers")
    team.take_case(team.son, 2)
    expect team.son.send(Server.returning.other_calls(2)).is_empty()
    expect team.summary(team.record_confirmed(lan, binh)).adviser == "son"
    expect team.hoa.send(Server.returning.other_calls(3)).map(it => it.number) == [2, 1]
  })
}

test "a caller doesn't return to an adviser who has heard the new opponent" with scenarios {
  play(() => {
    team = after_lans_first_call()
    team.take_case(team.mai, team.record(tam, binh))
    _ = team.record_confirmed(lan, tam)
    expect available(team.mai).is_empty() and available(team.son) == [3]
  })
}

test "a caller doesn't wait for an adviser who has left, or handed the case back" with scenarios {
  play(() => {
    team = after_lans_first_call()
    _ = team.record_confirmed(lan, tam)
    if each(true, false) {
      team.coordinator.send(Server.people.set_disabled(id_of(team.coordinator, "mai"), true))
    } else {
      team.take_case(team.mai, 2)
      team.mai.send(Server.advising.hand_back(2))
    }

    expect available(team.son) == [2]
  })
}

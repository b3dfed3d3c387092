import test_tabs { css }
import server/scenarios
import ./hotline { binh, hung, lan, new_team, tam }
import ./main { play }
import ./people { colleague, id_of }

test "a case lists who may take it, and says why the others can't" with scenarios, test_tabs {
  play(() => {
    team = new_team()
    _ = colleague("tuan", :adviser)
    team.take_case(team.mai, team.record(hung, tam))
    team.take_case(team.son, team.record(binh, lan))
    _ = team.record(lan, hung)
    tab = team.hoa.open_tab("/cases/3")
    expect tab.is_visible("Match to review") and tab.count(css(".prospects li")) == 0
    expect not tab.is_visible("Same person")

    for review in team.to_review() { team.confirm(review) }
    tab.reload()
    expect tab.texts(css(".prospects strong")) == ["tuan", "mai", "son"]
    expect tab.texts(css(".prospects small")) == [
      "No open cases",
      "Heard from the opposing party in case 1",
      "Heard from this caller's opponent in case 2",
    ]
    expect tab.texts(css(".prospects .badge")) == ["No conflict", "Conflict", "Conflict"]
  })
}

test "only advisers who work here now are listed" with scenarios {
  play(() => {
    team = new_team()
    listing = Server.roster.for_case(team.record(lan, hung))
    (mai_id, son_id) = (id_of(team.coordinator, "mai"), id_of(team.coordinator, "son"))
    team.coordinator.send(Server.people.set_disabled(mai_id, true))
    team.coordinator.send(Server.people.set_role(son_id, :intake))
    team.coordinator.send(Server.people.invite("tuan", "tuan@example.com", :adviser))
    team.coordinator.send(Server.people.withdraw(id_of(team.coordinator, "tuan")))
    expect team.hoa.send(listing).is_empty()
    team.coordinator.send(Server.people.set_disabled(mai_id, false))
    expect team.hoa.send(listing).map(it => it.adviser.name) == ["mai"]
  })
}

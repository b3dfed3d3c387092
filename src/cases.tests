import test_tabs { css }
import server/scenarios { TestClient }
import ./advising
import ./hotline { hung, lan, new_team, tam }
import ./main { play }

fn buttons(client: TestClient, number: Int) -> List<Text> {
  tab = client.open_tab("/cases/{number}")
  shown = tab.texts(css("main > header > button, main > header > a"))
  tab.close()
  shown
}

test "a case offers each person just what they may do at its stage" with scenarios, test_tabs {
  play(() => {
    team = new_team()
    team.take_case(team.mai, team.record(lan, hung))
    expect buttons(team.hoa, 1).is_empty()
    expect buttons(team.coordinator, 1) == ["Correct details"]
    expect buttons(team.mai, 1) == ["Hand back", "Pass to a colleague", "Close case"]
    team.mai.send(Server.advising.close(1, :advised))
    expect buttons(team.mai, 1).is_empty()

    _ = team.record_confirmed(lan, tam)
    expect buttons(team.hoa, 2) == ["Cancel case", "Correct details"]
    expect buttons(team.coordinator, 2)
      == ["Cancel case", "Correct details", "Open to all advisers"]
    expect buttons(team.mai, 2) == ["Take case 2"]
  })
}

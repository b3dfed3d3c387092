import test_tabs { css }
import server/scenarios
import ./advising
import ./hotline { hung, lan, new_team }
import ./main { play }
import ./notes

test "a case's history says who did what, and nothing of notes" with scenarios, test_tabs {
  play(() => {
    team = new_team()
    _ = (team.record(lan, hung), team.record(hung, lan))
    team.confirm(team.to_review()[0])
    team.dismiss(team.to_review()[0])
    team.take_case(team.mai, 1)
    team.mai.send(Server.notes.add(1, "She would settle."))
    team.mai.send(Server.advising.close(1, :advised))

    tab = team.hoa.open_tab("/cases/1")
    expect tab.texts(css(".history p")) == [
      "Call recorded",
      "Match with case 2 confirmed",
      "Match with case 2 dismissed",
      "Taken",
      "Closed",
    ]
    names = tab.texts(css(".history small")).map(line => Text(line.cut(' ').0))
    expect names == ["hoa", "Admin", "Admin", "mai", "mai"]
    expect not tab.received_text().contains("settle")
  })
}

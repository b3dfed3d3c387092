import test_tabs { becomes_true, css }
import server/scenarios
import ./hotline { binh, hung, lan, new_team, stranger, tam }
import ./main { play }

test "the intake desk counts the cases at each stage, and keeps up" with scenarios, test_tabs {
  play(() => {
    team = new_team()
    tab = team.hoa.open_tab("/")
    expect tab.texts(css(".stats dd")) == ["0", "0", "0"]
      and tab.is_visible("No caller is waiting.")

    for i in 0..3 {
      team.take_case(team.mai, team.record(stranger(i), stranger(10 + i)))
    }

    _ = (team.record(lan, hung), team.record(hung, tam), team.record(binh, stranger(20)))
    expect becomes_true(15s, () => tab.texts(css(".stats dd")) == ["2", "1", "3"])
    expect tab.texts(css(".waiting .caller")) == [copy lan.name, copy hung.name, copy binh.name]
    expect tab.texts(css(".waiting .badge"))
      == ["Match to review", "Match to review", "Needs an adviser"]
    expect tab.texts(css(".advisers div > *")) == ["son", "No open cases", "mai", "3 open cases"]
  })
}

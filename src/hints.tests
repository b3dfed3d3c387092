import test_tabs { css }
import server/scenarios
import ./hotline { hung, lan, new_team, tam }
import ./main { play }

test "the form shows who is on file, until a birth year and a district rule them out"
    with scenarios, test_tabs {
  play(() => {
    team = new_team()
    _ = (team.record(lan, hung), team.record_confirmed(hung, tam))
    tab = team.hoa.open_tab("/new-call")
    tab.type("Caller's full name", "tran van hung")
    expect tab.texts(css(".namesakes li")) == ["Trần Văn Hùng · Born 1968 · Ba Vì"]

    tab.type(css(".caller .year input"), "1990")
    tab.type(css(".caller [role=combobox]"), "go")
    tab.click(css("[role=option]", text: "Gò Vấp"))
    expect tab.value(css(".caller [role=combobox]")) == "Gò Vấp"
    expect tab.count(css(".namesakes li")) == 0
  })
}

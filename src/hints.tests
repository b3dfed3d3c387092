import test_tabs { css }
import server/scenarios
import ./hotline { hung, lan, new_team, stranger, tam }
import ./main { play }

test "the form shows who is on file, until a birth year and a district rule them out"
    with scenarios, test_tabs {
  play(() => {
    team = new_team()
    _ = (team.record(lan, hung), team.record_confirmed(hung, tam))
    tab = team.hoa.open_tab("/new-call")
    tab.type("Caller's full name", "tran van hung")
    expect tab.texts(css(".namesakes li")) == ["Trần Văn Hùng · Born 1968 · Ba Vì"]

    tab.type(css(".caller .year input"), "1990")
    tab.type(css(".caller [role=combobox]"), "go")
    tab.click(css("[role=option]", text: "Gò Vấp"))
    expect tab.value(css(".caller [role=combobox]")) == "Gò Vấp"
    expect tab.count(css(".namesakes li")) == 0
  })
}

test "the form counts every namesake, and lists the newest three" with scenarios, test_tabs {
  play(() => {
    team = new_team()
    for year in [1960, 1970, 1980, 1990] {
      _ = team.record_alone(Party { ..hung, birth_year: year })
    }

    tab = team.hoa.open_tab("/new-call")
    tab.type("Caller's full name", "tran van hung")
    expect tab.is_visible("4 possible matches on file. Don't tell the caller.")
    expect tab.texts(css(".namesakes li"))
      == [1990, 1980, 1970].map(year => "Trần Văn Hùng · Born {year} · Ba Vì")
  })
}

test "a district is suggested once, as it was last spelled" with scenarios, test_tabs {
  play(() => {
    team = new_team()
    for i, district in ["Ba Vì", "Ba Đình", "Huyện Ba Vì", "Gò Vấp"] {
      _ = team.record_alone(Party { ..stranger(i), district })
    }

    tab = team.hoa.open_tab("/new-call")
    tab.type(css(".caller [role=combobox]"), "ba")
    expect tab.texts(css("[role=option]")) == ["Ba Đình", "Huyện Ba Vì"]
    tab.type(css(".caller [role=combobox]"), "")
    expect tab.count(css("[role=option]")) == 0
  })
}

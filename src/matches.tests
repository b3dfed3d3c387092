import test_tabs { css }
import server/scenarios
import ./hotline { hung, lan, new_team }
import ./main { play }

test "a new party is shown beside each namesake, the likeliest first" with scenarios, test_tabs {
  play(() => {
    team = new_team()
    tab = team.coordinator.open_tab("/matches")
    _ = team.record(lan, hung)
    _ = team.record(
      Party { ..hung, birth_year: 1990, district: "Gò Vấp" },
      Party { name: "Vũ Tâm" },
    )
    tab.reload()
    expect tab.is_visible("Every match has been reviewed.")

    unsure = Party { name: "tran van hung", birth_year: 1969 }
    _ = team.record(unsure, Party { name: "Lê Bình" })
    tab.reload()
    expect tab.texts(css(".match-group .eyebrow a")) == ["Case 3", "Case 1", "Case 2"]
    expect tab.texts(css(".verdict")) == ["Possible match", "Weak match"]
    expect tab.texts(css(".clues .badge")) == [
      "Same name, accents missing", "Born a year apart", "District unknown",
      "Same name, accents missing", "Different birth year", "District unknown",
    ]
    expect tab.texts(css("nav .badge")) == ["2"]
  })
}

test "a caller isn't matched with their own opponent" with scenarios {
  play(() => {
    team = new_team()
    number = team.record(hung, hung)
    expect team.hoa.send(Server.matches.of_case(number)).is_empty()
  })
}

import calls { Edit }
import test_tabs { css }
import server/scenarios
import ../share/terms { Party }
import ./advising
import ./hotline { call, hung, lan, new_team, stranger }
import ./intake
import ./main { play }
import ./notes

test "a case's history says who did what, and nothing of notes" with scenarios, test_tabs {
  play(() => {
    team = new_team()
    _ = (team.record(lan, hung), team.record(hung, lan))
    team.confirm(team.to_review()[0])
    team.dismiss(team.to_review()[0])
    team.take_case(team.mai, 1)
    team.mai.send(Server.notes.add(1, "She would settle."))
    team.mai.send(Server.advising.close(1, :advised))

    tab = team.hoa.open_tab("/cases/1")
    expect tab.texts(css(".history p")) == [
      "Call recorded",
      "Match with case 2 confirmed",
      "Match with case 2 dismissed",
      "Taken",
      "Closed",
    ]
    names = tab.texts(css(".history small")).map(line => Text(line.cut(' ').0))
    expect names == ["hoa", "Admin", "Admin", "mai", "mai"]
    expect not tab.received_text().contains("settle")
  })
}

test "a correction's line shows the parties that it replaced, who are no longer matched"
    with scenarios, test_tabs {
  play(() => {
    team = new_team()
    team.take_case(team.mai, team.record(lan, hung))
    team.mai.send(Server.advising.close(1, :advised))
    son = Party { name: "Bùi Đức Sơn", birth_year: 1980, district: "Gò Vấp" }
    _ = team.coordinator.send(Server.intake.correct(1, Edit.of(call(lan, hung), call(lan, son))))

    tab = team.hoa.open_tab("/cases/1")
    expect tab.texts(css(".history li:last-child p"))
      == ["Details corrected", "The opposing party was: Trần Văn Hùng · Born 1968 · Ba Vì"]
    expect not team.mai.open_tab("/cases/1").received_text().contains("Hùng")
    _ = team.record(hung, stranger(1))
    expect team.to_review().is_empty()
  })
}

test "each correction's line has just the parties that it changed" with scenarios, test_tabs {
  play(() => {
    team = new_team()
    _ = team.record(lan, stranger(1))
    moved = Party { ..lan, district: "Ba Vì" }
    versions = [
      call(lan, stranger(1)),
      call(moved, hung),
      call(moved, hung, question: "Who?"),
      call(lan, hung),
    ]
    for i in 1..versions.size {
      _ = team.hoa.send(Server.intake.correct(1, Edit.of(versions[i - 1], versions[i])))
    }

    expect team.hoa.open_tab("/cases/1").texts(css(".history p")) == [
      "Call recorded",
      "Details corrected",
      "The caller was: Nguyễn Thị Lan · Born 1975 · Đống Đa",
      "The opposing party was: Khách 1 · No birth year or district",
      "Details corrected",
      "Details corrected",
      "The caller was: Nguyễn Thị Lan · Born 1975 · Ba Vì",
    ]
  })
}

import calls { Edit, Seen }
import tasks
import test_tabs { becomes_true, css }
import extra/data_table { Query }
import server/scenarios { TestClient, wait }
import ../share/terms { Opponent }
import ./advising
import ./case { Verdict }
import ./hotline {
  Team, available, call, call_against, correct, duc_son, ha, hung, lan, new_row, new_team, stranger,
}
import ./intake { CallDetails }
import ./main { play }
import ./notes
import ./matches
import ./search
import ./hints

test "a holder adds a name, sees nothing of its match, and loses the case to a conflict"
    with scenarios, test_tabs {
  play(() => {
    team = new_team()
    team.take_case(team.mai, team.record_alone(hung))
    team.mai.send(Server.advising.close(1, :advised))
    team.take_case(team.mai, team.record_alone(lan, absence: :name_not_known))

    tab = team.mai.open_tab("/cases/2")
    tab.click("Add an opposing party")
    tab.type("Opposing party's full name", "Trần Văn Hùng")
    tab.type("Birth year", "2028")
    tab.type("District", "Ba Vì")
    tab.click("Add to the case")
    expect tab.is_visible("That year hasn't come yet.")
    tab.type("Birth year", "1970")
    tab.click("Add to the case")
    expect tab.texts(css(".party.opponent p")) == ["Trần Văn Hùng", "Born 1970 · Ba Vì"]
    expect team.to_review().size == 1 and tab.has_text(css("h1"), "Being advised")
    expect not tab.received_text().contains("1968")
      and not tab.screen().lower_ascii().contains("match")
    team.mai.send(Server.notes.add(2, "She knows his name now."))

    desk = team.hoa.open_tab("/cases/2")
    expect desk.texts(css(".history li:last-child p"))
      == ["Opposing party added: Trần Văn Hùng · Born 1970 · Ba Vì"]
    expect desk.texts(css(".history li:last-child small"))[0].starts_with("mai · ")

    was = team.hoa.send(Server.intake.details_of(2))
    for now in [call(lan, ha), call_against(lan, [], absence: :nobody)] {
      expect team.mai.send(Server.intake.correct(2, Edit.of(was, now))) fails e
        and e.kind is :forbidden
    }

    expect team.mai.send(Server.advising.add_opponent(1, ha)) fails e
      and e.message.contains("closed")
    for other in [copy team.son, copy team.hoa] {
      expect other.send(Server.advising.add_opponent(2, ha)) fails e and e.kind is :forbidden
    }

    team.confirm(team.to_review()[0])
    tab.visit("/")
    expect becomes_true(15s, () => tab.has_text(css(".alert"), "Stop work on case 2"))
    expect available(team.mai).is_empty()
    team.take_case(team.son, 2)
  })
}

test "a holder can't find out who is in a case that's barred to them by adding names"
    with scenarios {
  play(() => {
    team = new_team()
    team.take_case(team.mai, team.record(lan, hung))
    team.take_case(team.son, team.record_alone(stranger(1)))
    _ = team.record_confirmed(each(hung, stranger(1)), ha)
    team.mai.send(Server.advising.add_opponent(1, each(ha, duc_son)))
    expect team.take_case(team.mai, 3) fails e
      and e.message == "That case has to go to another adviser."
  })
}

test "a party who is added to a closed case still bars its adviser from their side" with scenarios {
  play(() => {
    team = new_team()
    team.take_case(team.mai, team.record(lan, hung))
    team.mai.send(Server.advising.close(1, :advised))
    team.take_case(team.mai, team.record_alone(ha))
    expect correct(team.hoa, 1, it => it.opponents.push(new_row(ha))) fails e
      and e.kind is :forbidden
    correct(team.coordinator, 1, it => it.opponents.push(new_row(ha)))
    team.confirm(team.to_review()[0])
    expect team.summary(2).status is :ready and available(team.mai).is_empty()
  })
}

test "adding or changing one party leaves the others' verdicts alone" with scenarios, test_tabs {
  play(() => {
    team = new_team()
    _ = (team.record_against(lan, [hung, ha]), team.record_alone(hung), team.record_alone(ha))
    for review in team.to_review() { team.confirm(review) }
    _ = team.record_alone(duc_son)

    tab = team.hoa.open_tab("/cases/1/correct")
    tab.type(css("[aria-label='Opposing party 2'] .year input"), "1973")
    tab.click("Add an opposing party")
    tab.type(css("[aria-label='Opposing party 3'] input[required]"), "Bùi Đức Sơn")
    tab.click("Save")
    pairs = team.hoa.send(Server.matches.of_case(1)).map(it => it.pair)
    expect pairs.map(it => (it.subject.party.name[..], it.candidate.party.name[..], it.verdict))
      == [
        ("Trần Văn Hùng", "Trần Văn Hùng", :same),
        ("Phạm Thu Hà", "Phạm Thu Hà", :unreviewed),
        ("Bùi Đức Sơn", "Bùi Đức Sơn", :unreviewed),
      ]
    expect tab.texts(css(".history p"))[3..] == [
      "Details corrected",
      "The opposing party was: Phạm Thu Hà · Born 1972 · Ba Vì",
      "Match with case 3 sent back for review",
      "Opposing party added: Bùi Đức Sơn · No birth year or district",
    ]
  })
}

test "a correction can't swap two parties by reordering them, or list one twice" with scenarios {
  play(() => {
    team = new_team()
    _ = team.record_against(lan, [hung, ha])
    correct(team.hoa, 1, it => it.opponents.reverse())
    expect team.opponents(1) == [hung, ha] and team.hoa.send(Server.history.of_case(1)).size == 1
    expect correct(team.hoa, 1, it => { it.opponents[1].place = 1 }) fails e and e.kind is :invalid
  })
}

test "a row is new if no opposing party has its place, and gets the next one" with scenarios {
  play(() => {
    team = new_team()
    row = Opponent { place: each(-1, 0, 9), party: ha }
    correct(team.hoa, team.record(lan, hung), it => it.opponents.push(row))
    expect team.summary(1).opponents
      == [Opponent { place: 1, party: hung }, Opponent { place: 2, party: ha }]
  })
}

test "a correction that was opened before a party was added is refused" with scenarios {
  play(() => {
    team = new_team()
    team.take_case(team.mai, team.record(lan, hung))
    team.mai.send(Server.advising.add_opponent(1, ha))
    late = Edit.of(call(lan, hung), call(lan, Party { ..hung, birth_year: 1971 }))
    expect team.coordinator.send(Server.intake.correct(1, late)) fails e
      and e.code == "changed_elsewhere"
    expect team.opponents(1) == [hung, ha]
  })
}

test "a correction's form takes in a party who is added while it's open" with scenarios, test_tabs {
  play(() => {
    team = new_team()
    team.take_case(team.mai, team.record(lan, hung))
    tab = team.coordinator.open_tab("/cases/1/correct")
    tab.type(css(".opponent .year input"), "1971")
    team.mai.send(Server.advising.add_opponent(1, ha))
    if each(true, false) { wait(15s) }
    for _ in 0..3 {
      if tab.address() != "/cases/1" { tab.click("Save") }
      expect team.opponents(1).has(ha)
    }

    expect team.opponents(1) == [Party { ..hung, birth_year: 1971 }, ha]
  })
}

fn is_saved(change: fn() fails calls.CallError) -> Bool {
  change() catch e {
    expect e.code == "changed_elsewhere" or e.message.contains("up to eight")
    return false
  }

  true
}

test "when two people add an eighth party at once, one is saved" with scenarios {
  (mai_delay, coordinator_delay) = each((0ms, 0ms), (0ms, 50ms), (50ms, 0ms))
  play(() => {
    team = new_team()
    seven = List.filled_by(7, i => stranger(i))
    team.take_case(team.mai, team.record_against(lan, seven))
    correcting = Server.intake.correct(
      1,
      Edit.of(call_against(lan, seven), call_against(lan, seven + [duc_son])),
    )
    (by_mai, by_coordinator) = tasks.all(
      () => {
        wait(mai_delay)
        is_saved(() => team.mai.send(Server.advising.add_opponent(1, ha)))
      },
      () => {
        wait(coordinator_delay)
        is_saved(() => { _ = team.coordinator.send(correcting) })
      },
    )
    expect by_mai != by_coordinator
    expect team.opponents(1) == seven + [if by_mai { ha } else { duc_son }]
  })
}

fn remove_party(client: TestClient, number: Int, party: Party) {
  correct(client, number, details => {
    details.opponents.retain(row => row.party != party)
    details.absence = :name_not_known
  })
}

fn verdicts_in(team: Team, number: Int) -> List<(Text, Verdict)> {
  reviews = team.hoa.send(Server.matches.of_case(number))
  reviews.map(it => (Text(it.pair.candidate.party.name), it.pair.verdict))
}

test "removing a party takes a coordinator if they have a match, which then lapses"
    with scenarios, test_tabs {
  play(() => {
    team = new_team()
    _ = (
      team.record_against(lan, [hung, ha, duc_son]),
      team.record_alone(ha),
      team.record_alone(duc_son),
    )
    [about_ha, about_son] = team.to_review() else panic("there should be two matches")
    team.confirm(about_ha)

    tab = team.hoa.open_tab("/cases/1/correct")
    tab.click("Remove opposing party 1")
    tab.click("Save")
    expect team.opponents(1) == [ha, duc_son]
    expect verdicts_in(team, 1) == [("Phạm Thu Hà", :same), ("Bùi Đức Sơn", :unreviewed)]

    expect remove_party(team.hoa, 1, each(ha, duc_son)) fails e and e.kind is :forbidden
    expect remove_party(team.coordinator, 1, ha) fails e and e.message.contains("confirmed match")
    remove_party(team.coordinator, 1, duc_son)
    expect team.confirm(about_son) fails e and e.message.contains("has been removed")
    lapsed = copy team.hoa.send(Server.matches.of_case(3))[0]
    expect team.confirm(lapsed) fails e and e.message.contains("has been removed")
    expect team.dismiss(lapsed) fails e and e.message.contains("has been removed")
    expect team.review_again(lapsed.pair) fails e and e.message.contains("has been removed")
    expect team.to_review().is_empty()
      and team.coordinator.send(Server.matches.count_to_review()) == 0

    screen = team.coordinator.open_tab("/cases/3")
    expect screen.texts(css(".verdict")) == ["Lapsed, since a party was removed"]
    expect screen.is_visible("Removed from the case")
      and screen.count(css(".match-group button")) == 0
    screen.visit("/cases/1")
    expect screen.texts(css(".verdict"))
      == ["Confirmed as one person", "Lapsed, since a party was removed"]
    expect screen.texts(css(".history p"))[2..] == [
      "Opposing party removed: Trần Văn Hùng · Born 1968 · Ba Vì",
      "Opposing party removed: Bùi Đức Sơn · Born 1980 · Gò Vấp",
      "Match with case 3 lapsed",
    ]
    expect screen.texts(css(".history small"))[2..4].map(line => Text(line.cut(' ').0))
      == ["hoa", "Admin"]

    for number in [1, 3] { team.take_case(team.mai, number) }
    expect team.take_case(team.mai, 2) fails e and e.message.contains("another adviser")
    expect team.hoa.send(Server.search.find(Query { search: "hung" })).total == 0
    expect team.hoa.send(Server.hints.namesakes(hung)).is_empty()
    _ = team.record_alone(hung)
    expect team.to_review().is_empty()
    expect team.coordinator.send(Server.matches.add(4, 0, 1, 1)) fails e and e.kind is :invalid
  })
}

test "a removed party's matches stay as they are when the other party is corrected" with scenarios {
  is_dismissed = each(true, false)
  play(() => {
    team = new_team()
    _ = (team.record(lan, hung), team.record(ha, hung))
    if is_dismissed { team.dismiss(team.to_review()[0]) }
    expect remove_party(team.hoa, 1, hung) fails e and e.kind is :forbidden
    remove_party(team.coordinator, 1, hung)
    expect team.summary(1).absence == :name_not_known

    correct(team.hoa, 2, it => { it.opponents[0].party.birth_year = 1969 })
    [review] = team.hoa.send(Server.matches.of_case(2)) else panic("there should be one match")
    expect review.pair.verdict == if is_dismissed { Verdict.different } else { Verdict.lapsed }
    expect team.review_again(review.pair) fails e and e.kind is :invalid
    expect available(team.mai) == [1, 2]
    expect remove_party(team.hoa, 2, team.opponents(2)[0]) fails e and e.kind is :forbidden
  })
}

test "a party who is removed and added again is matched afresh, and takes up one of the eight"
    with scenarios {
  play(() => {
    team = new_team()
    _ = (
      team.record_alone(hung),
      team.record_against(lan, [hung] + List.filled_by(7, i => stranger(i))),
    )
    team.dismiss(team.to_review()[0])
    remove_party(team.coordinator, 2, hung)
    correct(team.hoa, 2, it => it.opponents.push(Opponent { place: each(0, 1), party: hung }))
    expect verdicts_in(team, 2).map(it => it.1) == [:different, :unreviewed]
    expect team.opponents(2).size == 8 and team.opponents(2).last() == hung
    expect correct(team.hoa, 2, it => it.opponents.push(new_row(ha))) fails e
      and e.message.contains("up to eight")
  })
}

test "removing the last party takes a choice, which doesn't drop one who is added meanwhile"
    with scenarios, test_tabs {
  play(() => {
    team = new_team()
    team.take_case(team.mai, team.record(lan, hung))
    tab = team.coordinator.open_tab("/cases/1/correct")
    tab.click("Remove opposing party 1")
    tab.click("Save")
    expect tab.is_visible("Name an opposing party, or choose why there is none.")
    tab.click("No opposing party")

    is_added = each(true, false)
    if is_added { team.mai.send(Server.advising.add_opponent(1, ha)) }
    for _ in 0..3 {
      if tab.address() != "/cases/1" { tab.click("Save") }
    }

    expect tab.texts(css(".party.opponent .party-name"))
      == [if is_added { "Phạm Thu Hà" } else { "No opposing party" }]
  })
}

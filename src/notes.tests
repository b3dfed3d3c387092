import calls { Edit, Seen }
import test_tabs { css, wait }
import server/scenarios { anonymous }
import server/two_worlds
import ./advising
import ./hotline { available, call, hung, lan, new_team }
import ./intake
import ./main { play }
import ./returning
import ./matches

test "an adviser writes notes, closes the case, and can still read them" with scenarios, test_tabs {
  play(() => {
    team = new_team()
    team.take_case(team.mai, team.record(lan, hung))
    tab = team.mai.open_tab("/cases/1")
    tab.type("New note", "She has the land certificate.")
    tab.set_network(:lost_reply(1))
    tab.click("Add note")
    wait(45s)
    tab.type("New note", "Try the ward's mediation first.")
    tab.click("Close case")
    expect tab.is_visible("First add the note that you're writing, or clear it.")
    tab.click("Add note")
    tab.click("Close case")
    tab.click("Referred elsewhere")
    tab.click("Close it")
    expect tab.is_visible("Closed") and tab.has_text(css("header hgroup"), "Referred elsewhere")
    expect tab.texts(css(".note p"))
      == ["She has the land certificate.", "Try the ward's mediation first."]
    expect not tab.is_visible("Add note")
    expect team.mai.send(Server.notes.add(1, "More")) fails e
      and e.message == "That case has been closed."
    expect team.mai.send(Server.advising.close(1, :advised)) fails e and e.kind is :invalid
  })
}

test "nobody but the holder can read notes, write them or close the case" with scenarios {
  play(() => {
    team = new_team()
    team.take_case(team.mai, team.record(lan, hung))
    for other in [copy team.son, copy team.hoa, copy team.coordinator] {
      expect other.send(Server.notes.of_case(1)) fails e and e.kind is :forbidden
      expect other.send(Server.notes.add(1, "Mine")) fails e and e.kind is :forbidden
      expect other.send(Server.advising.hand_back(1)) fails e and e.kind is :forbidden
      expect other.send(Server.advising.close(1, :advised)) fails e and e.kind is :forbidden
    }
  })
}

test "notes don't follow a case that's handed back, and its other side stays barred"
    with scenarios, test_tabs {
  play(() => {
    team = new_team()
    _ = (team.record(lan, hung), team.record_confirmed(hung, lan))
    team.take_case(team.mai, 1)
    team.mai.send(Server.notes.add(1, "She would settle."))
    tab = team.mai.open_tab("/cases/1")
    tab.click("Hand back")
    tab.click("Hand it back")
    expect tab.is_visible("You have no open cases.") and available(team.mai) == [1]
    expect team.mai.send(Server.notes.of_case(1)) fails e and e.kind is :forbidden
    team.take_case(team.son, 1)
    expect team.son.send(Server.notes.of_case(1)).is_empty()
  })
}

test "an adviser who becomes a coordinator loses their cases and their notes"
    with scenarios, test_tabs {
  play(() => {
    team = new_team()
    for _ in 0..2 { team.take_case(team.mai, team.record_confirmed(lan, hung)) }
    team.mai.send(Server.advising.close(1, :advised))
    tab = team.coordinator.open_tab("/people")
    tab.click("Manage mai")
    tab.click("Change role to Coordinator")
    tab.click("Go ahead")
    expect team.summary(1).status is :closed and available(team.son) == [2]
    expect team.mai.send(Server.notes.of_case(1)) fails e and e.kind is :forbidden
  })
}

test "no route tells anyone else what a note says" with scenarios {
  set_time_limit(5m)
  two_worlds.run(play, worlds => {
    team = new_team()
    team.take_case(team.mai, team.record(lan, hung))
    team.take_case(team.son, team.record_confirmed(hung, lan))
    _ = worlds.secretly_either(
      owner: team.mai,
      outsiders: [copy team.son, copy team.hoa, copy team.coordinator, anonymous()],
      () => team.mai.post_call(Server.notes.add(1, "She would settle.")),
      () => team.mai.post_call(Server.notes.add(1, "She will go to court.")),
    )

    // The test can't make these calls up by itself.
    number = team.record_confirmed(lan, hung)
    opening = Server.returning.open_to_all(Seen.of(team.summary(number)))
    correcting =
      Server.intake.correct(1, Edit.of(call(lan, hung), call(lan, hung, question: "Who?")))
    for other in [copy team.son, copy team.hoa, copy team.coordinator] {
      _ = (other.post_call(opening), other.post_call(correcting))
      _ = other.post_call(Server.matches.add(1, 0, 2, 0))
    }
  })
}

test "a note is saved once, even if the server crashes or its disk fails" with scenarios {
  play(() => {
    team = new_team()
    team.take_case(team.mai, team.record(lan, hung))
    same_call = team.mai.with_header("idempotency-key", "first-note")
    _ = simulate(() => same_call.post_call(Server.notes.add(1, "Advised.")))
    same_call.send(Server.notes.add(1, "Advised."))
    expect team.mai.send(Server.notes.of_case(1)).map(note => note.text) == ["Advised."]
  })
}

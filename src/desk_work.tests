// Whoever has worked on a call at the desk has heard it, and may become an adviser later.
import calls { Edit, Seen }
import tasks
import server/scenarios { TestClient, wait }
import ../share/terms { Party }
import ./hotline { Team, available, binh, call, hung, lan, new_team, stranger, tam }
import ./intake
import ./main { play }
import ./matches
import ./people { colleague, id_of }

fn record_as_coordinator(team: Team, caller: Party, opponent: Party) {
  _ = team.coordinator.send(Server.intake.record(call(caller, opponent)))
}

fn make_adviser(team: Team, name: Str) {
  team.coordinator.send(Server.people.set_role(id_of(team.coordinator, name), :adviser))
}

fn is_refused(team: Team, adviser: TestClient, number: Int) -> Bool {
  team.take_case(adviser, number) catch e {
    return e.message == "That case has to go to another adviser."
  }

  false
}

test "saving a change to a call counts as hearing it, and saving no change doesn't" with scenarios {
  play(() => {
    (team, vy, is_changed) = (new_team(), colleague("vy", :intake), each(true, false))
    record_as_coordinator(team, lan, hung)
    saved = if is_changed { call(lan, hung, question: "Who pays?") } else { call(lan, hung) }
    _ = team.hoa.send(Server.intake.correct(1, Edit.of(call(lan, hung), saved)))
    record_as_coordinator(team, hung, lan)
    for review in team.to_review() { team.confirm(review) }
    make_adviser(team, "hoa")

    correcting = Server.intake.correct(1, Edit.of(saved, call(lan, hung, question: "When?")))
    if is_changed {
      expect is_refused(team, team.hoa, 2)
      expect vy.send(correcting) fails e and e.kind is :forbidden
      team.take_case(team.hoa, 1)
    } else {
      _ = vy.send(correcting)
      team.take_case(team.hoa, each(1, 2))
    }
  })
}

test "confirming a match counts as hearing both of its calls" with scenarios {
  play(() => {
    (team, ha) = (new_team(), colleague("ha", :coordinator))
    for (caller, opponent) in [(lan, hung), (hung, lan), (stranger(1), stranger(2))] {
      record_as_coordinator(team, caller, opponent)
    }

    for review in team.to_review() { _ = ha.send(Server.matches.confirm(Seen.of(review))) }
    make_adviser(team, "ha")
    expect is_refused(team, ha, 1) and is_refused(team, ha, 2)
    team.take_case(ha, 3)
  })
}

test "a dismissal counts too, even once a colleague has overturned it" with scenarios {
  play(() => {
    (team, ha) = (new_team(), colleague("ha", :coordinator))
    _ = (team.record(lan, hung), team.record(hung, tam))
    ha.send(Server.matches.dismiss(Seen.of(team.to_review()[0])))
    make_adviser(team, "ha")
    team.take_case(ha, 1)

    dismissed = copy team.coordinator.send(Server.matches.of_case(1))[0].pair
    team.review_again(dismissed)
    expect team.coordinator.send(Server.matches.confirm(Seen.of(team.to_review()[0]))) == [1]
    expect is_refused(team, ha, 1) and is_refused(team, ha, 2)
  })
}

test "a verdict doesn't count as hearing the two people's other calls" with scenarios {
  play(() => {
    (team, ha) = (new_team(), colleague("ha", :coordinator))
    _ = (team.record(lan, hung), team.record_confirmed(binh, hung), team.record(tam, hung))
    _ = ha.send(Server.matches.confirm(Seen.of(team.to_review()[0])))
    _ = (team.record_confirmed(stranger(1), lan), team.record_confirmed(stranger(2), binh))
    make_adviser(team, "ha")
    expect available(ha) == [1, 2, 3, 4]
  })
}

test "a correction that's still arriving when its sender takes the other side is refused"
    with scenarios {
  play(() => {
    team = new_team()
    for (caller, opponent) in [(lan, hung), (hung, lan)] {
      record_as_coordinator(team, caller, opponent)
    }

    for review in team.to_review() { team.confirm(review) }
    correcting =
      Server.intake.correct(1, Edit.of(call(lan, hung), call(lan, hung, question: "Who pays?")))
    _ = tasks.all(
      () => {
        expect team.hoa.with_slow_body(4s).send(correcting) fails e and e.kind is :forbidden
      },
      () => {
        wait(1s)
        make_adviser(team, "hoa")
        team.take_case(team.hoa, 2)
      },
    )
    expect team.summary(2).status is :open
  })
}

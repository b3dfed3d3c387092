import tasks
import test_tabs { css }
import server/scenarios { TestClient, anonymous, becomes_true, checkpoint, kill, start, wait }
import ./account { mailed_code, signed_in }
import ./hotline { hung, lan, new_team }
import ./main { play }
import ./notes
import ./people { colleague, id_of }
import ./reset

// Returns the code that's mailed to `name` at example.com.
fn ask_for_code(client: TestClient, name: Str) -> Text {
  since = checkpoint()
  client.send(Server.address.send_code("{name}@example.com", "a-password"))
  mailed_code(name, since)
}

fn move_to(client: TestClient, name: Str) {
  client.send(Server.address.change("{name}@example.com", "a-password", ask_for_code(client, name)))
}

fn can_sign_in(name: Str) -> Bool {
  anonymous().post_call(Server.account.sign_in("{name}@example.com", "a-password")).status() == 200
}

fn addresses(coordinator: TestClient) -> List<Text> {
  coordinator.send(Server.people.list()).map(it => it.email).sorted()
}

test "an adviser keeps her notes and her conflicts under a new address" with scenarios, test_tabs {
  play(() => {
    team = new_team()
    team.take_case(team.mai, team.record(lan, hung))
    team.mai.send(Server.notes.add(1, "She would settle."))
    _ = team.record_confirmed(hung, lan)

    (tab, since) = (team.mai.open_tab("/account"), checkpoint())
    tab.type("New email address", "mai.le@example.com")
    tab.type("Your password", "a-wrong-one")
    tab.click("Send a code")
    expect tab.is_visible("That isn't your password.")
    tab.type("Your password", "a-password")
    tab.click("Send a code")
    code = mailed_code("mai.le", since)
    tab.type("Code", "k7qm-2x9d-ht4b")
    tab.click("Change address")
    expect tab.is_visible("That code is wrong or has expired.")
    tab.type("Code", code)
    tab.click("Change address")
    expect tab.is_visible("Your address has been changed. Use the new one to sign in.")
    expect tab.value("Your password") == ""

    expect becomes_true(20s, () => since.outgoing_calls("MAIL mai@example.com").size == 1)
    expect mailed_code("mai", since).contains("this one no longer signs in")
    expect not can_sign_in("mai")
    mai = signed_in("mai.le")
    expect mai.send(Server.notes.of_case(1)).map(note => note.text) == ["She would settle."]
    expect team.take_case(mai, 2) fails e and e.message == "That case has to go to another adviser."
  })
}

type Mistake = wrong_password | wrong_code | code_for_another_address | late_code | taken_address

test "a wrong password, a wrong code or a colleague's address changes nothing" with scenarios {
  play(() => {
    (team, mistake) = (new_team(), each(Mistake.all))
    was = addresses(team.coordinator)
    name = if mistake is :taken_address { "SON" } else { "new" }
    code = match mistake {
      :wrong_code => ask_for_code(team.mai, name) + "2"
      :code_for_another_address => ask_for_code(team.mai, "other")
      else => ask_for_code(team.mai, name)
    }

    if mistake is :late_code { wait(61m) }
    (mai, since) = (signed_in("mai"), checkpoint())
    password = if mistake is :wrong_password { "a-wrong-one" } else { "a-password" }
    expect mai.send(Server.address.change("{name}@example.com", password, code)) fails e
      and e.message == match mistake {
        :wrong_password => "That isn't your password."
        :taken_address => "That email address already has an account. If it's yours, sign in."
        else => "That code is wrong or has expired."
      }

    wait(1m)
    expect addresses(signed_in("admin")) == was and can_sign_in("mai")
    expect since.outgoing_calls("MAIL").is_empty()
  })
}

test "no code is mailed without the password, or to a visitor" with scenarios {
  play(() => {
    (mai, since) = (colleague("mai", :adviser), checkpoint())
    expect mai.send(Server.address.send_code("new@example.com", "a-wrong-one")) fails _
    expect anonymous().send(Server.address.send_code("new@example.com", "a-password")) fails e
      and e.kind is :signed_out
    wait(1m)
    expect since.outgoing_calls("MAIL").is_empty()
  })
}

test "of two people who move to one address at once, only one gets it" with scenarios {
  play(() => {
    team = new_team()
    moving = Server.address.change("new@example.com", "a-password", ask_for_code(team.mai, "new"))
    simulate(only: [], () => {
      (first, second) =
        tasks.all(() => team.mai.post_call(moving), () => team.son.post_call(moving))
      expect (first.status() == 200) != (second.status() == 200)
      expect can_sign_in("mai") == (first.status() != 200)
      expect can_sign_in("son") == (second.status() != 200)
    })
  })
}

test "a link that went to the old address no longer sets the password" with scenarios {
  play(() => {
    mai = colleague("mai", :adviser)
    wait(11m)
    since = checkpoint()
    anonymous().send(Server.reset.send_link("mai@example.com"))
    link = mailed_code("mai", since)
    move_to(mai, "new")
    expect anonymous().send(Server.reset.set_password(link, "another-password")) fails _
    expect can_sign_in("new")
  })
}

test "the old address is told even if the server stops at once" with scenarios {
  play(() => {
    mai = colleague("mai", :adviser)
    since = checkpoint()
    move_to(mai, "new")
    kill()
    start([])
    expect becomes_true(20s, () => not since.outgoing_calls("MAIL mai@example.com").is_empty())
  })
}

test "a restart adds no second account for a first coordinator who has moved" with scenarios {
  play(() => {
    (admin, ann) = (signed_in("admin"), colleague("ann", :coordinator))
    move_to(admin, "ha")
    match each("stays", "is demoted", "is disabled") {
      "is demoted" => ann.send(Server.people.set_role(id_of(ann, "ha"), :adviser))
      "is disabled" => ann.send(Server.people.set_disabled(id_of(ann, "ha"), true))
      else => {}
    }

    for _ in 0..2 { start([]) }
    expect addresses(ann) == ["ann@example.com", "ha@example.com"] and not can_sign_in("admin")
  })
}

test "nor does it when they're the only coordinator" with scenarios {
  play(() => {
    move_to(signed_in("admin"), "ha")
    start([])
    expect addresses(signed_in("ha")) == ["ha@example.com"]
  })
}

// What a screen hides once it has gone unused, or its sign-in has ended, and how it comes back.
import test_tabs { BrowserTab, becomes_true, css, open_tab, role, wait }
import server/scenarios { TestClient, move_clock }
import ../share/terms { Party }
import ./account { sign_in_by_form }
import ./advising
import ./hotline { Team, correct, hung, lan, new_team, tam }
import ./main { play }
import ./matches
import ./notes
import ./people { id_of }

type Connection = offline | online | in_use_elsewhere

// A computer's clock goes on while it sleeps, and none of its timers runs. Any use of the sign-in
// elsewhere comes 40 minutes in.
fn sleep_for(time: Duration, client: TestClient, tab: BrowserTab, connection: Connection) {
  if connection is :offline { tab.set_network(:offline) }
  if connection is :in_use_elsewhere {
    move_clock(40m)
    _ = client.send(Server.account.me())
    move_clock(time - 40m)
  } else {
    move_clock(time)
  }
}

fn give_mai_a_case(team: Team) {
  team.take_case(team.mai, team.record(lan, hung))
  team.mai.send(Server.notes.add(1, "Lan would settle."))
}

pub fn half_typed_note(team: Team) -> BrowserTab {
  give_mai_a_case(team)
  tab = team.mai.open_tab("/cases/1")
  tab.type("New note", "She has the land")
  tab
}

// Mai comes by way of an address that has no screen, so that Back leaves the app's frame.
fn open_case(team: Team) -> BrowserTab {
  give_mai_a_case(team)
  tab = team.mai.open_tab("/nowhere")
  tab.click("Back to the desk")
  tab.click(css("a[href='/cases/1']"))
  tab
}

fn shows_case(tab: BrowserTab) -> Bool {
  ["settle", "She has", "Whose land", "Lan", "Hùng", "0912"].any(it => tab.screen().contains(it))
}

pub fn is_locked(tab: BrowserTab) -> Bool {
  tab.is_visible("Your session has ended.") and not tab.screen().contains("Lan")
}

// ## An hour awake

test "after an hour the screen hides a case, and keeps a half-typed note for its author"
    with scenarios, test_tabs {
  play(() => {
    team = new_team()
    tab = half_typed_note(team)
    wait(59m)
    expect tab.is_visible("Lan would settle.")
    wait(2m)
    expect is_locked(tab)
    expect team.mai.send(Server.notes.of_case(1)) fails e and e.kind is :signed_out

    sign_in_by_form(tab, "mai", "a-password")
    expect tab.is_visible("Lan would settle.") and tab.value("New note") == "She has the land"
    tab.click("Add note")
    expect tab.texts(css(".note p")) == ["Lan would settle.", "She has the land"]
  })
}

test "a half-typed call or correction is kept too" with scenarios, test_tabs {
  play(() => {
    team = new_team()
    _ = team.record(lan, hung)
    tab = team.hoa.open_tab(each("/new-call", "/cases/1/correct"))
    tab.type("Question", "Who pays Lan")
    wait(61m)
    expect is_locked(tab)
    sign_in_by_form(tab, "hoa", "a-password")
    expect tab.value("Question") == "Who pays Lan"
  })
}

test "whoever else signs in on that screen gets neither the case nor the typing"
    with scenarios, test_tabs {
  play(() => {
    tab = half_typed_note(new_team())
    wait(61m)
    sign_in_by_form(tab, each("son", "admin"), "a-password")
    expect tab.browser_messages().is_empty()
    expect tab.is_visible("Sign out") and tab.count(css("#new-note")) == 0
    expect not tab.screen().contains("settle") and not tab.screen().contains("She has")
  })
}

test "a tab that was in the background hides its case as it comes back" with scenarios, test_tabs {
  play(() => {
    tab = half_typed_note(new_team())
    tab.hide()
    wait(61m)
    tab.show()
    expect is_locked(tab)
  })
}

test "a screen that can't reach the server hides its case too" with scenarios, test_tabs {
  play(() => {
    tab = half_typed_note(new_team())
    tab.set_network(:offline)
    wait(61m)
    tab.click("Continue")
    wait(1m)
    expect not tab.screen().contains("Lan")

    tab.set_network(:ok)
    wait(1m)
    expect is_locked(tab)
    sign_in_by_form(tab, "mai", "a-password")
    expect tab.is_visible("Lan would settle.") and tab.value("New note") == "She has the land"
  })
}

test "an unused screen whose sign-in is in use elsewhere comes back at a press"
    with scenarios, test_tabs {
  play(() => {
    team = new_team()
    tab = half_typed_note(team)
    wait(40m)
    _ = team.mai.send(Server.account.me())
    wait(21m)
    expect not tab.screen().contains("Lan")
    tab.click("Continue")
    expect tab.is_visible("Lan would settle.") and tab.value("New note") == "She has the land"
  })
}

// ## Sleep

test "a computer that wakes offline hides its case, even if someone clicks or types at once"
    with scenarios, test_tabs {
  play(() => {
    team = new_team()
    tab = half_typed_note(team)
    sleep_for(14h, team.mai, tab, :offline)
    match each("nothing", "click", "key") {
      "click" => tab.click(css("h1"))
      "key" => tab.press("a")
      else => {}
    }

    wait(5s)
    expect not shows_case(tab)
    tab.click("Continue")
    wait(1m)
    expect not shows_case(tab)
  })
}

test "a computer that has slept for half an hour still shows its case" with scenarios, test_tabs {
  play(() => {
    team = new_team()
    tab = half_typed_note(team)
    sleep_for(30m, team.mai, tab, :offline)
    wait(5s)
    expect tab.is_visible("Lan would settle.")
  })
}

// What the next person at the screen may do.
type Move =
  | click
  | type_a_note
  | open_a_dialog
  | open_by_key
  | escape
  | back_and_forward
  | sign_in_elsewhere

// It does nothing if the screen has already hidden what it needs.
fn make_move(team: Team, tab: BrowserTab, move: Move) {
  is_showing = shows_case(tab)
  match move {
    :click => if is_showing { tab.click(css("h1")) }
    :type_a_note => if is_showing { tab.paste("New note", "a") }
    :open_a_dialog => if is_showing { tab.click("Add an opposing party") }
    :open_by_key => if is_showing { tab.press_in("Add an opposing party", "enter") }
    :escape => tab.press("escape")
    :back_and_forward => {
      for _ in 0..2 { tab.back() }
      for _ in 0..2 { tab.forward() }
    }
    :sign_in_elsewhere => {
      tab.set_network(:ok)
      other = team.mai.open_tab("/")
      if other.is_visible("Password") { sign_in_by_form(other, "mai", "a-password") }
    }
  }
}

test "after an hour untouched, nothing but asking the server brings a screen back"
    with scenarios, test_tabs {
  set_time_limit(5m)
  (connection, move, delay) = (each(Connection.all), each(Move.all), each(0s, 30s))
  play(() => {
    team = new_team()
    tab = open_case(team)
    sleep_for(1h, team.mai, tab, connection)
    wait(delay)
    make_move(team, tab, move)
    for time in [5s, 1m] {
      wait(time)
      expect not shows_case(tab)
    }

    if connection is :in_use_elsewhere {
      tab.click("Continue")
      expect shows_case(tab)
    }
  })
}

test "a screen that's touched within each hour goes on showing" with scenarios, test_tabs {
  move = each(Move.click, Move.type_a_note)
  play(() => {
    team = new_team()
    tab = open_case(team)
    tab.set_network(:offline)
    for _ in 0..3 {
      move_clock(59m)
      make_move(team, tab, move)
      wait(5s)
      expect shows_case(tab)
    }
  })
}

test "a visitor's sign-in form is never hidden" with scenarios, test_tabs {
  play(() => {
    _ = new_team()
    tab = open_tab("/")
    move_clock(14h)
    wait(5s)
    sign_in_by_form(tab, "mai", "a-password")
    expect tab.is_visible("Sign out")
  })
}

// ## Messages

fn leave_for_62_minutes(client: TestClient, tab: BrowserTab, connection: Connection) {
  if connection is :offline { tab.set_network(:offline) }
  wait(40m)
  if connection is :in_use_elsewhere { _ = client.send(Server.account.me()) }
  wait(22m)
}

// The page quotes what was typed, since its form has gone.
fn lose_a_typed_note(team: Team) -> BrowserTab {
  tab = open_case(team)
  tab.type("New note", "She hid the deed")
  team.mai.send(Server.advising.pass_on(1, id_of(team.coordinator, "son")))
  expect becomes_true(15s, () => tab.screen().contains("You had typed: “She hid the deed”"))
  tab
}

test "a hidden screen doesn't quote a note, and has it again for its author"
    with scenarios, test_tabs {
  set_time_limit(2m)
  connection = each(Connection.all)
  play(() => {
    team = new_team()
    tab = lose_a_typed_note(team)
    leave_for_62_minutes(team.mai, tab, connection)
    expect not tab.screen().contains("deed")

    tab.set_network(:ok)
    wait(1m)
    expect not tab.screen().contains("deed")
    if connection is :in_use_elsewhere {
      tab.click("Continue")
    } else {
      sign_in_by_form(tab, "mai", "a-password")
    }

    expect tab.screen().contains("She hid the deed")
  })
}

type Message =
  | lost_note
  | refused_note
  | note_in_doubt
  | open_dialog
  | refused_verdict
  | toast
  | clashing_correction

// Returns a tab that shows it, and whose tab that is.
fn bring_up(team: Team, message: Message) -> (BrowserTab, TestClient) {
  tab = match message {
    :lost_note => lose_a_typed_note(team)
    :refused_note | :note_in_doubt => {
      writing = open_case(team)
      writing.type("New note", "She hid the deed")
      writing.set_network(if message is :refused_note { :late_request(1s) } else { :offline })
      writing.click("Add note")
      team.mai.send(Server.advising.hand_back(1))
      wait(1m)
      writing.set_network(:ok)
      writing
    }
    :open_dialog => {
      adding = open_case(team)
      adding.click("Add an opposing party")
      adding.type("Opposing party's full name", "Lê Văn Nam")
      adding
    }
    :refused_verdict | :toast => {
      team.take_case(team.mai, team.record(lan, hung))
      if message is :toast {
        team.take_case(team.mai, team.record(Party { name: "Sáu Lò Gạch" }, tam))
        team.coordinator.send(Server.matches.add(2, 0, 1, 1))
      } else {
        _ = team.record_confirmed(hung, tam)
        team.coordinator.send(Server.matches.add(2, 0, 1, 0))
      }

      deciding = team.coordinator.open_tab("/matches")
      deciding.click("Same person")
      expect deciding.screen()
        .contains(if message is :toast { "Case 1 is back" } else { "in case 1" })
      return (deciding, team.coordinator)
    }
    :clashing_correction => {
      correcting = team.hoa.open_tab("/cases/{team.record(lan, hung)}/correct")
      correcting.type("Question", "Who pays Lan?")
      correct(team.coordinator, 1, details => { details.question = "Who pays Hùng?" })
      correcting.click("Save")
      expect correcting.screen().contains("Who pays Hùng?")
      return (correcting, team.hoa)
    }
  }

  (tab, team.mai)
}

const cover: [Str] = [
  "(dialog: Hidden screen)",
  "This screen is hidden, because nobody has used it for an hour.",
  "[Continue]",
]

const sign_in_again: [Str] = [
  "(dialog: Sign in again)",
  `Email <Email: "">`,
  `Password <Password: "">`,
  "[Sign in] [Forgot your password?]",
  "Your session has ended.",
  "[Continue as a visitor]",
]

test "whatever was up, a hidden or signed-out screen shows only its own words"
    with scenarios, test_tabs {
  set_time_limit(5m)
  (message, connection) = (each(Message.all), each(Connection.all))
  play(() => {
    (tab, client) = bring_up(new_team(), message)
    sleep_for(1h, client, tab, connection)
    wait(1m)
    (title, lines) = if connection is :online {
      ("Sign in again", sign_in_again)
    } else {
      ("Hidden screen", cover)
    }

    expect tab.screen() == "at {tab.address()}\n{lines.join("\n")}"
    expect tab.title() == title
  })
}

test "nor does it show a message that comes up once it's hidden" with scenarios, test_tabs {
  is_saving = each(true, false)
  play(() => {
    team = new_team()
    tab = open_case(team)
    tab.type("New note", "She hid the deed")
    if is_saving {
      tab.set_network(:offline)
      tab.click("Add note")
    }

    sleep_for(1h, team.mai, tab, :in_use_elsewhere)
    wait(5s)
    team.mai.send(Server.advising.hand_back(1))
    tab.set_network(:ok)
    wait(1m)
    expect tab.screen() == "at /cases/1\n{cover.join("\n")}"
  })
}

test "a hidden or signed-out screen still says why it hasn't come back" with scenarios, test_tabs {
  play(() => {
    team = new_team()
    tab = lose_a_typed_note(team)
    sleep_for(1h, team.mai, tab, :offline)
    wait(5s)
    tab.click("Continue")
    wait(1m)
    expect tab.texts(role(:alert)) == ["The server can't be reached. Please try again."]
    expect not tab.screen().contains("deed")

    tab.set_network(:ok)
    wait(1m)
    sign_in_by_form(tab, "mai", "a-wrong-one")
    expect tab.is_visible("Those details don't match an account.")
    expect not tab.screen().contains("deed")
  })
}

// Scenes run the real main on a simulated network, disk and clock.
import test_tabs { BrowserTab, css, open_tab }
import server/scenarios
import ./account { mailed_code, sign_in_by_form }
import ./people { colleague }  // so that stet eval has it

// Starts the server and runs a scene.
pub fn play(scene: fn()) {
  settings: [Str] = [
    "ADMIN_EMAIL=admin@example.com",
    "ADMIN_PASSWORD=a-password",
    "SMTP={scenarios.mail_relay_address("smtp")}",
    "MAIL_FROM=app@example.com",
    "SITE_URL=https://app.example",
  ]

  scenarios.run(main, settings: settings, scene)
}

// Each party is a name and a birth year.
fn record_by_form(tab: BrowserTab, caller: (Str, Str), opponent: (Str, Str)) {
  tab.click("New call")
  for (side, (name, year)) in [(".caller", caller), (".opponent", opponent)] {
    tab.type(css("{side} input[required]"), name)
    tab.type(css("{side} .year input"), year)
    tab.type(css("{side} [role=combobox]"), "Ba Vì")
  }

  tab.type("Question", "Whose land is it?")
  tab.click("Record the call")
}

fn accept_invitation(tab: BrowserTab, login: Str, since: scenarios.Checkpoint) {
  tab.visit("/reset#{mailed_code(login, since)}")
  tab.type("Password", "a-password")
  tab.click("Set password")
  tab.click("Sign in with it")
  sign_in_by_form(tab, login, "a-password")
}

test "the example in README.md goes as it says" with scenarios, test_tabs {
  play(() => {
    (tab, since) = (open_tab("/"), scenarios.checkpoint())
    sign_in_by_form(tab, "admin", "a-password")
    tab.click("Team")
    for (name, login) in [("Mai", "mai"), ("Tú", "tu")] {
      tab.click("Invite someone")
      tab.type("Their name", name)
      tab.type("Their email", "{login}@example.com")
      tab.type("Their role", "adviser")
      tab.click("Invite")
    }

    lan = ("Nguyễn Thị Lan", "1975")
    hung = ("Trần Văn Hùng", "1970")
    record_by_form(tab, lan, hung)
    record_by_form(tab, hung, lan)
    expect tab.has_text(css("h1"), "Match to review")
    tab.click(css("nav a[href='/matches']"))
    for _ in 0..2 {
      tab.click(css(".match-group:first-of-type button", text: "Same person"))
    }

    tab.visit("/cases/2")
    expect tab.has_text(css("h1"), "Needs an adviser")

    accept_invitation(tab, "mai", since)
    expect tab.texts(css(".available button")) == ["Take case 1", "Take case 2"]
    tab.click("Take case 1")
    tab.click("Desk")
    expect tab.is_visible("Nothing is waiting for you right now.")

    accept_invitation(tab, "tu", since)
    expect tab.texts(css(".available button")) == ["Take case 2"]
  })
}

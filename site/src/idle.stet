// Whether anyone is using this screen. The server ends a sign-in, but it sees only requests, and a
// screen that can't reach it would never hear.
import messages { translate }
import ../../share/sign_in_limits { max_time_unused }
import ../../src/account

pub var is_hidden = false
var last_used = Clock.now()

pub fn note_use() { @last_used = Clock.now() }

// A long note may be typed without any request.
pub action keep_signed_in() {
  skip if running

  _ = await Server.account.me() catch _ { return }  // The page already reports a lost connection.
  await sleep(30s)
}

// This goes by the clock, since a long sleep would stop while the computer does.
pub fn hide_when_unused() {
  show()
  loop {
    await sleep(20s)
    if Clock.now() - @last_used >= max_time_unused { @is_hidden = true }
  }
}

fn show() {
  note_use()
  @is_hidden = false
}

// The sign-in may have been kept going in another tab, which only the server knows.
pub view Cover() {
  <dialog aria-label={translate("Hidden screen")} class="sign-in-again" on.cancel={}>
    <div class="card stack">
      <p>{translate("This screen is hidden, because nobody has used it for an hour.")}</p>
      <button
        class="primary"
        on.click={
          _ = await Server.account.me()
          show()
        }
      >
        {translate("Continue")}
      </button>
    </div>
  </dialog>
}

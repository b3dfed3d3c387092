// Whether anyone is using this screen. The server ends a sign-in, but it sees only requests, and a
// screen that can't reach it would never hear.
import messages { translate }
import ../../share/sign_in_limits { max_time_unused }
import ../../src/account

pub var is_hidden = false
var last_used: Moment? = none  // It's none on a visitor's page, which has nothing to hide.

pub fn start_watching() {
  if @last_used is none { @last_used = Clock.now() }
}

// The first touch after a sleep may come before any timer has run.
pub fn note_use() {
  _ = hide_if_unused()
  if @last_used is not none { @last_used = Clock.now() }
}

// A long note may be typed without any request.
pub action keep_signed_in() {
  skip if running

  _ = await Server.account.me() catch _ { return }  // The page already reports a lost connection.
  await sleep(30s)
}

// This goes by the clock, since a long sleep would stop while the computer does.
task watch {
  run while @last_used is not none and not @is_hidden

  loop {
    await sleep(2s)
    _ = hide_if_unused()
  }
}

// Returns whether this call hid the screen.
pub fn hide_if_unused() -> Bool {
  is_due = not @is_hidden and @last_used is some(time) and Clock.now() - time >= max_time_unused
  if is_due { @is_hidden = true }
  is_due
}

// Only call this once the server has accepted the sign-in, at a press on this screen.
pub fn show() {
  @last_used = Clock.now()
  @is_hidden = false
}

// The sign-in may have been kept going in another tab, which only the server knows.
pub view Cover() {
  var problem: Text? = none  // Stet would put this among its notices, which are hidden.

  <dialog aria-label={translate("Hidden screen")} class="screen-cover" on.cancel={}>
    <div class="card stack">
      <p>{translate("This screen is hidden, because nobody has used it for an hour.")}</p>
      <button
        class="primary"
        on.click={
          @problem = none
          _ = await Server.account.me() catch e {
            @problem = e.message
            return
          }

          show()
        }
      >
        {translate("Continue")}
      </button>
      if @problem is some(text) { <p class="form-error" role="alert">{text}</p> }
    </div>
  </dialog>
}

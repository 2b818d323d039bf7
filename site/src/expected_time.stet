// Where a skipper or the crew says when a boat will be in.
import calls
import widgets/dialog
import ../../share/figures { ExpectedTime }
import ../../share/landing { Landing }
import ../../src/line
import ../../src/listed_boats { BoardBoat }
import ./layout { Field }

// Every form that takes a time uses this, so that none is without the warning.
pub view ExpectedField(is_required: Bool = false, given: Str = "") {
  <div class="stack expected-field">
    <Field
      label={if is_required { "Expected in at" } else { "Expected in at (optional)" }}
      name="expected"
      type="time"
      value={given}
      required={is_required}
    />
    <small class="muted">
      "Harbor time. A boat that comes in early waits for the turn on the crane, even if that's another boat's second turn."
    </small>
  </div>
}

pub fn expected_action(boat: BoardBoat) -> Str {
  if boat.expected is none { "Give an expected time" } else { "Change the expected time" }
}

pub view ExpectedTimeDialog(boat: BoardBoat, landing: Landing, on.close) {
  live decision = calls.deciding_on(ExpectedTime(boat.date, boat.id, landing))

  fn remove() {
    await Server.line.set_expected_time(@decision.seen, none)
    on.close()
  }

  <dialog.Dialog aria-label="{boat.name}'s expected time" on.close={on.close()}>
    <form
      on.submit={
        await Server.line.set_expected_time(@decision.seen, form)
        on.close()
      }
    >
      <h2>"{boat.name}'s expected time"</h2>
      <p class="muted">
        if boat.expected is some(given) { "Given so far: {given.text}. " }
        "The boat keeps its place, whatever the time."
      </p>
      <ExpectedField is_required={true} given={boat.expected?.hour_and_minute else ""}/>
      <footer>
        if boat.expected is not none {
          <button type="button" class="link danger remove-time" on.click={await remove()}>
            "Remove the time"
          </button>
        }
        <button type="button" on.click={on.close()}>"Cancel"</button>
        <button class="primary">"Save the time"</button>
      </footer>
    </form>
  </dialog.Dialog>
}

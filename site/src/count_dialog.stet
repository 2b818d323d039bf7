// The dialog that enters or corrects a count, which says what will happen before it's saved. Its
// field is tied to a number, so that the dialog reads what's typed just as the form does.
import calls
import widgets/dialog
import ../../share/figures { Figures }
import ../../share/landing { Count, Landing, Shares, is_finished }
import ../../src/line
import ../../src/listed_boats { BoardBoat }
import ./layout { Field }
import ./wording { boxes }

pub view CountDialog(boat: BoardBoat, landing: Landing, on.close) {
  live decision = calls.deciding_on(Figures(boat.date, boat.id, landing))
  var typed: Count? = none
  live ashore = boxes_ashore(landing)
  live limits = landing.count_limits()

  <dialog.Dialog aria-label="{boat.name}'s real count" on.close={on.close()}>
    <form
      on.submit={
        await Server.line.enter_count(@decision.seen, form)
        on.close()
      }
    >
      <h2>"{boat.name}'s real count"</h2>
      <p class="muted">
        "Declared: {boxes(landing.declared)}."
        if landing.count is some(count) { " Counted so far: {count}." }
      </p>
      if landing.has_begun() {
        <p class="ashore">
          "Include the boxes that are ashore."
          if @ashore > 0 {
            " {boat.name} has landed {boxes(@ashore)} in finished turns."
          }
        </p>
      }
      <Field
        label="Boxes in all"
        name="count"
        value={edit @typed}
        inputmode="numeric"
        autocomplete="off"
        required
        autofocus
      />
      <div role="status">
        if @typed is some(count) {
          if count < @ashore {
            <p class="alert danger">"That's fewer than are already ashore."</p>
          }
          if not (@limits.least <= count <= @limits.most) {
            <p class="alert warning outcome">
              "That would {if count < @limits.least { "empty" } else { "enlarge" }} the turn that's on the crane, so it can't be saved until that turn is finished or undone."
            </p>
          } else {
            <p class="alert outcome" class.warning={count != landing.boxes_in(:first)}>
              {count_outcome(count, landing)}
            </p>
            if clearing_advice(count, boat, landing) is some(advice) {
              <p class="alert advice">{advice}</p>
            }
          }
        }
      </div>
      <footer>
        <button type="button" on.click={on.close()}>"Cancel"</button>
        <button class="primary">"Save the count"</button>
      </footer>
    </form>
  </dialog.Dialog>
}

fn boxes_ashore(landing: Landing) -> Int {
  [landing.first, landing.second].filter(is_finished).sum(turn => Int(turn?.boxes else 0))
}

fn count_outcome(count: Count, landing: Landing) -> Text {
  Shares { covered, extra } = landing.shares_of(count)
  if landing.first is none and extra > 0 and not is_finished(landing.second) {
    return "The first turn was given up, so these all go in a second turn, {second_place(extra, landing)}."
  }

  sentences = [first_outcome(covered, extra, landing), second_outcome(extra, landing)]
  sentences.filter(it => not it.is_empty()).join(" ")
}

fn first_outcome(covered: Int, extra: Int, landing: Landing) -> Text {
  held = landing.boxes_in(:first)
  match landing.first?.stage {
    none if is_finished(landing.second) => "The first turn was given up."
    none | some(:waiting) if covered == 0 => "With nothing aboard, the boat gives up its turn."
    _ if covered == 0 => "The finished first turn is left with no boxes, and keeps its times."
    _ if covered > held => "The finished first turn grows back to {boxes(covered)}."
    _ if covered == held and extra == 0 => "It all fits in the first turn."
    _ if covered == held => "The first turn takes {boxes(held)}."
    some(:finished(_, _)) => "The finished first turn shrinks to {boxes(covered)}."
    some(:unloading(_)) =>
      "The first turn shrinks to {boxes(covered)}, and can't grow back until it's finished."
    else => "The first turn shrinks to {boxes(covered)}. Check the number, since it only grows back if the crew clears the count."
  }
}

fn second_outcome(extra: Int, landing: Landing) -> Text {
  match landing.second?.stage {
    some(:finished(_, _)) if extra == 0 =>
      "The finished second turn is left with no boxes, and keeps its times."
    some(:finished(_, _)) => "The finished second turn takes the other {extra}."
    _ if extra > 0 => "A second turn, {second_place(extra, landing)}, takes the other {extra}."
    some(_) => "The second turn is removed."
    none => ""
  }
}

fn second_place(extra: Int, landing: Landing) -> Str {
  if extra > landing.boxes_in(:second) { "at the end" } else { "which keeps its place" }
}

// It's none unless clearing the saved count is allowed, and would get more of this one into the
// first turn.
fn clearing_advice(count: Int, boat: BoardBoat, landing: Landing) -> Text? {
  saved = try landing.count
  if landing.has_begun() or min(count, landing.declared) <= landing.boxes_in(:first) { return none }
  step = if boat.offered.has(:clear_count) {
    "clear it first, with “Not at the quay”"
  } else {
    "ask the crew to clear it first"
  }

  place = if landing.held_ticket() is not none { "in its old place" } else { "at the back" }
  "If the count of {saved} was a mistake, {step}. The boat then has a first turn of {boxes(landing.declared)} again, {place}."
}

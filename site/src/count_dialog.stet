// The dialog that enters or corrects a count, which says what will happen before it's saved. Its
// field is tied to a number, so that the dialog reads what's typed just as the form does.
import calls
import widgets/dialog
import ../../share/landing { Count, Stage }
import ../../src/line { Figures }
import ../../src/listed_boats { BoardBoat }
import ./layout { Field }
import ./wording { boxes }

pub view CountDialog(boat: BoardBoat, figures: Figures, on.close) {
  live decision = calls.deciding_on(figures)
  var typed: Count? = none
  live ashore = boxes_ashore(boat)

  <dialog.Dialog aria-label="{boat.name}'s real count" on.close={on.close()}>
    <form
      on.submit={
        await Server.line.enter_count(@decision.seen, form)
        on.close()
      }
    >
      <h2>"{boat.name}'s real count"</h2>
      <p class="muted">
        "Declared: {boxes(figures.declared)}."
        if figures.count is some(count) { " Counted so far: {count}." }
      </p>
      if has_begun(boat) {
        <p class="ashore">
          "Include the boxes that are ashore."
          if @ashore > 0 {
            " {boat.name} has landed {boxes(@ashore)} in finished turns."
          }
        </p>
      }
      <Field
        label="Boxes in all"
        name="count"
        value={edit @typed}
        inputmode="numeric"
        autocomplete="off"
        required
        autofocus
      />
      <div role="status">
        if @typed is some(count) {
          if count < @ashore {
            <p class="alert danger">"That's fewer than are already ashore."</p>
          }
          if boat.count_limits is some(limits) and not (limits.least <= count <= limits.most) {
            <p class="alert warning outcome">
              "That would {if count < limits.least { "empty" } else { "enlarge" }} the turn that's on the crane, so it can't be saved until that turn is finished or undone."
            </p>
          } else {
            <p class="alert outcome" class.warning={count != boat.first_turn_boxes}>
              {count_outcome(count, boat)}
            </p>
            if clearing_advice(count, boat, figures) is some(advice) {
              <p class="alert advice">{advice}</p>
            }
          }
        }
      </div>
      <footer>
        <button type="button" on.click={on.close()}>"Cancel"</button>
        <button class="primary">"Save the count"</button>
      </footer>
    </form>
  </dialog.Dialog>
}

fn count_outcome(count: Int, boat: BoardBoat) -> Text {
  covered = min(count, boat.first_turn_limit)
  extra = count - covered
  if boat.first_turn_stage is none and extra > 0 and not is_finished(boat.second_turn_stage) {
    return "The first turn was given up, so these all go in a second turn, {second_place(extra, boat)}."
  }

  sentences = [first_outcome(covered, extra, boat), second_outcome(extra, boat)]
  sentences.filter(it => not it.is_empty()).join(" ")
}

fn first_outcome(covered: Int, extra: Int, boat: BoardBoat) -> Text {
  held = boat.first_turn_boxes
  match boat.first_turn_stage {
    none if is_finished(boat.second_turn_stage) => "The first turn was given up."
    none | some(:waiting) if covered == 0 => "With nothing aboard, the boat gives up its turn."
    _ if covered == 0 => "The finished first turn is left with no boxes, and keeps its times."
    _ if covered > held => "The finished first turn grows back to {boxes(covered)}."
    _ if covered == held and extra == 0 => "It all fits in the first turn."
    _ if covered == held => "The first turn takes {boxes(held)}."
    some(:finished(_, _)) => "The finished first turn shrinks to {boxes(covered)}."
    some(:unloading(_)) =>
      "The first turn shrinks to {boxes(covered)}, and can't grow back until it's finished."
    else => "The first turn shrinks to {boxes(covered)}. Check the number, since it only grows back if the crew clears the count."
  }
}

fn second_outcome(extra: Int, boat: BoardBoat) -> Text {
  match boat.second_turn_stage {
    some(:finished(_, _)) if extra == 0 =>
      "The finished second turn is left with no boxes, and keeps its times."
    some(:finished(_, _)) => "The finished second turn takes the other {extra}."
    _ if extra > 0 => "A second turn, {second_place(extra, boat)}, takes the other {extra}."
    some(_) => "The second turn is removed."
    none => ""
  }
}

fn second_place(extra: Int, boat: BoardBoat) -> Str {
  if extra > boat.second_turn_boxes { "at the end" } else { "which keeps its place" }
}

// It's none unless clearing the saved count is allowed, and would get more of this one into the
// first turn.
fn clearing_advice(count: Int, boat: BoardBoat, figures: Figures) -> Text? {
  saved = try figures.count
  if has_begun(boat) or min(count, figures.declared) <= boat.first_turn_boxes { return none }
  step = if boat.offered.has(:clear_count) {
    "clear it first, with “Not at the quay”"
  } else {
    "ask the crew to clear it first"
  }

  place = if boat.is_place_kept { "in its old place" } else { "at the back" }
  "If the count of {saved} was a mistake, {step}. The boat then has a first turn of {boxes(figures.declared)} again, {place}."
}

fn has_begun(boat: BoardBoat) -> Bool {
  [boat.first_turn_stage, boat.second_turn_stage].any(it => (it else :waiting) is not :waiting)
}

fn boxes_ashore(boat: BoardBoat) -> Int {
  first = if is_finished(boat.first_turn_stage) { boat.first_turn_boxes } else { 0 }
  second = if is_finished(boat.second_turn_stage) { boat.second_turn_boxes } else { 0 }
  first + second
}

fn is_finished(stage: Stage?) -> Bool { stage is some(:finished(_, _)) }

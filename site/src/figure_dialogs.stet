// The dialogs that change a boat's numbers. Each says what will happen before it's saved. Its
// field is tied to a number, so that the dialog reads what's typed just as the form does.
import calls
import widgets/dialog
import ../../src/landing { Boxes, Count }
import ../../src/line { Figures }
import ../../src/listed_boats { BoardBoat }
import ./layout { Field }
import ./wording { boxes }

pub view CountDialog(boat: BoardBoat, figures: Figures, on.close) {
  live decision = calls.deciding_on(figures)
  var typed: Count? = none

  <dialog.Dialog aria-label="{boat.name}'s real count" on.close={on.close()}>
    <form
      on.submit={
        await Server.line.enter_count(@decision.seen, form)
        on.close()
      }
    >
      <h2>"{boat.name}'s real count"</h2>
      <p class="muted">
        "Declared: {boxes(figures.declared)}."
        if figures.count is some(count) { " Counted so far: {count}." }
      </p>
      <Field
        label="Boxes aboard"
        name="count"
        value={edit @typed}
        inputmode="numeric"
        autocomplete="off"
        required
        autofocus
      />
      <div role="status">
        if @typed is some(count) {
          if boat.count_limits is some(limits) and not (limits.least <= count <= limits.most) {
            <p class="alert warning outcome">
              "Unloading has begun, so the count has to be from {limits.least.with_commas()} to {limits.most.with_commas()}, unless a turn is undone."
            </p>
          } else {
            <p class="alert outcome" class.warning={count != boat.first_turn_boxes}>
              {count_outcome(count, boat)}
            </p>
          }
        }
      </div>
      <footer>
        <button type="button" on.click={on.close()}>"Cancel"</button>
        <button class="primary">"Save the count"</button>
      </footer>
    </form>
  </dialog.Dialog>
}

fn count_outcome(count: Int, boat: BoardBoat) -> Text {
  held = boat.first_turn_boxes
  second = if count - held > boat.second_turn_boxes {
    "at the end"
  } else {
    "which keeps its place"
  }

  if count == 0 {
    "With nothing aboard, the boat gives up its turn."
  } else if held == 0 {
    "The first turn was given up, so these all go in a second turn, {second}."
  } else if count < held {
    "The first turn shrinks to {boxes(count)}. Check the number, since it can't grow back."
  } else if count == held {
    "It all fits in the first turn."
  } else {
    "The first turn takes {boxes(held)}. A second turn, {second}, takes the other {count - held}."
  }
}

pub view DeclareDialog(boat: BoardBoat, figures: Figures, on.close) {
  live decision = calls.deciding_on(figures)
  var typed: Boxes? = none
  live declared = @typed else figures.declared

  <dialog.Dialog aria-label="{boat.name}'s declaration" on.close={on.close()}>
    <form
      on.submit={
        await Server.line.declare(@decision.seen, form)
        on.close()
      }
    >
      <h2>"{boat.name}'s declaration"</h2>
      <p class="muted">"Declared so far: {boxes(figures.declared)}."</p>
      <Field
        label="Boxes you now expect"
        name="boxes"
        value={edit @typed}
        inputmode="numeric"
        autocomplete="off"
        required
        autofocus
      />
      <div role="status">
        if @declared > figures.declared {
          <p class="alert warning outcome">
            "You'd give up your place, and start at about {boat.start_at_back.text}. To keep it, leave the declaration as it is, and the extra boxes will get a second turn."
          </p>
        } else if @declared < figures.declared {
          <p class="alert outcome">
            "You keep your place. Raising it again later would cost you that."
          </p>
        }
      </div>
      <footer>
        <button type="button" on.click={on.close()}>"Cancel"</button>
        if @declared > figures.declared {
          <button class="danger">"Raise it and go to the back"</button>
        } else {
          <button class="primary">"Save the declaration"</button>
        }
      </footer>
    </form>
  </dialog.Dialog>
}

pub fn confirm_leaving(boat_name: Str) -> Bool {
  await dialog.confirm(
    "Take {boat_name} off the line?",
    detail: "The boats behind come forward. It can reserve again, at the back.",
    accept: "Take it off",
    is_destructive: true,
  )
}

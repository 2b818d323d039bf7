// The dialog that changes a declaration, which says what will happen before it's saved. Its field
// is tied to a number, so that the dialog reads what's typed just as the form does.
import calls
import widgets/dialog
import ../../share/figures { Figures }
import ../../share/landing { Boxes, Landing }
import ../../src/line
import ../../src/listed_boats { BoardBoat }
import ./layout { Field }
import ./wording { boxes, line_start_note }

pub view DeclareDialog(boat: BoardBoat, landing: Landing, on.close) {
  live decision = calls.deciding_on(Figures(boat.date, boat.id, landing))
  var typed: Boxes? = none
  live declared = @typed else landing.declared
  live gives_up_place = @declared > landing.declared and boat.offered.has(:raise)

  <dialog.Dialog aria-label="{boat.name}'s declaration" on.close={on.close()}>
    <form
      on.submit={
        await Server.line.declare(@decision.seen, form)
        on.close()
      }
    >
      <h2>"{boat.name}'s declaration"</h2>
      <p class="muted">"Declared so far: {boxes(landing.declared)}."</p>
      <Field
        label="Boxes you now expect"
        name="boxes"
        value={edit @typed}
        inputmode="numeric"
        autocomplete="off"
        required
        autofocus
      />
      <div role="status">
        if @gives_up_place {
          note = line_start_note(:first, boat.start_at_back, boat.line_start_at_back)
            .map(it => " ({it})")
          <p class="alert warning outcome">
            "You'd give up your place, and start at about {boat.start_at_back.text}{note else ""}. To keep it, leave the declaration as it is, and the extra boxes will get a second turn."
          </p>
        } else if @declared > landing.declared {
          <p class="alert warning outcome">
            "This boat is suspended, so a raise can't be saved. Any extra boxes will get a second turn."
          </p>
        } else if @declared < landing.declared {
          <p class="alert outcome">
            if boat.offered.has(:raise) {
              "You keep your place. Raising it again later would cost you that."
            } else {
              "You keep your place. It can't be raised again while the boat is suspended."
            }
          </p>
        }
      </div>
      <footer>
        <button type="button" on.click={on.close()}>"Cancel"</button>
        if @gives_up_place {
          <button class="danger">"Raise it and go to the back"</button>
        } else {
          <button class="primary">"Save the declaration"</button>
        }
      </footer>
    </form>
  </dialog.Dialog>
}

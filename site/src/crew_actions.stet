// What the crew does for a boat whose skipper calls in, or doesn't turn up.
import calls
import icons { Icon }
import widgets/dialog
import widgets/menus
import ../../src/board { Board }
import ../../src/line { Figures }
import ../../src/listed_boats { BoardBoat }
import ./auction_warning { AuctionWarning }
import ./boat_parts { phone_link }
import ./count_dialog { CountDialog }
import ./expected_time { ExpectedField, ExpectedTimeDialog, expected_action }
import ./layout { Field }
import ./leaving { confirm_leaving }
import ./wording { boxes }

pub view BoatMenu(boat: BoardBoat, figures: Figures, title: Str) {
  live decision = calls.deciding_on(figures)
  var is_counting = false
  var is_giving_time = false

  fn clear_count() {
    if await dialog.confirm(
      "Clear {boat.name}'s count?",
      detail: clearing_outcome(boat, figures),
      accept: "Clear the count",
    ) {
      await Server.line.clear_count(@decision.seen)
    }
  }

  fn take_off() {
    if await confirm_leaving(boat.name) { await Server.line.leave(@decision.seen) }
  }

  <menus.Menu class="ghost icon" aria-label="Actions for {title}">
    view label() { <Icon name={icons.ellipsis}/> }
    if boat.offered.has(:enter_count) {
      <menus.MenuItem on.click={@is_counting = true}>
        if figures.count is none { "Enter the count" } else { "Correct the count" }
      </menus.MenuItem>
    }
    if boat.offered.has(:set_expected_time) {
      <menus.MenuItem on.click={@is_giving_time = true}>{expected_action(boat)}</menus.MenuItem>
    }
    if not boat.phone.is_blank() {
      <menus.MenuLink href={phone_link(boat.phone)}>"Call {boat.phone}"</menus.MenuLink>
    }
    if boat.offered.has(:clear_count) {
      <menus.MenuItem on.click={await clear_count()}>"Not at the quay"</menus.MenuItem>
    }
    if boat.offered.has(:leave) {
      <menus.MenuItem on.click={await take_off()}>"Take off the line"</menus.MenuItem>
    }
  </menus.Menu>
  if @is_counting {
    <CountDialog boat={boat} figures={figures} on.close={@is_counting = false}/>
  }
  if @is_giving_time {
    <ExpectedTimeDialog boat={boat} on.close={@is_giving_time = false}/>
  }
}

fn clearing_outcome(boat: BoardBoat, figures: Figures) -> Text {
  var text = if not boat.is_place_kept {
    "It gets a first turn of {boxes(figures.declared)} at the back, since its old place isn't on record."
  } else if boat.first_turn_boxes < figures.declared {
    "It gets back its first turn of {boxes(figures.declared)}, in its old place. The boats behind lose the time that this count gave them."
  } else {
    "It keeps its place."
  }

  if boat.second_turn_boxes > 0 { text.add(" Its second turn is removed.") }
  "{text} It's passed over until it has a new count."
}

// A boat that came in empty has no row in the line, and its count may still need correcting.
pub view EmptyBoats(boats: List<BoardBoat>) {
  for boat in boats {
    figures = boat.figures else continue
    if (boat.first_turn_stage else boat.second_turn_stage) is not none { continue }
    <div class="row muted came-in-empty">
      "{boat.name} came in empty."
      <BoatMenu boat={boat} figures={figures} title={boat.name}/>
    </div>
  }
}

pub view AddBoatButton(board: Board) {
  live absent =
    board.boats.filter(boat => boat.offered.has(:reserve)).sorted_by(boat => copy boat.name)
  var is_open = false

  if not @absent.is_empty() {
    <button on.click={@is_open = true}><Icon name={icons.plus}/>"Add a boat"</button>
  }
  if @is_open {
    <dialog.Dialog aria-label="Add a boat to the line" on.close={@is_open = false}>
      <form
        on.submit={
          // allow(unchecked-edit): it only adds, and the warning's field holds no saved value
          await Server.line.reserve(board.date, form)
          @is_open = false
        }
      >
        <h2>"Add a boat to the line"</h2>
        <AuctionWarning board={board}/>
        <label>
          "Which boat"
          <select name="boat_id" required>
            <option value="">"Choose…"</option>
            for boat in @absent {
              <option value={boat.id}>"{boat.name} ({boat.mark})"</option>
            }
          </select>
        </label>
        <Field label="Boxes declared" name="boxes" inputmode="numeric" autocomplete="off" required/>
        <ExpectedField/>
        <footer>
          <button type="button" on.click={@is_open = false}>"Cancel"</button>
          <button class="primary">"Add it at the back"</button>
        </footer>
      </form>
    </dialog.Dialog>
  }
}

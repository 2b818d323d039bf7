// What the crew does for a boat whose skipper calls in, or doesn't turn up.
import calls
import icons { Icon }
import widgets/dialog
import widgets/menus
import ../../share/figures { Figures }
import ../../share/landing { Landing }
import ../../src/board { Board }
import ../../src/line
import ../../src/listed_boats { BoardBoat }
import ./auction_warning { AuctionWarning }
import ./boat_parts { phone_link }
import ./count_dialog { CountDialog }
import ./expected_time { ExpectedField, ExpectedTimeDialog, expected_action }
import ./layout { Field }
import ./leaving { confirm_leaving }
import ./wording { boxes }

pub view BoatMenu(boat: BoardBoat, landing: Landing, title: Str) {
  live decision = calls.deciding_on(Figures(boat.date, boat.id, landing))
  var is_counting = false
  var is_giving_time = false

  fn clear_count() {
    if await dialog.confirm(
      "Clear {boat.name}'s count?",
      detail: clearing_outcome(landing),
      accept: "Clear the count",
    ) {
      await Server.line.clear_count(@decision.seen)
    }
  }

  fn take_off() {
    if await confirm_leaving(boat.name) { await Server.line.leave(@decision.seen) }
  }

  <menus.Menu class="ghost icon" aria-label="Actions for {title}">
    view label() { <Icon name={icons.ellipsis}/> }
    if boat.offered.has(:enter_count) {
      <menus.MenuItem on.click={@is_counting = true}>
        if landing.count is none { "Enter the count" } else { "Correct the count" }
      </menus.MenuItem>
    }
    if boat.offered.has(:set_expected_time) {
      <menus.MenuItem on.click={@is_giving_time = true}>{expected_action(boat)}</menus.MenuItem>
    }
    if not boat.phone.is_blank() {
      <menus.MenuLink href={phone_link(boat.phone)}>"Call {boat.phone}"</menus.MenuLink>
    }
    if boat.offered.has(:clear_count) {
      <menus.MenuItem on.click={await clear_count()}>"Not at the quay"</menus.MenuItem>
    }
    if boat.offered.has(:leave) {
      <menus.MenuItem on.click={await take_off()}>"Take off the line"</menus.MenuItem>
    }
  </menus.Menu>
  if @is_counting {
    <CountDialog boat={boat} landing={landing} on.close={@is_counting = false}/>
  }
  if @is_giving_time {
    <ExpectedTimeDialog boat={boat} landing={landing} on.close={@is_giving_time = false}/>
  }
}

fn clearing_outcome(landing: Landing) -> Text {
  var text = if landing.held_ticket() is none {
    "It gets a first turn of {boxes(landing.declared)} at the back, since its old place isn't on record."
  } else if landing.boxes_in(:first) < landing.declared {
    "It gets back its first turn of {boxes(landing.declared)}, in its old place. The boats behind lose the time that this count gave them."
  } else {
    "It keeps its place."
  }

  if landing.boxes_in(:second) > 0 { text.add(" Its second turn is removed.") }
  "{text} It's passed over until it has a new count."
}

// A boat that came in empty has no row in the line, and its count may still need correcting.
pub view EmptyBoats(boats: List<BoardBoat>) {
  for boat in boats {
    landing = boat.landing else continue
    if (landing.first else landing.second) is not none { continue }
    <div class="row muted came-in-empty">
      "{boat.name} came in empty."
      <BoatMenu boat={boat} landing={landing} title={boat.name}/>
    </div>
  }
}

pub view AddBoatButton(board: Board) {
  live absent =
    board.boats.filter(boat => boat.offered.has(:reserve)).sorted_by(boat => copy boat.name)
  var is_open = false

  if not @absent.is_empty() {
    <button on.click={@is_open = true}><Icon name={icons.plus}/>"Add a boat"</button>
  }
  if @is_open {
    <dialog.Dialog aria-label="Add a boat to the line" on.close={@is_open = false}>
      <form
        on.submit={
          // allow(unchecked-edit): it only adds, and the warning's field holds no saved value
          await Server.line.reserve(board.date, form)
          @is_open = false
        }
      >
        <h2>"Add a boat to the line"</h2>
        <AuctionWarning board={board}/>
        <label>
          "Which boat"
          <select name="boat_id" required>
            <option value="">"Choose…"</option>
            for boat in @absent {
              <option value={boat.id}>"{boat.name} ({boat.mark})"</option>
            }
          </select>
        </label>
        <Field label="Boxes declared" name="boxes" inputmode="numeric" autocomplete="off" required/>
        <ExpectedField/>
        <footer>
          <button type="button" on.click={@is_open = false}>"Cancel"</button>
          <button class="primary">"Add it at the back"</button>
        </footer>
      </form>
    </dialog.Dialog>
  }
}

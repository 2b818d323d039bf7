// A skipper's own boats in a morning: when each unloads, and what they can do about it.
import calls
import ../../share/figures { Figures }
import ../../share/landing { Landing }
import ../../src/board { Board }
import ../../src/line
import ../../src/listed_boats { BoardBoat }
import ../../src/listed_turns { ListedTurn }
import ./auction_warning { AuctionWarning }
import ./count_dialog { CountDialog }
import ./declare_dialog { DeclareDialog }
import ./expected_time { ExpectedField, ExpectedTimeDialog, expected_action }
import ./layout { Field }
import ./leaving { confirm_leaving }
import ./wording { boxes, lateness, line_start_note }

// `soonest` is the id of the morning's waiting turn that's likely to start first.
pub view OwnBoatPanel(board: Board, boat: BoardBoat, turns: List<ListedTurn>, soonest: Text?) {
  <article class="card stack own-turns" aria-label={boat.name}>
    <h2>"{boat.name} " <small class="muted">{boat.mark}</small></h2>
    if boat.landing is some(landing) {
      for turn in turns {
        <OwnTurn turn={turn} is_soonest={turn.id == soonest}/>
      }
      if turns.is_empty() { <p>"You came in empty, so you have no turn."</p> }
      <Choices boat={boat} landing={landing}/>
    } else if boat.offered.has(:reserve) {
      <ReserveForm board={board} boat={boat}/>
    } else {
      <p>"This boat is already in the line, under another entry in the register. Ask the crew."</p>
    }
  </article>
}

view OwnTurn(turn: ListedTurn, is_soonest: Bool) {
  <div class="own-turn">
    <strong class="clock big-time">{turn.start.text}</strong>
    <div>
      <strong>
        "{if turn.round is :first { "First" } else { "Second" }} turn, {boxes(turn.boxes)}"
      </strong>
      <p class="muted">{progress(turn, is_soonest)}</p>
      if turn.stays_alongside {
        <p><strong>"Stay alongside for your second turn."</strong></p>
      }
      if line_start_note(turn.round, turn.start, turn.line_start) is some(note) {
        <p class="muted">"Your place gives you {note}."</p>
      }
      if turn.expected is some(expected) {
        if turn.is_overdue {
          <p class="danger">"Overdue: you were expected at {expected.text}."</p>
        } else {
          <p class="muted">"You're expected in at {expected.text}."</p>
        }
      }
      if turn.minutes_late > 0 {
        <span class="badge danger">{lateness(turn)}</span>
      }
    </div>
  </div>
}

fn progress(turn: ListedTurn, is_soonest: Bool) -> Text {
  match turn.status {
    :finished => "Finished at {turn.end.text}"
    :unloading => "On the crane until about {turn.end.text}"
    :next if is_soonest => "You're next. Done by about {turn.end.text}"
    :next => "Be ready sooner: you're next if the boats ahead stay at sea"
    else => "Number {turn.place else 0} in line. Done by about {turn.end.text}"
  }
}

view ReserveForm(board: Board, boat: BoardBoat) {
  // allow(unchecked-edit): it only adds, and the warning's field holds no saved value
  <form on.submit={await Server.line.reserve(board.date, boat.id, form)}>
    <AuctionWarning board={board}/>
    <p>
      "Reserve now, and you'd start at about "
      <strong class="clock">{boat.start_at_back.text}</strong> " if you're in by then."
      if line_start_note(:first, boat.start_at_back, boat.line_start_at_back) is some(note) {
        <span class="muted">" Your place would give you {note}."</span>
      }
    </p>
    <ExpectedField/>
    <div class="field-and-button">
      <Field label="Boxes you expect" name="boxes" inputmode="numeric" autocomplete="off" required/>
      <button class="primary">"Reserve a turn"</button>
    </div>
    <small class="muted">
      "Your turn covers only the boxes that you declare. Any extra goes to the end."
    </small>
  </form>
}

type OpenDialog = count | declaration | expected_time

view Choices(boat: BoardBoat, landing: Landing) {
  live decision = calls.deciding_on(Figures(boat.date, boat.id, landing))
  var open: OpenDialog? = none

  <div class="row">
    if boat.offered.has(:enter_count) {
      <button class.primary={landing.count is none} on.click={@open = :count}>
        if landing.count is none { "I'm in: enter the count" } else { "Correct the count" }
      </button>
    }
    if boat.offered.has(:set_expected_time) {
      <button on.click={@open = :expected_time}>{expected_action(boat)}</button>
    }
    if boat.offered.has(:declare) {
      <button on.click={@open = :declaration}>"Change the declaration"</button>
    }
    if boat.offered.has(:leave) {
      <button
        class="ghost"
        on.click={if await confirm_leaving(boat.name) { await Server.line.leave(@decision.seen) }}
      >
        "Leave the line"
      </button>
    }
  </div>
  if not boat.offered.has(:enter_count) {
    <small class="muted">
      if landing.count is none {
        "Enter the real count when you arrive, from a day before the crane opens."
      } else {
        "If the count of {boxes(landing.count else 0)} is wrong, tell the crew."
      }
    </small>
  }
  match @open {
    some(:count) => <CountDialog boat={boat} landing={landing} on.close={@open = none}/>
    some(:declaration) => <DeclareDialog boat={boat} landing={landing} on.close={@open = none}/>
    some(:expected_time) => <ExpectedTimeDialog
      boat={boat}
      landing={landing}
      on.close={@open = none}
    />
    none => {}
  }
}

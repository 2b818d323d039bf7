// Small pieces that show something about a turn.
import ../../src/listed_turns { ListedTurn }

pub view StatusBadge(turn: ListedTurn) {
  match turn.status {
    :at_sea if turn.is_overdue => <span class="status danger">"Overdue"</span>
    :at_sea => <span class="status">"At sea"</span>
    :at_quay => <span class="status primary">"At the quay"</span>
    :next => <span class="status primary"><strong>"Next up"</strong></span>
    :unloading => <span class="status warning"><strong>"On the crane"</strong></span>
    :finished => <span class="status success">"Finished"</span>
    :left_undone => <span class="status danger">"Not finished"</span>
  }
  if turn.expected is some(expected) {
    <small class="muted expected">
      "{if turn.is_overdue { "was " } else { "" }}expected {expected.text}"
    </small>
  }
}

pub view AuctionBadge(turn: ListedTurn) {
  if turn.status is :left_undone {
    <span class="verdict badge danger">"Missed"</span>
  } else if turn.boxes == 0 {
    <span class="verdict muted">"No boxes"</span>
  } else if turn.minutes_late == 0 {
    <span class="verdict muted">"In time"</span>
  } else {
    verb = if turn.status is :finished { "Missed" } else { "Misses" }
    <span class="verdict badge danger">"{verb} by {turn.minutes_late.with_commas()} min"</span>
  }
}

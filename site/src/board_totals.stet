// The figures that sum up a morning.
import ../../src/board { Board }

pub view BoardTotals(board: Board) {
  live boxes = board.turns.sum(turn => turn.boxes)
  live ashore = board.turns.filter(turn => turn.status is :finished).sum(turn => turn.boxes)
  live missing = board.turns.filter(turn => turn.minutes_late > 0 or turn.status is :left_undone)
  live last = board.turns.filter(turn => turn.place is not none).max_by(turn => turn.end.at)
    else board.turns.last_where(turn => turn.status is not :left_undone)

  <dl class="stats">
    <div><dt>"Crane opens"</dt><dd>{board.opens.text}</dd></div>
    <div><dt>"Auction starts"</dt><dd>{board.auction.text}</dd></div>
    <div><dt>"Boxes ashore"</dt><dd>"{@ashore.with_commas()} of {@boxes.with_commas()}"</dd></div>
    <div>
      <dt>
        if @last?.status == :finished { "Last turn ended" } else { "Last turn ends" }
      </dt>
      <dd>{@last?.end.text else "–"}</dd>
      if not @missing.is_empty() {
        verb = if board.is_over { "missed" } else if @missing.size == 1 { "misses" } else { "miss" }
        <dd class="danger">"{@missing.size.with_noun("turn", "turns")} {verb} the auction"</dd>
      } else if @last is not none {
        <dd class="success">"All in time"</dd>
      }
    </div>
  </dl>
}

// The morning drawn to scale, so that it's plain at a glance what runs past the auction.
import ../../src/board { Board }
import ../../src/listed_turns { ListedTurn }

pub view Timeline(board: Board) {
  <figure class="timeline">
    // The table below says the same in words.
    <div class="scale" aria-hidden="true">
      <div class="track">
        for turn in board.turns if turn.status is not :left_undone {
          <Block board={board} turn={turn}/>
        }
      </div>
      for tick in board.scale.ticks key tick.at {
        <span class="tick clock" style.left="{percent(board, tick.at)}%">{tick.text}</span>
      }
      // A boat that's expected hours late leaves no room for the label before the auction's line.
      <div
        class="after-auction"
        class.is-wide={percent(board, board.auction.at) < 50.0}
        style.left="{percent(board, board.auction.at)}%"
      >
        <span>"Auction {board.auction.text}"</span>
      </div>
      if board.scale.from <= board.now.at <= board.scale.to {
        <div class="now" style.left="{percent(board, board.now.at)}%"></div>
      }
    </div>
    <figcaption class="row muted">
      <span class="key">"First turn"</span>
      <span class="key is-second">"Second turn"</span>
      <span class="key is-at_sea">"Boat at sea"</span>
      <span class="key is-unloading">"On the crane"</span>
      <span class="key is-finished">"Finished"</span>
      if board.turns.any(turn => turn.is_own) { <span class="key is-own">"Yours"</span> }
    </figcaption>
  </figure>
}

view Block(board: Board, turn: ListedTurn) {
  <div
    class="block is-{turn.round.name} is-{turn.status.name}"
    class.is-own={turn.is_own}
    style.left="{percent(board, turn.start.at)}%"
    style.width="{percent_of(board, turn.end.at - turn.start.at)}%"
    data-tip="{turn.boat}, {turn.start.text} to {turn.end.text}"
  >
    <div class="block-name"><span>{turn.boat}</span></div>
  </div>
}

fn percent(board: Board, at: Moment) -> F64 { percent_of(board, at - board.scale.from) }

fn percent_of(board: Board, length: Duration) -> F64 {
  100.0 * length.float_seconds() / (board.scale.to - board.scale.from).float_seconds()
}

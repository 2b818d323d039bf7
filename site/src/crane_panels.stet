// The crew's controls: the turn that's on the crane, and the one that's next.
import calls
import icons { Icon }
import locale
import widgets/dialog
import ../../src/board { Board }
import ../../src/crane { UndoneFinish }
import ../../src/listed_turns { ListedTurn }
import ../../src/quay { ConsoleTurn, CraneConsole }
import ./turn_parts { AuctionBadge }
import ./wording { boxes }

pub view CranePanels(board: Board, console: CraneConsole) {
  live is_busy = console.latest?.listed.status == :unloading

  <div class="panels">
    <article class="card stack crane-panel on-crane" class.is-busy={@is_busy}>
      <h2>"On the crane"</h2>
      if console.latest is some(latest) {
        if @is_busy {
          <UnloadingTurn turn={latest} key={latest.listed.id}/>
        } else {
          <FinishedTurn turn={latest} key={latest.listed.id}/>
        }
      } else {
        <p class="idle">"Nothing has been unloaded yet."</p>
      }
    </article>
    <article class="card stack crane-panel next-up">
      <h2>"Next up"</h2>
      if console.next is some(next) {
        <NextTurn
          board={board}
          turn={next}
          is_busy={@is_busy}
          is_out_of_order={console.is_next_out_of_order}
          key={next.listed.id}
        />
      } else {
        <p class="idle">{why_nothing_is_next(board.turns)}</p>
      }
    </article>
  </div>
}

view UnloadingTurn(turn: ConsoleTurn) {
  live decision = calls.deciding_on(turn.seen)
  live listed = turn.listed

  <TurnSummary
    turn={@listed}
    detail="since {@listed.start.text}, done by about {@listed.end.text}"
  />
  <div class="row panel-buttons">
    <button class="primary large" on.click={await Server.quay.finish(@decision.seen)}>
      <Icon name={icons.check}/>"Finish {@listed.boat}"
    </button>
    <button class="ghost" on.click={await Server.quay.undo(@decision.seen)}>
      "Undo the start"
    </button>
  </div>
}

view FinishedTurn(turn: ConsoleTurn) {
  live listed = turn.listed
  var is_asking = false

  <p class="idle">"The crane is free. {@listed.boat} finished at {@listed.end.text}."</p>
  if @listed.boxes == 0 {
    <p class="muted">"That turn has no boxes, so undoing it removes it and its times."</p>
  }
  <div class="row panel-buttons">
    <button class="ghost end" on.click={@is_asking = true}>"Undo the finish"</button>
  </div>
  if @is_asking and turn.seen.if_undone is some(if_undone) {
    <UndoFinishDialog turn={turn} if_undone={if_undone} on.close={@is_asking = false}/>
  }
}

// The words of `dialog.confirm` are fixed once it's open, and these have to follow the morning.
view UndoFinishDialog(turn: ConsoleTurn, if_undone: UndoneFinish, on.close) {
  live decision = calls.deciding_on(turn.seen)
  live boat = turn.listed.boat

  <dialog.AlertDialog aria-label="Undo {@boat}'s finish?" on.close={on.close()}>
    <form
      on.submit={
        await Server.quay.undo(@decision.seen)
        on.close()
      }
    >
      <h2>"Undo {@boat}'s finish?"</h2>
      <p class="alert warning outcome" role="status">"{@boat}'s turn {undo_outcome(if_undone)}."</p>
      <footer>
        <button type="button" autofocus on.click={on.close()}>"Cancel"</button>
        <button class="danger">"Undo it"</button>
      </footer>
    </form>
  </dialog.AlertDialog>
}

table undo_outcome(if_undone: UndoneFinish) -> Str {
  :back_on_crane(_) => "would go back on the crane"
  :back_in_line     => "would go back in the line and lose its times"
  :removed          => "has no boxes, so it would be removed"
}

view NextTurn(board: Board, turn: ConsoleTurn, is_busy: Bool, is_out_of_order: Bool) {
  live decision = calls.deciding_on(turn.seen)
  live listed = turn.listed
  live is_open = board.now.at >= board.opens.at
  live ahead = board.turns.filter(it => it.place is some(place) and place < (@listed.place else 0))
  live at_sea = @ahead.filter(it => it.status is :at_sea)
  live too_long = @ahead.filter(it => it.round is :second)

  <TurnSummary turn={@listed} detail=""/>
  if not @at_sea.is_empty() {
    <p class="muted">"It goes ahead of {names(@at_sea)}, still at sea.{when_awaited(@at_sea)}"</p>
  }
  if is_out_of_order {
    <p class="muted">"{@listed.boat} is alongside, with only {boxes(@listed.boxes)} left."</p>
  } else if not @too_long.is_empty() {
    <p class="muted">"The gap is too short for the extra boxes of {names(@too_long)}."</p>
  }
  <div class="row panel-buttons">
    <button
      class="primary large"
      disabled={is_busy or not @is_open}
      on.click={await Server.quay.start(@decision.seen)}
    >
      <Icon name={icons.play}/>"Start {@listed.boat}"
    </button>
    if not @is_open {
      <span class="muted">"The crane opens at {board.opens.text}."</span>
    }
  </div>
}

view TurnSummary(turn: ListedTurn, detail: Str) {
  <div>
    <div class="row">
      <strong class="big-name">{turn.boat}</strong>
      <span class="end"><AuctionBadge turn={turn}/></span>
    </div>
    <p class="summary">
      {boxes(turn.boxes)}
      if turn.round is :second { ", second turn" }
      if not detail.is_empty() { <span class="muted">" {detail}"</span> }
    </p>
  </div>
}

fn why_nothing_is_next(turns: [ListedTurn]) -> Text {
  at_sea = turns.filter(turn => turn.status is :at_sea)
  if at_sea.is_empty() { return "No turn is waiting." }
  if not turns.any(turn => turn.status is :at_quay) { return "No boat is waiting at the quay." }
  "Second turns are waiting for {names(at_sea)}, still at sea.{when_awaited(at_sea)} If a boat isn't coming, take it off the line."
}

// Sentences to follow a list of these boats, soonest first. It's empty if none has given a time.
fn when_awaited(at_sea: [ListedTurn]) -> Text {
  if at_sea.all(turn => turn.expected is none) { return "" }
  var text = ""
  for turn in at_sea.sorted_by(it => it.expected?.at else Moment.epoch()) {
    expected = turn.expected else continue
    verb = if turn.is_overdue { "is overdue, and was awaited" } else { "is awaited" }
    text.add(" {turn.boat} {verb} at {expected.text}.")
  }

  untimed = at_sea.filter(turn => turn.expected is none)
  if not untimed.is_empty() { text.add(" There's no expected time for {names(untimed)}.") }
  text
}

fn names(turns: [ListedTurn]) -> Text { locale.list(turns.map(turn => copy turn.boat)) }

// One morning at the crane. Everyone sees the same line, with their own controls above it.
import icons { Icon }
import locale
import time
import ../../src/board { Board }
import ./board_totals { BoardTotals }
import ./crane_panels { CranePanels }
import ./crew_actions { AddBoatButton, EmptyBoats }
import ./first_steps { BoatWaiting, NoBoat, NothingPlanned }
import ./layout { Shell }
import ./line_table { LineTable }
import ./logbook_list { Logbook }
import ./own_turns { OwnBoatPanel }
import ./plan_forms { ChangePlanDialog }
import ./timeline { Timeline }
import ./wording { pace }

view HomeScreen() at "/" in Shell {
  live home = await Server.board.home()

  <main class="flow">
    match @home {
      :no_boat => <NoBoat/>
      :boat_waiting => <BoatWaiting/>
      :nothing_planned(may_plan) => <NothingPlanned may_plan={may_plan}/>
      :morning(board) => <MorningBoard board={board} key={board.date}/>
    }
  </main>
}

view MorningScreen(date: time.Date) at "/mornings/{date}" in Shell {
  live board = await Server.board.on_date(date)

  <main class="flow"><MorningBoard board={@board}/></main>
}

view MorningBoard(board: Board) {
  live deadline = next_deadline(board)

  // Waiting turns' times move with the clock, even while nobody saves anything.
  task follow_clock {
    run while not board.is_over

    loop {
      await sleep(20s)
      Server.refresh()
    }
  }

  // What a question or a warning says can't wait for the next of those.
  task follow_deadline {
    restart on @deadline

    if @deadline is some(at) {
      await sleep(at - board.now.at + 1ms)
      Server.refresh()
    }
  }

  <title>"{locale.date(board.date, :month_and_day)} at the Landing Crane"</title>
  <Heading board={board}/>
  if board.open_dates.any(date => date != board.date) { <OpenDates board={board}/> }
  if board.is_over {
    <p class="alert">"This morning is over, and is kept as a record."</p>
  } else if not board.schedule.notice.is_blank() {
    <p class="alert warning notice">
      <Icon name={icons.megaphone}/><span>{board.schedule.notice}</span>
    </p>
  }
  if not board.is_over and board.boats.any(boat => boat.is_own) {
    <div class="panels">
      for boat in board.boats if boat.is_own {
        <OwnBoatPanel
          board={board}
          boat={boat}
          turns={board.turns.filter(turn => turn.boat_id == boat.id)}
          soonest={
            board.turns.filter(turn => turn.place is not none).min_by(turn => turn.start.at)?.id
          }
        />
      }
    </div>
  }
  if board.console is some(console) { <CranePanels board={board} console={console}/> }
  <BoardTotals board={board}/>
  <section>
    <header>
      <h2>"The line"</h2>
      if board.console is not none { <AddBoatButton board={board}/> }
    </header>
    if not board.turns.is_empty() { <Timeline board={board}/> }
    <LineTable board={board}/>
    if board.console is not none { <EmptyBoats boats={board.boats}/> }
  </section>
  <Logbook date={board.date}/>
}

// When the auction starts, or if it's sooner, when a boat falls overdue, which can change what an
// undo does.
fn next_deadline(board: Board) -> Moment? {
  expected = board.turns.filter_map(turn => turn.expected?.at)
  (expected + [board.auction.at]).filter(at => at >= board.now.at).min()
}

view Heading(board: Board) {
  var is_changing = false

  <header>
    <hgroup>
      <h1>{locale.date(board.date, :full)}</h1>
      <p>"{pace(board.schedule.minutes_per_box)} · {board.schedule.zone.replace("_", " ")} time"</p>
    </hgroup>
    if board.is_master and not board.is_over {
      <button on.click={@is_changing = true}><Icon name={icons.pencil}/>"Change the plan"</button>
      if @is_changing {
        <ChangePlanDialog date={board.date} saved={board.schedule} on.close={@is_changing = false}/>
      }
    }
  </header>
}

view OpenDates(board: Board) {
  <nav class="open-dates" aria-label="Open mornings">
    for date in board.open_dates key date {
      <a href="/mornings/{date}" aria-current={if date == board.date { "date" }}>
        "{locale.date(date, :short_weekday)}, {locale.date(date, :month_and_day)}"
      </a>
    }
  </nav>
}

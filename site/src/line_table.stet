// Every turn of a morning, in the line's order.
import extra/data_table
import ../../src/board { Board }
import ../../src/listed_turns { ListedTurn }
import ./crew_actions { BoatMenu }
import ./turn_parts { AuctionBadge, StatusBadge }
import ./wording { boxes_note, line_start_note }

pub view LineTable(board: Board) {
  live columns = line_columns(has_actions: board.console is not none)
  var query = data_table.Query { page_size: 200 }
  live table =
    data_table.table(board.turns, turn => turn.id, @columns, @query, on.query: @query = value)

  <data_table.Table
    table={@table}
    label="The line"
    empty="No boat has a turn yet."
    cards={false}
    class="line"
  >
    view cell(turn, field) {
      match field {
        "boat" => <BoatCell turn={turn}/>
        "start.text" => <StartCell turn={turn}/>
        "end.text" => <span class="clock end-time">{time_text(turn, turn.end.text)}</span>
        "boxes" => <span class="boxes">
          <strong>"{turn.boxes}"</strong>
          <span class="narrow-only">
            if turn.boxes == 1 { " box" } else { " boxes" }
          </span>" "
          <small class="muted">{boxes_note(turn)}</small>
        </span>
        "status" => <StatusBadge turn={turn}/>
        "auction" => <AuctionBadge turn={turn}/>
        else => <ActionsCell board={board} turn={turn}/>
      }
    }
  </data_table.Table>
  if @table.page_count > 1 { <data_table.Footer table={@table}/> }
}

// The order is the point, so no column sorts.
fn line_columns(has_actions: Bool) -> List<data_table.Column> {
  var columns: List<data_table.Column> = [
    data_table.column("boat", "Boat", sortable: false),
    data_table.column("start.text", "Starts", sortable: false),
    data_table.column("end.text", "Ends", sortable: false),
    data_table.column("boxes", "Boxes", has_data: false),
    data_table.column("status", "Status", sortable: false),
    data_table.column("auction", "Auction", has_data: false),
  ]

  if has_actions { columns.push(data_table.actions_column("Actions")) }
  columns
}

fn time_text(turn: ListedTurn, text: Str) -> Text {
  if turn.status is :left_undone { "–" } else { text }
}

view BoatCell(turn: ListedTurn) {
  <span class="boat-cell is-{turn.status.name}" class.is-own={turn.is_own}>
    <span class="place">
      if turn.place is some(place) { "{place}" }
    </span>
    <strong class="boat-name">{turn.boat}</strong>
    <small class="muted">{turn.mark}</small>
    if turn.round is :second { <span class="badge second-turn">"Second turn"</span> }
    if turn.is_own { <span class="badge primary">"Yours"</span> }
  </span>
}

view StartCell(turn: ListedTurn) {
  <strong class="clock start">{time_text(turn, turn.start.text)}</strong>
  if turn.place is not none
      and line_start_note(turn.round, turn.start, turn.line_start) is some(note) {
    <small class="clock muted line-start">{note}</small>
  }
}

view ActionsCell(board: Board, turn: ListedTurn) {
  boat = board.boats.first_where(it => it.id == turn.boat_id) else return
  landing = boat.landing else return
  title = if turn.round is :second { "{boat.name}'s second turn" } else { boat.name }

  <BoatMenu boat={boat} landing={landing} title={title}/>
}

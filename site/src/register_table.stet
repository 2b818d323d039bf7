// Every boat in the harbor, as the crew and the harbor master see them.
import calls
import extra/data_table
import widgets/dialog
import ../../src/boats
import ../../src/register { Entry, ListedBoat }
import ./boat_parts { PhoneLink, StandingBadge }

pub view RegisterTable(may_decide: Bool) {
  live listed = Server.register.list()
  live columns = [
    data_table.column("entry.name", "Boat"),
    data_table.column("entry.mark", "Registration"),
    data_table.column("skipper", "Skipper"),
    data_table.column("phone", "Phone", sortable: false),
    data_table.column("entry.standing", "Standing"),
    data_table.actions_column("Decide", width: 190),
  ]
  live table = data_table.table(
    @listed,
    boat => boat.entry.id,
    @columns,
    default_sort: "entry.standing,entry.name",
  )

  <section>
    <header><h2>"The harbor's register"</h2><div><data_table.Search table={@table}/></div></header>
    <data_table.Table table={@table} label="Boats" empty="No skipper has registered a boat yet.">
      view cell(boat, field) {
        match field {
          "entry.name" => <strong class="boat-name">{boat.entry.name}</strong>
          "phone" => <PhoneLink phone={boat.phone}/>
          "entry.standing" => <StandingBadge standing={boat.entry.standing}/>
          "actions" => if may_decide { <Decisions entry={boat.entry}/> }
          else => "{@table.cell_text(boat, field)}"
        }
      }
    </data_table.Table>
    if @table.page_count > 1 { <data_table.Footer table={@table}/> }
  </section>
}

view Decisions(entry: Entry) {
  live decision = calls.deciding_on(entry)

  fn suspend() {
    detail = "It keeps the turns that it has, and can't reserve or raise a declaration until you admit it again."
    if await dialog.confirm(
      "Suspend {entry.name}?",
      detail: detail,
      accept: "Suspend",
      is_destructive: true,
    ) {
      await Server.register.suspend(@decision.seen)
    }
  }

  fn turn_away() {
    if await dialog.confirm("Turn away {entry.name}?", accept: "Turn away", is_destructive: true) {
      await Server.boats.withdraw(entry.id)
    }
  }

  <div class="row row-actions">
    if entry.standing is :admitted {
      <button class="ghost small" aria-label="Suspend {entry.name}" on.click={await suspend()}>
        "Suspend"
      </button>
    } else {
      <button
        class="small"
        aria-label="Admit {entry.name}"
        on.click={await Server.register.admit(@decision.seen)}
      >
        "Admit"
      </button>
    }
    if entry.standing is :waiting {
      <button class="ghost small" aria-label="Turn away {entry.name}" on.click={await turn_away()}>
        "Turn away"
      </button>
    }
  </div>
}

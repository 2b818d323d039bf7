// Every morning, past and planned.
import icons { Icon }
import locale
import extra/data_table { Query }
import ../../src/account
import ../../src/mornings
import ./layout { Shell }
import ./plan_forms { NewMorningDialog }

view MorningsScreen(edit page: Int = 1, edit page_size: Int = 25) at "/mornings" in Shell {
  live me = await Server.account.me()
  live found = await Server.mornings.list(Query { page: @page, page_size: @page_size })
  live query = Query { page: @page, page_size: @page_size }
  live columns = [
    data_table.column("date", "Morning", sortable: false),
    data_table.column("opens", "Crane opens", sortable: false),
    data_table.column("auction", "Auction starts", sortable: false),
    data_table.column("boats", "Boats", sortable: false),
    data_table.column("boxes", "Boxes", sortable: false),
  ]
  live table = data_table.table(
    @found.rows,
    row => "{row.date}",
    @columns,
    @query,
    server_total: @found.total,
    is_loading: @found.query != @query,
    on.query: (@page, @page_size) = (value.page, value.page_size),
  )
  var is_planning = false

  <title>"Mornings"</title>
  <main class="flow">
    <header>
      <hgroup>
        <h1>"Mornings"</h1><p>"Each has its own line, which is kept once it's over."</p>
      </hgroup>
      if @me.is_master {
        <button class="primary" on.click={@is_planning = true}>
          <Icon name={icons.plus}/>"Plan a morning"
        </button>
      }
    </header>
    <data_table.Table table={@table} label="Mornings" empty="No morning has been planned yet.">
      view cell(row, field) {
        if field == "date" {
          <a class="row-link" href="/mornings/{row.date}">{locale.date(row.date, :full)}</a>
          if not row.is_over { <span class="badge success beside">"Open"</span> }
        } else {
          "{@table.cell_text(row, field)}"
        }
      }
    </data_table.Table>
    if @table.page_count > 1 { <data_table.Footer table={@table}/> }
    if @is_planning { <NewMorningDialog on.close={@is_planning = false}/> }
  </main>
}

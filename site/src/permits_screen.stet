// The first screen, which lists the permits that this person may see.
import extra/data_table { DataTable }
import ../../src/permits
import ./layout { Shell }
import ./permit_form { NewPermitDialog }
import ../../src/account

view PermitsScreen() at "/" in Shell {
  live summaries = await Server.permits.list()
  live is_officer = await Server.account.is_officer()
  var is_adding = false
  live columns = [
    data_table.column("number", "Permit"),
    data_table.column("holder", "Holder"),
    data_table.column("source", "Source", filter: true),
    data_table.column("volume", "Volume"),
  ]
  live table = data_table.table(@summaries, row => row.id, @columns, default_sort: "number")

  <title>"Permits"</title>
  <header>
    <h1>"Permits"</h1>
    if @is_officer {
      <button class="primary" on.click={@is_adding = true}>"New permit"</button>
    }
  </header>
  if @is_adding { <NewPermitDialog on.close={@is_adding = false}/> }
  <DataTable table={@table} label="Permits" empty="No permits yet">
    view cell(row, field) {
      match field {
        "number" => <a class="row-link" href="/permits/{row.id}">{row.number}</a>
        else => "{@table.cell_text(row, field)}"
      }
    }
  </DataTable>
}

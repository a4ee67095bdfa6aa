// The first screen, which lists the permits that this person may see.
import extra/data_table { DataTable }
import ../../src/permits
import ./layout { Shell }

view PermitsScreen() at "/" in Shell {
  live summaries = await Server.permits.list()
  live columns = [
    data_table.column("number", "Permit"),
    data_table.column("holder", "Holder"),
    data_table.column("source", "Source", filter: true),
    data_table.column("volume", "Volume"),
  ]
  live table = data_table.table(@summaries, row => row.id, @columns, default_sort: "number")

  <title>"Permits"</title>
  <h1>"Permits"</h1>
  <DataTable table={@table} label="Permits" empty="No permits yet"/>
}

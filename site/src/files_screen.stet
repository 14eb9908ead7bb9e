// The supervisor's table of every file. Each row leads to that file's story.
import extra/data_table { FilterOption }
import ../../src/files
import ./parts { StatusBadge, When }
import ./server_table { query_of, server_table }
import ./shell { Shell }

view FilesScreen(
  edit search: Text = "",
  edit filter: Text = "",
  edit sort: Text = "",
  edit page: Int = 1,
  edit page_size: Int = 25,
) at "/files" in Shell {
  live holders = await Server.files.holders()
  live found = await Server.files.list(query_of(@search, @filter, @sort, @page, @page_size))
  live officers = @holders.map(it => FilterOption { value: it.id, label: it.name })
  live columns = [
    data_table.column("reference", "Reference", cell_class: "reference"),
    parts.status_column(),
    data_table.column("officer", "Officer", sortable: false, options: @officers),
    data_table.column("stepped_aside", "Stepped aside", sortable: false, cell_class: "wrap"),
    data_table.column("registered_at", "Registered"),
  ]
  live shown = server_table(
    @found,
    row => row.key,
    @columns,
    query_of(@search, @filter, @sort, @page, @page_size),
    default_sort: "-registered_at",
    on.query: (@search, @filter, @sort, @page, @page_size) = value.parts(),
  )

  <title>"Files"</title>
  <header>
    <hgroup><h1>"Files"</h1><p>"Open a file to see why it went where it did."</p></hgroup>
  </header>
  <data_table.DataTable
    table={@shown.table}
    label="Files"
    empty="No files have been registered yet."
  >
    view cell(row, field) {
      match field {
        "reference" => <a class="row-link" href="/files/{row.key}">{row.reference}</a>
        "status" => <StatusBadge status={row.status}/>
        "registered_at" => <When at={row.registered_at}/>
        else => <span class="names">{@shown.table.cell_text(row, field)}</span>
      }
    }
  </data_table.DataTable>
}

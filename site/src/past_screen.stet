// The files that have left an officer's desk.
import extra/data_table { FilterOption }
import ../../share/status { Outcome }
import ../../src/desk
import ./parts { When }
import ./server_table { query_of, server_table }
import ./shell { Shell }

view PastScreen(
  edit search: Text = "",
  edit filter: Text = "",
  edit sort: Text = "",
  edit page: Int = 1,
  edit page_size: Int = 25,
) at "/past" in Shell {
  live found = await Server.desk.past(query_of(@search, @filter, @sort, @page, @page_size))
  live outcomes = Outcome.all.map(it => FilterOption { value: it.name, label: it.label })
  live columns = [
    data_table.column("reference", "Reference", sortable: false, cell_class: "reference"),
    data_table.column(
      "outcome",
      "Outcome",
      sortable: false,
      options: @outcomes,
      cell_class: "card-top",
    ),
    data_table.column("at", "When"),
    data_table.column("reason", "Reason", sortable: false, cell_class: "wrap"),
  ]
  live shown = server_table(
    @found,
    row => "{row.position}",
    @columns,
    query_of(@search, @filter, @sort, @page, @page_size),
    default_sort: "-at",
    on.query: (@search, @filter, @sort, @page, @page_size) = value.parts(),
  )

  <title>"Your past files"</title>
  <header>
    <hgroup>
      <h1>"Your past files"</h1>
      <p>
        "A file is listed each time that it left your desk. Those that you finished count once each, unless they're reopened and then passed on. The others don't count, but each that was handed over added one to your credit."
      </p>
    </hgroup>
  </header>
  <data_table.DataTable
    table={@shown.table}
    label="Past files"
    empty="No file has left your desk yet."
  >
    view cell(row, field) {
      match field {
        "outcome" => <span class="badge {row.outcome.tone}">{row.outcome.label}</span>
        "at" => <When at={row.at}/>
        "reason" => <span class="reason">{row.reason else ""}</span>
        else => "{row.reference}"
      }
    }
  </data_table.DataTable>
}

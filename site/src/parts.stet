// Small things that several screens draw.
import locale
import extra/data_table { Column, FilterOption, Query }
import ../../share/status { Status, Totals }

pub view StatusBadge(status: Status) { <span class="badge {status.tone}">{status.label}</span> }

pub view When(at: Moment) { <span class="when">{locale.date_time(at)}</span> }

pub view Stat(label: Str, value: Int) {
  <div><dt>{label}</dt><dd>{locale.number(value)}</dd></div>
}

pub view FileTotals(totals: Totals) {
  <dl class="stats">
    <Stat label="Registered" value={totals.all()}/>
    <Stat label="With officers" value={totals.open}/>
    <Stat label="Finished" value={totals.finished}/>
    <Stat label="Waiting" value={totals.waiting}/>
  </dl>
}

pub fn status_column() -> Column {
  options = Status.all.map(it => FilterOption { value: it.name, label: it.label })
  data_table.column("status", "Status", sortable: false, options: options, cell_class: "card-top")
}

// For a table of officers, which shows them all. Unlike `is_paged: false`, this sizes each column
// to what's in it.
pub const one_page = Query { page_size: data_table.max_server_page_size }

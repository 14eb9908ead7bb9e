// The clerk's screen, where files are registered and looked up.
import calls
import icons { Icon }
import locale
import extra/data_table
import widgets/dialog
import widgets/toasts
import ../../share/references { Reference }
import ../../src/intake
import ./parts { FileTotals, StatusBadge, When }
import ./server_table { query_of, server_table }
import ./shell { Shell }

view RegisterScreen(
  edit search: Text = "",
  edit filter: Text = "",
  edit sort: Text = "",
  edit page: Int = 1,
  edit page_size: Int = 10,
) at "/register" in Shell {
  live totals = await Server.intake.totals()
  live found = await Server.intake.list(query_of(@search, @filter, @sort, @page, @page_size))
  live columns = [
    data_table.column("reference", "Reference", cell_class: "reference"),
    data_table.column("registered_at", "Registered"),
    parts.status_column(),
  ]
  live shown = server_table(
    @found,
    row => row.reference,
    @columns,
    query_of(@search, @filter, @sort, @page, @page_size),
    default_sort: "-registered_at",
    on.query: (@search, @filter, @sort, @page, @page_size) = value.parts(),
  )

  <title>"Register files"</title>
  <header>
    <hgroup>
      <h1>"Register files"</h1>
      <p>"Each goes to the officer whose turn it is. To keep that fair, you aren't told who."</p>
    </hgroup>
  </header>
  <FileTotals totals={@totals}/>
  <div class="columns">
    <RegisterForm/>
    <div class="wide stack">
      <data_table.DataTable
        table={@shown.table}
        label="Registered files"
        empty="No files have been registered yet."
      >
        view cell(row, field) {
          match field {
            "registered_at" => <When at={row.registered_at}/>
            "status" => <StatusBadge status={row.status}/>
            else => "{row.reference}"
          }
        }
      </data_table.DataTable>
    </div>
  </div>
}

view RegisterForm() {
  fn register(typed: Text) -> Bool {
    batch = references.parse_batch(typed) catch problem {
      fail calls.invalid(problem.message(), field: "typed")
    }

    what = describe(batch)
    list = locale.list(batch.map(it => it.text))
    detail: Text = "Check {list} against the paper. A reference can't be changed or withdrawn."
    if not await dialog.confirm("Register {what}?", detail: detail, accept: "Register and deal") {
      return false
    }

    await Server.intake.register(typed)
    toasts.show("Registered {what}.", kind: :success)
    true
  }

  <form
    class="card aside"
    on.submit={
      if await register(form) {
        form.reset()
        Window.focus("references")
      }
    }
  >
    <h2>"New applications"</h2>
    <div>
      <label>
        "Reference numbers"
        <textarea
          id="references"
          name="typed"
          class="reference"
          placeholder="HA-2027/0142"
          autocomplete="off"
          autocapitalize="characters"
          spellcheck="false"
          autofocus
        ></textarea>
      </label>
    </div>
    <small class="muted">
      "One on each line, with no names. Several are dealt in order of reference."
    </small>
    <button class="primary"><Icon name={icons.stamp}/>"Register"</button>
  </form>
}

fn describe(batch: [Reference]) -> Text {
  if batch is [only] { only.text } else { "{batch.size} files" }
}

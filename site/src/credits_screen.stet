// The manager's table of each apartment's credit for a month.
import icons { Icon }
import time { YearMonth }
import extra/data_table { DataTable, column }
import ../../src/credits { MonthAccount }
import ./closing_bar { ClosingBar }
import ./late_listing { LateListing }
import ./month_picker { MonthPicker }
import ./shell { Shell }
import ./words

view CreditsScreen(edit month: YearMonth? = none) at "/credits" in Shell {
  live account = await Server.credits.for_month(@month)

  <title>"Credits"</title>
  <header>
    <h1>"Credits"</h1>
    <MonthPicker month={@account.month} last={@account.this_month} on.change={@month = value}/>
  </header>
  <Totals account={@account}/>
  for name in @account.listed_late { <LateListing name={name}/> }
  <ClosingBar account={@account}/>
  <CreditTable account={@account}/>
}

view Totals(account: MonthAccount) {
  live lost = account.rows.map(row => row.figures.lost)

  <dl class="stats">
    <div><dt>"Total credit"</dt><dd>{words.amount(account.total, account.currency)}</dd></div>
    <div>
      <dt>"Homes that lost service"</dt><dd>"{@lost.count(it => it > 0)} of {@lost.size}"</dd>
    </div>
    <div><dt>"Most lost by one home"</dt><dd>{words.length(@lost.max() else 0)}</dd></div>
  </dl>
}

view CreditTable(account: MonthAccount) {
  live columns = [
    column("label", "Apartment"),
    column("tenants", "Tenants", cell_class: "wrap"),
    column("figures.water", "No water", searchable: false),
    column("figures.heat", "No heat", searchable: false),
    column("figures.lost", "Time credited", searchable: false),
    column("figures.credit", "Credit", searchable: false),
  ]
  live table =
    data_table.table(account.rows, row => row.id, @columns, default_sort: "-figures.credit")

  <DataTable table={@table} label="Credits" empty="No apartments are listed yet.">
    view buttons() {
      <a class="button" href="/credits.csv?month={account.month}" download="">
        <Icon name={icons.download}/>"Download"
      </a>
      <a class="button" href="/credits-by-tenant.csv?month={account.month}" download="">
        <Icon name={icons.download}/>"Download by tenant"
      </a>
    }
    view cell(row, field) {
      match field {
        "label" => <a class="row-link" href="/apartments/{row.id}?month={account.month}">
          {row.label}
        </a>
        "figures.water" => "{words.length_or_dash(row.figures.water)}"
        "figures.heat" => "{words.length_or_dash(row.figures.heat)}"
        "figures.lost" => "{words.length_or_dash(row.figures.lost)}"
        "figures.credit" => <b>{words.amount(row.figures.credit, account.currency)}</b>
        else => "{@table.cell_text(row, field)}"
      }
    }
  </DataTable>
  <p class="muted">"Time with neither water nor heat is under both, but is credited once."</p>
}

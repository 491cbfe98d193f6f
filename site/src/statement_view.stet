// A home's month, which a tenant and a manager see in the same form.
import time { YearMonth }
import extra/data_table { column }
import ../../src/statement { Statement }
import ./month_chart { LossLabel, MonthChart }
import ./month_picker { MonthPicker }
import ./words

pub view StatementView(statement: Statement, on.month: YearMonth) {
  live figures = statement.figures

  <section class="stack statement">
    <div class="row">
      <h2>"Rent credit"</h2>
      match statement.standing {
        :running => <span class="badge">"So far"</span>
        :ended => <span class="badge">"Not yet final"</span>
        :closed => <span class="badge success">"Final"</span>
      }
      <div class="end">
        <MonthPicker
          month={statement.month}
          first={statement.first_month}
          last={statement.last_month}
          on.change={on.month(value)}
        />
      </div>
    </div>
    <dl class="stats">
      <div>
        <dt>"Credit earned"</dt>
        <dd class="success">{words.amount(@figures.credit, statement.currency)}</dd>
      </div>
      <div><dt>"Time credited"</dt><dd>{words.length(@figures.lost)}</dd></div>
      <div><dt>"Without water"</dt><dd>{words.length(@figures.water)}</dd></div>
      <div><dt>"Without heat"</dt><dd>{words.length(@figures.heat)}</dd></div>
    </dl>
    <MonthChart days={statement.days}/>
    <Outages statement={statement}/>
  </section>
  if not statement.months.is_empty() {
    <Months statement={statement} on.month={on.month(value)}/>
  }
}

view Outages(statement: Statement) {
  live columns = [
    column("loss", "Outage", sortable: false),
    column("from", "From"),
    column("to", "To", sortable: false),
    column("minutes", "Length"),
    column("rate", "Credit an hour", sortable: false),
  ]
  live table = data_table.table(statement.lines, line => "{line.from}/{line.minutes}", @columns)

  <data_table.Table
    table={@table}
    label="Outages"
    class="outages"
    empty="No service was lost in this month."
  >
    view cell(line, field) {
      match field {
        "loss" => <LossLabel loss={line.loss}/>
        "from" => "{words.short_time(line.from)}"
        "to" => if line.to is some(end) { "{words.short_time(end)}" } else { <b>"Still out"</b> }
        "minutes" => "{words.length(line.minutes)}"
        else => "{words.amount(line.rate, statement.currency)}"
      }
    }
  </data_table.Table>
  if @table.page_count > 1 { <data_table.Footer table={@table}/> }
  if statement.figures.water + statement.figures.heat > statement.figures.lost {
    <p class="muted">"Time with neither water nor heat is credited once."</p>
  }
}

view Months(statement: Statement, on.month: YearMonth) {
  <section class="months">
    <h2>"Month by month"</h2>
    <ul class="list">
      for past in statement.months key past.month.text() {
        <li>
          <div>
            <button class="link" on.click={on.month(past.month)}>{words.month(past.month)}</button>
            <small>"{words.length(past.figures.lost)} without service"</small>
          </div>
          <span class="number">{words.amount(past.figures.credit, statement.currency)}</span>
        </li>
      }
      <li>
        <div><b>"In all"</b></div>
        <b class="number">{words.amount(statement.total, statement.currency)}</b>
      </li>
    </ul>
  </section>
}

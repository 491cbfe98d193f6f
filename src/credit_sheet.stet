// A month's credits as a spreadsheet, for whatever the rent is billed with.
import csv
import time { YearMonth }
import server/backend { Request, Staff }
import server/http
import server/sheets
import server/verbs { Verbs }
import ./credits { MonthAccount }
import ./figures
import ./state { database }

data Wanted { month: YearMonth }

Wanted is http.Query

pub fn add_route(edit router: backend.Router) {
  router.read("GET /credits.csv", (manager: Staff, request: Request, wanted: Wanted) => {
    now = Clock.now()
    account = database.read(request, db => credits.account_of(db, manager, now, wanted.month))
    sheets.download("credits-{account.month}.csv", sheet_of(account))
  })
}

fn sheet_of(account: MonthAccount) -> csv.Writer {
  var sheet = csv.Writer.for_people(',', [:words, :words])
  sheet.write_row([
    "Apartment",
    "Tenants",
    "Minutes without water",
    "Minutes without heat",
    "Minutes credited",
    "Credit ({account.currency.code})",
    "Final",
  ])

  is_final: Text = if account.standing is :closed { "yes" } else { "no" }
  for row in account.rows {
    figures.Figures { water, heat, lost, credit } = row.figures
    sheet.write_row([
      row.label,
      row.tenants,
      "{water}",
      "{heat}",
      "{lost}",
      credit.text(),
      is_final,
    ])
  }

  sheet
}

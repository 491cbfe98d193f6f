// A month's credits as spreadsheets, by apartment and by tenant, for whatever the rent is billed
// with.
import csv
import time { YearMonth }
import server/backend { Request, Staff }
import server/http
import server/sheets
import server/verbs { Verbs }
import ./credits { MonthAccount }
import ./figures
import ./state { database }
import ./tenant_credits { TenantAccount }
import ./tower { Standing }

data Wanted { month: YearMonth }

Wanted is http.Query

pub fn add_downloads(edit router: backend.Router) {
  router.read("GET /credits.csv", (manager: Staff, request: Request, wanted: Wanted) => {
    now = Clock.now()
    account = database.read(request, db => credits.account_of(db, manager, now, wanted.month))
    sheets.download("credits-{account.month}.csv", sheet_of(account))
  })

  router.read("GET /credits-by-tenant.csv", (manager: Staff, request: Request, wanted: Wanted) => {
    (now, month) = (Clock.now(), wanted.month)
    account = database.read(request, db => tenant_credits.account_of(db, manager, now, month))
    sheets.download("credits-by-tenant-{month}.csv", sheet_by_tenant(account))
  })
}

fn sheet_of(account: MonthAccount) -> csv.Writer {
  var sheet = csv.Writer.for_people(',', [:words, :words])
  sheet.write_row([
    "Apartment",
    "Tenants",
    "Minutes without water",
    "Minutes without heat",
    "Minutes credited",
    "Credit ({account.currency.code})",
    "Final",
  ])

  for row in account.rows {
    figures.Figures { water, heat, lost, credit } = row.figures
    sheet.write_row([
      row.label,
      row.tenants,
      "{water}",
      "{heat}",
      "{lost}",
      credit.text(),
      final_cell(account.standing),
    ])
  }

  sheet
}

fn sheet_by_tenant(account: TenantAccount) -> csv.Writer {
  // The rent system reads this as it stands, so only a formula is marked. :words would write '1E.
  var sheet = csv.Writer.for_people(',')
  sheet.write_row([
    "Apartment",
    "Tenant",
    "First day",
    "Last day",
    "Minutes credited",
    "Credit ({account.currency.code})",
    "Final",
  ])

  for home in account.homes {
    for row in home.rows {
      tenant_credits.Occupancy { first_day, last_day, leases } = row.occupancy
      sheet.write_row([
        home.label,
        leases.map(lease => lease.tenant).join(", "),
        "{first_day}",
        "{last_day}",
        "{row.figures.lost}",
        row.figures.credit.text(),
        final_cell(account.standing),
      ])
    }
  }

  sheet
}

fn final_cell(standing: Standing) -> Text {
  if standing is :closed { "yes" } else { "no" }
}

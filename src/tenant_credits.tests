import csv
import server/scenarios { TestClient, anonymous }
import ./apartments
import ./helpers {
  ThreeHomes, change_homes, close_month, day, log_failure, log_november_failure, move_in, move_out,
  november, set_credit, set_time_zone, superintendent, tenant, three_homes,
}
import ./main { play }
import ./my_home
import ./people { id_of, invited }

// The rows under the headings, each with its cells joined by " | ".
fn sheet_rows(manager: TestClient, month: YearMonth) -> List<Text> {
  body = manager.get("/credits-by-tenant.csv?month={month}").body
  csv.rows(body, ',')[1..].map(cells => cells.join(" | "))
}

fn rows_for(manager: TestClient, label: Str, month: YearMonth = november) -> List<Text> {
  sheet_rows(manager, month).filter_map(row => some(Text(try row.strip_prefix("{label} | "))))
}

const october = YearMonth { year: 2026, month: 10 }

// Each home loses four hours on November 10, two on the 20th and two on the 21st.
fn two_failures() -> TestClient {
  ThreeHomes { manager, pump } = three_homes()
  log_november_failure(manager, pump)
  log_failure(manager, pump, "2026-11-20 22:00", "2026-11-21 02:00")
  manager
}

// Returns what each of them sees on their own page for November.
fn hand_over_2a(manager: TestClient, last_day: Str, first_day: Str) -> List<Text> {
  bo = tenant(manager, "Bo", "2A", "2026-10-01")
  move_out(manager, "Bo", "2A", last_day)
  [bo, tenant(manager, "Cy", "2A", first_day)].map(client => {
    home = client.send(Server.my_home.current(none, november)) else panic("they have a home")
    home.statement.figures.credit.text()
  })
}

test "the sheet has each home's tenant or nobody, and says when it's final" with scenarios {
  play(() => {
    manager = two_failures()
    _ = tenant(manager, "Ann", "1A", "2026-10-01")
    headings = "\u{feff}Apartment,Tenant,First day,Last day,Minutes credited,Credit (USD),Final\r\n"
    for final in ["no", "yes"] {
      if final == "yes" { close_month(manager, november) }
      reply = manager.get("/credits-by-tenant.csv?month=2026-11")
      expect reply.header("content-disposition").contains("credits-by-tenant-2026-11.csv")
      expect reply.body
        == Text(headings)
          + "1A,Ann,2026-11-01,2026-11-30,480,48.00,{final}\r\n"
          + "2A,,2026-11-01,2026-11-30,480,48.00,{final}\r\n"
          + "3A,,2026-11-01,2026-11-30,480,48.00,{final}\r\n"
    }

    expect manager.get("/credits-by-tenant.csv?month=2026-10").body == headings
  })
}

test "a home that changed hands is split at midnight, as on the tenants' pages" with scenarios {
  play(() => {
    manager = two_failures()
    expect hand_over_2a(manager, "2026-11-20", "2026-11-21") == ["36.00", "12.00"]
    expect rows_for(manager, "2A") == [
      "Bo | 2026-11-01 | 2026-11-20 | 360 | 36.00 | no",
      "Cy | 2026-11-21 | 2026-11-30 | 120 | 12.00 | no",
    ]

    expect whole_month_for_2a(manager) == [["2A", "Cy, Bo", "480", "0", "480", "48.00", "no"]]
  })
}

fn whole_month_for_2a(manager: TestClient) -> List<List<Text>> {
  csv.rows(manager.get("/credits.csv?month=2026-11").body, ',').filter(cells => cells[0] == "2A")
}

test "empty days and someone only invited have rows, and a stay that lost nothing has none"
    with scenarios {
  play(() => {
    manager = two_failures()
    _ = tenant(manager, "Di", "3A", "2026-10-01")
    move_out(manager, "Di", "3A", "2026-11-05")
    manager.send(Server.people.invite("Ed", "ed@example.com", :tenant))
    move_in(manager, id_of(manager, "ed"), "3A", "2026-11-15")
    expect rows_for(manager, "3A") == [
      " | 2026-11-06 | 2026-11-14 | 240 | 24.00 | no",
      "Ed | 2026-11-15 | 2026-11-30 | 240 | 24.00 | no",
    ]
  })
}

test "someone who changed apartments is listed in each, even once they're disabled" with scenarios {
  play(() => {
    (manager, (_, ann)) = (two_failures(), invited("Ann"))
    move_in(manager, ann, "1A", "2026-10-01")
    move_out(manager, "Ann", "1A", "2026-11-14")
    move_in(manager, ann, "2A", "2026-11-15")
    manager.send(Server.people.set_disabled(ann, true))
    expect sheet_rows(manager, november)[..4] == [
      "1A | Ann | 2026-11-01 | 2026-11-14 | 240 | 24.00 | no",
      "1A |  | 2026-11-15 | 2026-11-30 | 240 | 24.00 | no",
      "2A |  | 2026-11-01 | 2026-11-14 | 240 | 24.00 | no",
      "2A | Ann | 2026-11-15 | 2026-11-30 | 240 | 24.00 | no",
    ]
  })
}

test "each row is rounded by itself" with scenarios {
  play(() => {
    ThreeHomes { manager, pump } = three_homes()
    set_credit(manager, 0.10)
    log_failure(manager, pump, "2026-11-20 23:57", "2026-11-21 00:03")
    expect hand_over_2a(manager, "2026-11-20", "2026-11-21") == ["0.01", "0.01"]
    expect rows_for(manager, "2A") == [
      "Bo | 2026-11-01 | 2026-11-20 | 3 | 0.01 | no",
      "Cy | 2026-11-21 | 2026-11-30 | 3 | 0.01 | no",
    ]

    expect whole_month_for_2a(manager).map(cells => cells[5]) == ["0.01"]
  })
}

test "a row's days are the tower's, on the night that the clocks go back" with scenarios {
  play(() => {
    ThreeHomes { manager, pump } = three_homes()
    set_time_zone(manager, "America/New_York")
    log_failure(manager, pump, "2026-10-31 23:00", "2026-11-01 03:00")
    _ = hand_over_2a(manager, "2026-10-31", "2026-11-01")
    expect rows_for(manager, "2A", october) == ["Bo | 2026-10-01 | 2026-10-31 | 60 | 6.00 | no"]
    expect rows_for(manager, "2A") == ["Cy | 2026-11-01 | 2026-11-30 | 240 | 24.00 | no"]
  })
}

test "only a manager gets the sheet by tenant" with scenarios {
  play(() => {
    manager = two_failures()
    ann = tenant(manager, "Ann", "1A", "2026-10-01")
    replies = [superintendent("sam"), ann, anonymous(), manager].map(
      it => it.get("/credits-by-tenant.csv?month=2026-11")
    )
    expect replies.map(it => it.status()) == [403, 403, 401, 200]
  })
}

test "a name isn't run as a formula" with scenarios {
  play(() => {
    manager = two_failures()
    manager.send(Server.people.invite("=1+1", "mal@example.com", :tenant))
    move_in(manager, id_of(manager, "mal"), "1A", "2026-10-01")
    expect rows_for(manager, "1A") == ["'=1+1 | 2026-11-01 | 2026-11-30 | 480 | 48.00 | no"]
  })
}

test "an apartment that looks like a number is written as it is, unless it's a formula"
    with scenarios {
  play(() => {
    ThreeHomes { manager, pump } = three_homes()
    (label, written) = each(("1E", "1E"), ("007", "007"), ("3-4", "3-4"), ("=A1", "'=A1"))
    manager.send(Server.apartments.add(label, 4))
    change_homes(manager, pump, [label], :always)
    log_november_failure(manager, pump)
    expect sheet_rows(manager, november)
      == ["{written} |  | 2026-11-01 | 2026-11-30 | 240 | 24.00 | no"]
  })
}

test "people who live together share a row, so that their home is credited once" with scenarios {
  play(() => {
    manager = two_failures()
    _ = (tenant(manager, "Ann", "1A", "2026-10-01"), tenant(manager, "Al", "1A", "2026-10-02"))
    expect rows_for(manager, "1A") == ["Al, Ann | 2026-11-01 | 2026-11-30 | 480 | 48.00 | no"]

    // Both have the day of the handover.
    expect hand_over_2a(manager, "2026-11-20", "2026-11-20") == ["36.00", "24.00"]
    expect rows_for(manager, "2A") == [
      "Bo | 2026-11-01 | 2026-11-19 | 240 | 24.00 | no",
      "Cy, Bo | 2026-11-20 | 2026-11-20 | 120 | 12.00 | no",
      "Cy | 2026-11-21 | 2026-11-30 | 120 | 12.00 | no",
    ]
  })
}

test "each stay has its own row, even with no gap or under the same name" with scenarios {
  play(() => {
    (manager, (_, ann)) = (two_failures(), invited("Ann"))
    manager.send(Server.people.invite("Ann", "other@example.com", :tenant))
    move_in(manager, ann, "1A", "2026-10-01")
    move_out(manager, "Ann", "1A", "2026-11-10")
    first_day = each("2026-11-11", "2026-11-15")
    move_in(manager, each(ann, id_of(manager, "other")), "1A", first_day)
    expect rows_for(manager, "1A") == [
      "Ann | 2026-11-01 | 2026-11-10 | 240 | 24.00 | no",
      "Ann | {first_day} | 2026-11-30 | 240 | 24.00 | no",
    ]
  })
}

test "this month counts up to now, even if that earned nothing, and other months are empty"
    with scenarios {
  play(() => {
    ThreeHomes { manager, pump } = three_homes()
    set_credit(manager, 0)
    log_failure(manager, pump, "01-08 08:00")
    _ = tenant(manager, "Ann", "1A", "01-20")
    expect rows_for(manager, "1A", day("01-08").year_month())
      == [" | 2027-01-01 | 2027-01-19 | 60 | 0.00 | no"]
    expect sheet_rows(manager, YearMonth { year: each(0, 2027, 9999), month: 12 }).is_empty()
  })
}

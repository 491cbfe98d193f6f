import test_tabs { css }
import server/scenarios
import ./helpers { SmallTower, busy_february, home_ids, log_failure, small_tower }
import ./main { play }

test "a statement lists and draws each outage behind its figures" with scenarios, test_tabs {
  play(() => {
    SmallTower { manager, boiler, .. } = busy_february()
    log_failure(manager, boiler, "01-31 23:00", "02-01 00:00")
    tab = manager.open_tab("/credits?month=2027-02")
    tab.click("2A")
    expect tab.texts(css(".stats dd")) == ["$39.00", "6h 30m", "4h", "3h 30m"]
    expect tab.texts(css(".outages tbody td, .outages tbody th")).chunks(5).map(it => it.join("|"))
      == [
        "No water|Feb 10, 6:00 AM|Feb 10, 9:00 AM|3h|$6.00",
        "No water or heat|Feb 10, 9:00 AM|Feb 10, 10:00 AM|1h|$6.00",
        "No heat|Feb 10, 10:00 AM|Feb 10, 12:00 PM|2h|$6.00",
        "No heat|Feb 20, 11:45 PM|Feb 21, 12:15 AM|30m|$6.00",
      ]
    expect tab.count(css(".day")) == 28 and tab.count(css(".bar")) == 5
    expect tab.attribute(css(".bar.water"), "style") == "top: 25%; height: 12.5%;"
    expect tab.attribute(css(".day:nth-child(22) .bar"), "data-tip") == "Feb 21: No heat, 15m"
    expect tab.texts(css(".months .number")) == ["$39.00", "$6.00", "$45.00"]

    tab.click("January 2027")
    expect tab.texts(css(".stats dd"))[0] == "$6.00" and tab.is_disabled("Earlier month")
  })
}

test "a home that has lost nothing has an empty statement" with scenarios, test_tabs {
  play(() => {
    manager = small_tower().manager
    tab = manager.open_tab("/apartments/{home_ids(manager, ["1A"])[0]}")
    expect tab.is_visible("No service was lost in this month.") and tab.is_visible("March 2027")
    expect tab.count(css(".day.uncounted")) == 30
    tab.visit("/apartments/nowhere")
    expect tab.is_visible("There's no such apartment.")
  })
}

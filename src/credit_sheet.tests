import test_tabs { css }
import server/scenarios { anonymous }
import ./account { signed_in }
import ./helpers { busy_february, superintendent, tenant }
import ./main { play }

test "a manager downloads the month that they're looking at, and nobody else can"
    with scenarios, test_tabs {
  play(() => {
    manager = busy_february().manager
    ann = tenant(manager, "ann", "1B", "01-01")
    address = "/credits.csv?month=2027-02"
    expect manager.open_tab("/credits?month=2027-02").attribute("Download", "href") == address
    lines = manager.get(address).body.lines().map(line => Text(line.trim()))
    expect lines.size == 7 and lines[0].ends_with("Minutes credited,Credit (USD),Final")
    expect lines[2..4] == ["1B,ann,45,210,255,25.50,no", "2A,,240,210,390,39.00,no"]
    expect [ann, superintendent("sam"), anonymous()].map(it => it.get(address).status())
      == [403, 403, 401]
  })
}

test "the download by tenant follows the month that's shown" with scenarios, test_tabs {
  play(() => {
    manager = busy_february().manager
    tab = manager.open_tab("/credits")
    expect tab.attribute("Download by tenant", "href") == "/credits-by-tenant.csv?month=2027-03"
    tab.click("Earlier month")
    address = tab.attribute("Download by tenant", "href") else panic("it's a link")
    expect manager.get(address).contains("1B,,2027-02-01,2027-02-28,255,25.50,no")
  })
}

// Keep this the same as the example in README.md.
test "the README's example goes from an empty tower to the downloaded credits"
    with scenarios, test_tabs {
  play(() => {
    manager = signed_in("manager")
    tab = manager.open_tab("/")
    tab.click("Settings")
    tab.type("Credit for each hour", "6")
    tab.click("Set the credit")

    tab.click("Apartments")
    tab.click("Add apartments")
    tab.type("First floor", "1")
    tab.type("Last floor", "3")
    tab.type("Doors on each floor", "A")
    tab.click("Add")

    tab.click("Equipment")
    for (name, homes) in [("Main pump", "Choose all"), ("Spare pump", "1A")] {
      tab.click("Add equipment")
      tab.type("Name", name)
      tab.click(homes)
      expect tab.value("Supplies") == "water" and tab.value("Takes effect") == "always"
      tab.click("Add")
    }

    tab.click("Right now")
    tab.click("Report a failure")
    tab.type("What has failed?", "Main pump")
    tab.type("When it failed", "2027-02-10T08:00")
    tab.click("Report")
    expect tab.is_visible("Repairing it restores water to 2 homes on floors 2–3.")

    tab.click("Mark Main pump repaired")
    tab.type("When it was repaired", "2027-02-10T12:00")
    tab.click("Log the repair")
    expect tab.is_visible("Everything is running")

    tab.click("Credits")
    tab.click("Earlier month")
    expect tab.texts(css(".stats dd"))[0] == "$48.00"
    tab.click("Close the month")
    tab.click("Close it")
    sheet = manager.get(tab.attribute("Download", "href") else panic("it's a link")).body
    expect sheet.lines().map(line => Text(line.trim().replace("\u{feff}", ""))) == [
      "Apartment,Tenants,Minutes without water,Minutes without heat,Minutes credited,Credit (USD),Final",
      "1A,,0,0,0,0.00,yes",
      "2A,,240,0,240,24.00,yes",
      "3A,,240,0,240,24.00,yes",
    ]
  })
}

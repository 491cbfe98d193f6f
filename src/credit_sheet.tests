import test_tabs
import server/scenarios { anonymous }
import ./helpers { busy_february, superintendent, tenant }
import ./main { play }

test "a manager downloads the month that they're looking at, and nobody else can"
    with scenarios, test_tabs {
  play(() => {
    manager = busy_february().manager
    ann = tenant(manager, "ann", "1B", "01-01")
    address = "/credits.csv?month=2027-02"
    expect manager.open_tab("/credits?month=2027-02").attribute("Download", "href") == address
    lines = manager.get(address).body.lines().map(line => Text(line.trim()))
    expect lines.size == 7 and lines[0].ends_with("Minutes credited,Credit (USD),Final")
    expect lines[2..4] == ["1B,ann,45,210,255,25.50,no", "2A,,240,210,390,39.00,no"]
    expect [ann, superintendent("sam"), anonymous()].map(it => it.get(address).status())
      == [403, 403, 401]
  })
}

test "the download by tenant follows the month that's shown" with scenarios, test_tabs {
  play(() => {
    manager = busy_february().manager
    tab = manager.open_tab("/credits")
    expect tab.attribute("Download by tenant", "href") == "/credits-by-tenant.csv?month=2027-03"
    tab.click("Earlier month")
    address = tab.attribute("Download by tenant", "href") else panic("it's a link")
    expect manager.get(address).contains("1B,,2027-02-01,2027-02-28,255,25.50,no")
  })
}

import test_tabs { css }
import server/scenarios
import ./account { signed_in }
import ./helpers { small_tower }
import ./main { play }

test "a new manager is offered the steps and a sample, which fills the board"
    with scenarios, test_tabs {
  play(() => {
    tab = signed_in("manager").open_tab("/")
    expect tab.count(css(".steps li")) == 4 and tab.count(css(".steps .done")) == 0
    tab.click("Load a sample tower")
    tab.click("Load it")
    expect tab.texts(css(".best h2")) == ["Upper booster"]
      and not tab.is_visible("Set up your tower")
    expect tab.texts(css(".stats dd")) == ["60", "24", "36", "4 of 7"]

    tab.click("Equipment")
    expect tab.texts(css("tbody tr:has(.need) .row-link")) == ["Upper booster", "Upper standby"]
    expect tab.texts(css(".need"))
      == ["Street pump or Street standby", "Street pump or Street standby"]
  })
}

test "the sample can't be mixed into a real tower" with scenarios {
  play(() => {
    expect small_tower().manager.send(Server.sample.load()) fails e and e.kind is :invalid
  })
}

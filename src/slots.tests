import test_tabs { css }
import server/scenarios
import ./account { signed_in }
import ./main { play }

with scenarios

test "slots are listed as they were added, and no two have the same name" with test_tabs {
  play(() => {
    tab = signed_in("admin").open_tab("/slots")
    for name in ["Hero", "Banner", " hero "] {
      tab.type("New slot", name)
      tab.click("Add slot")
    }

    expect tab.texts(css(".slot-name")) == ["Hero", "Banner"]
    expect tab.is_visible("There's already a slot called Hero.")
  })
}

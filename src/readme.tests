// Follows README.md's example, step by step. If this has to change, so does the example.
import test_tabs { open_tab }
import server/scenarios { move_clock }
import ../share/uk_time
import ./account { sign_in_by_form }
import ./helpers/page { headings, outlook }
import ./main { play }

with scenarios, test_tabs

test "the example flags a slot and clears it, whatever the time of day" {
  play(() => {
    (later, stale) = each(
      (0m, "6h"),
      (14h + 58m, "6h"),              // 23:58
      (15h, "6h"),                    // 00:00
      (20h + 59m, "6h"),              // 05:59
      (122 * 24h + 14h + 30m, "6h"),  // 00:30 in July, when it's still yesterday in UTC
      (26 * 24h, "5h"),               // The clocks go forward tonight.
      (243 * 24h, "7h"),              // The clocks go back tonight.
    )
    move_clock(later)
    tab = open_tab("/")
    sign_in_by_form(tab, "admin", "a-password")

    tab.click("Slots")
    tab.type("New slot", "Sport")
    tab.click("Add slot")

    tab.click("Board")
    tab.click("Add wording to Sport")
    tab.type("New wording", "Live: England v India")
    tab.click("At midnight")
    tab.click("Record wording")
    expect headings(tab)[1] == "Flagged for the night 1" and outlook(tab)[0] == "Stale indefinitely"

    tab.click("Desk hours")
    tab.click("Add hours")
    today = uk_time.date_of(uk_time.minute_of(Clock.now()))
    expect tab.value("Day") == "{today}"
    tab.type("Day", "{uk_time.days_after(today, 1)}")
    tab.type("From", "06:00")
    tab.type("To", "14:00")
    tab.click("Save hours")
    tab.click("Board")
    expect outlook(tab) == ["Stale for {stale}", "From 00:00 tomorrow"]

    tab.click("Confirm Sport")
    tab.click("When someone is back")
    tab.click("Confirm it will last")
    expect headings(tab)
      == ["Everything will still be true when someone is back", "Safe to leave 1"]
  })
}

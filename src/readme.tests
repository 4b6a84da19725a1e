// Follows README.md's "Trying it", so change the two together.
import test_tabs { BrowserTab, css, open_tab }
import server/scenarios
import ./account { sign_in_by_form }
import ./main { play }

fn enter_time(tab: BrowserTab, day: Str, clock: Str) {
  tab.type("Day", day)
  tab.type("Time in Iceland", clock)
}

test "a new user can follow the example, from an empty server" with scenarios, test_tabs {
  play(() => {
    tab = open_tab("/")
    sign_in_by_form(tab, "admin", "a-password")
    tab.click("Fleet")
    tab.click("Register a boat")
    tab.type("Boat's name", "Sæunn")
    tab.type("Mark on the bow", "GK 12")
    tab.type("Sails from", "Grindavík")
    tab.click("Register")

    tab.click("Sæunn")
    tab.click("File a report")
    enter_time(tab, "2026-06-01", "06:00")
    tab.click("File report")
    tab.click("File a report")
    tab.click("Left port")
    enter_time(tab, "2026-06-04", "06:00")
    tab.click("File it anyway")
    owed = css(".owed :is(h3, li > :first-child)")
    expect tab.texts(owed) == [
      "3 reports owed",
      "Headed home between 1 Jun 2026 06:00 and 4 Jun 2026 06:00",
      "Arrived between 1 Jun 2026 06:00 and 4 Jun 2026 06:00",
      "Finished unloading between 1 Jun 2026 06:00 and 4 Jun 2026 06:00",
    ]

    tab.click(css(`.owed [aria-label^="File Sæunn's arrival"]`))
    enter_time(tab, "2026-06-01", "16:00")
    tab.click("File report")
    heading_home = "Headed home between 1 Jun 2026 06:00 and 1 Jun 2026 16:00"
    unloading = "Finished unloading between 1 Jun 2026 16:00 and 4 Jun 2026 06:00"
    expect tab.texts(owed) == ["2 reports owed", heading_home, unloading]

    tab.click(css(`.owed [aria-label^="Excuse Sæunn's unloading"]`))
    tab.type("Reason", "Came home empty")
    tab.click("Excuse it")
    expect tab.texts(owed) == ["1 report owed", heading_home]
    expect tab.has_text(css(`[aria-label="Trip 1"] .excused`), "Came home empty")
  })
}

// Telling a retired boat from the one that took its mark.
import test_tabs { css }
import server/scenarios
import ./fleet
import ./main { play }
import ./office {
  Office, ask_for_all, february, file_day, office_with_a_doubt, open_office, owed, retire,
}

with scenarios, test_tabs

const new_name = "Sæunn GK 12"
const old_name = "Sæunn GK 12 Retired"

test "a retired boat says so, comes after its skipper's other, and still takes reports" {
  play(() => {
    Office { katla, ari, saeunn, .. } = open_office()
    for day in [1, 4] { file_day(ari, saeunn, february(day), [:departure]) }
    _ = katla.send(Server.fleet.register(retire(katla, saeunn)))
    (desk, bridge) = (katla.open_tab("/"), ari.open_tab("/"))
    expect bridge.texts(css("article h2")) == [new_name, old_name]
    expect desk.texts(css("tbody a")) == [old_name, new_name, "Tindur ÍS 307"]
    desk.visit("/owed")
    expect desk.texts(css("tbody a")) == [old_name; 3]

    bridge.visit("/boats/{saeunn}")
    expect bridge.texts(css("h1")) == [old_name]
    bridge.click("File a report")
    expect bridge.texts(css("dialog hgroup p")) == [old_name]
    bridge.click("Cancel")
    bridge.click(css(".owed li:first-child button"))
    expect bridge.texts(css("dialog hgroup > *")) == ["The missing heading home", old_name]
    bridge.type("Day", "2027-02-01")
    bridge.type("Time in Iceland", "14:00")
    bridge.click("File report")
    expect owed(ari, saeunn).size == 2
  })
}

// Sæunn is named, and each time says whether she's retired.
fn expect_named(shown: Str, is_retired: Bool) {
  rests = shown.split_text("GK 12").list()[1..].map(rest => Text(rest.trim()))
  expect not rests.is_empty() and rests.all(rest => rest.starts_with("Retired") == is_retired)
}

test "wherever a screen, its title or a form names a boat, it says Retired just if it is" {
  set_time_limit(2m)
  play(() => {
    // She has a trip in doubt, owes a report and is quiet, so she's in every list.
    Office { katla, ari, saeunn, .. } = office_with_a_doubt()
    file_day(ari, saeunn, february(4), [:heading_home])
    ask_for_all(katla, saeunn)
    is_retired = each(true, false)
    if is_retired { retire(katla, saeunn) }
    for who in [ari, katla] {
      for address in ["/", "/owed", "/boats/{saeunn}"] {
        expect_named(who.open_tab(address).texts(css("main"))[0], is_retired)
      }
    }

    tab = katla.open_tab("/boats/{saeunn}")
    expect_named(tab.title(), is_retired)
    buttons = [
      "File a report",
      css(".owed button", text: "File"),
      css(".owed button", text: "Excuse"),
      css("header button", text: "Ask"),
      css("button", text: "Cancel request"),
      css("button", text: "Revoke"),
      "Correct the report of 4 Feb 14:00",
      "Withdraw the report of 4 Feb 14:00",
    ]

    for button in buttons {
      tab.click(button)
      expect_named(tab.texts(css("dialog"))[0], is_retired)
      tab.press("escape")
    }
  })
}

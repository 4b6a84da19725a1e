// The form that corrects a report, and what the page then shows.
import test_tabs { BrowserTab, css }
import server/scenarios { becomes_true }
import ../share/steps { Step }
import ./main { play }
import ./office {
  Office, ask_for_all, correct_to, correction_refusal, february, file_all, file_day,
  office_with_a_hole, open_office,
}

with scenarios, test_tabs

fn fill_in(tab: BrowserTab, report_of: Str, new_time: Str) {
  tab.click("Correct the report of {report_of}")
  tab.type("Time in Iceland", new_time)
  tab.type("Reason", "A slip")
}

test "the form starts at the report's time, needs a reason, and the trip then shows both times" {
  play(() => {
    Office { katla, ari, saeunn, .. } = open_office()
    file_day(ari, saeunn, february(1), [:departure])
    (tab, desk) = (ari.open_tab("/boats/{saeunn}"), katla.open_tab("/"))
    expect tab.texts(css(".reported button")) == ["Correct", "Withdraw"]
    tab.click("Correct the report of 1 Feb 06:00")
    expect (tab.value("Day"), tab.value("Time in Iceland")) == ("2027-02-01", "06:00")
    tab.type("Time in Iceland", "05:30")
    expect tab.texts(css("dialog .alert")) == ["This won't change what's owed."]
    tab.click("Correct it")
    expect tab.is_visible("Give a reason, in up to 300 characters.")
    tab.type("Reason", "A slip")
    tab.click("Correct it")
    expect becomes_true(15s, () => desk.is_visible("Left port 1 Feb 05:30"))

    tab.click("Correct the report of 1 Feb 05:30")
    expect (tab.value("Time in Iceland"), tab.value("Reason")) == ("05:30", "")
    tab.type("Time in Iceland", "05:45")
    tab.type("Reason", "The log says so")
    tab.click("Correct it")
    expect tab.texts(css(".reported :is(.verdict, small)"))
      == ["1 Feb 05:45", "By ari, 28 days later", "Corrected from 1 Feb 06:00"]
    tab.click("Logbook")
    expect tab.texts(css("tbody tr")) == [
      "Corrected report no. 1 from 1 Feb 05:30 to 1 Feb 05:45 The log says so ari 1 Mar 09:00 3",
      "Corrected report no. 1 from 1 Feb 06:00 to 1 Feb 05:30 A slip ari 1 Mar 09:00 2",
      "Left port 1 Feb 06:00 Corrected ari 1 Mar 09:00 1",
    ]
    expect tab.count(css("tbody s")) == 0
  })
}

test "the form shows spans that would change, and every open screen then follows" {
  play(() => {
    Office { katla, ari, saeunn, .. } = office_with_a_hole()
    ask_for_all(katla, saeunn)
    others = [ari.open_tab("/"), katla.open_tab("/owed"), katla.open_tab("/boats/{saeunn}")]
    tab = ari.open_tab("/boats/{saeunn}")
    fill_in(tab, "8 Feb 06:00", "04:00")
    for (list, end) in [("added", "04:00"), ("removed", "06:00")] {
      expect tab.texts(css("dialog .{list} li"))
        == Step.all[1..].map(step => "{step.label} between 1 Feb 06:00 and 8 Feb {end}")
    }

    tab.click("Correct it")
    for other in others {
      expect becomes_true(15s, () => other.screen().contains("and 8 Feb 04:00"))
      expect not other.screen().contains("and 8 Feb 06:00")
      expect other.texts(css(":is(.owed, tbody) .due")) == ["Due 3 Mar 09:00"; 3]
    }
  })
}

test "the form names the reports that a split trip would owe, and a skipper is sent to the office" {
  play(() => {
    Office { katla, ari, saeunn, .. } = open_office()
    file_day(ari, saeunn, february(1), Step.all)
    four: List<Text> = [
      "Headed home between 1 Feb 06:00 and 1 Feb 16:00",
      "Finished unloading between 1 Feb 16:00 and 1 Feb 17:00",
      "Left port between 1 Feb 16:00 and 1 Feb 17:00",
      "Arrived between 1 Feb 17:00 and 1 Feb 18:00",
    ]

    tab = ari.open_tab("/boats/{saeunn}")
    fill_in(tab, "1 Feb 14:00", "17:00")
    expect tab.texts(css("dialog .added li")) == four and tab.count(css("dialog .removed")) == 0
    tab.click("Correct it")
    expect tab.has_text(css("dialog"), correction_refusal)

    desk = katla.open_tab("/boats/{saeunn}")
    fill_in(desk, "1 Feb 14:00", "17:00")
    expect desk.texts(css("dialog .added li")) == four
    desk.click("Correct it")
    expect desk.count(css(".trip")) == 2 and desk.texts(css(".owed li > :first-child")) == four
    fill_in(desk, "1 Feb 17:00", "14:00")
    expect desk.texts(css("dialog .removed li")) == four and desk.count(css("dialog .added")) == 0
    desk.click("Correct it")
    expect desk.count(css(".trip")) == 1 and desk.count(css(".owed")) == 0
  })
}

test "a form that was opened before someone else's correction is refused" {
  play(() => {
    Office { katla, ari, saeunn, .. } = open_office()
    file_day(ari, saeunn, february(1), [:departure])
    tab = ari.open_tab("/boats/{saeunn}")
    fill_in(tab, "1 Feb 06:00", "05:30")
    correct_to(katla, saeunn, 1, "02-01 05:00")
    expect becomes_true(15s, () => tab.texts(css(".reported .verdict")) == ["1 Feb 05:00"])
    tab.click("Correct it")
    expect tab.has_text(css("dialog"), "corrected to 1 Feb 05:00 since you saw it")
    tab.click("Cancel")
    tab.click("Correct the report of 1 Feb 05:00")
    expect tab.value("Time in Iceland") == "05:00"
  })
}

test "a skipper can correct a clerk's correction back, and a withdrawal that's open goes ahead" {
  play(() => {
    Office { katla, ari, saeunn, .. } = open_office()
    file_day(ari, saeunn, february(1), Step.all)
    correct_to(katla, saeunn, 2, "02-01 13:00")
    (desk, bridge) = (katla.open_tab("/boats/{saeunn}"), ari.open_tab("/boats/{saeunn}"))
    desk.click("Withdraw the report of 1 Feb 13:00")
    fill_in(bridge, "1 Feb 13:00", "14:00")
    bridge.click("Correct it")
    expect bridge.texts(css(".reported:nth-child(2) :is(.verdict, small)"))
      == ["1 Feb 14:00", "By ari, 27 days later", "Corrected from 1 Feb 14:00"]

    desk.type("Reason", "Not theirs")
    desk.click("Withdraw it")
    expect desk.texts(css(".owed h3")) == ["1 report owed"]
  })
}

test "a skipper isn't offered Correct for a clerk's report, and the strip follows a correction" {
  play(() => {
    Office { katla, ari, saeunn, .. } = open_office()
    file_all(katla, saeunn, ["departure 02-27 06:00"])
    expect ari.open_tab("/boats/{saeunn}").count(css(".reported button")) == 0
    tab = katla.open_tab("/boats/{saeunn}")
    fill_in(tab, "27 Feb 06:00", "07:00")
    tab.type("Day", "2027-02-25")
    tab.click("Correct it")
    expect ari.open_tab("/").name_of(css(".strip span")) == "At sea, 25 Feb 07:00 to now"
  })
}

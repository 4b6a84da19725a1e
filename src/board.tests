import test_tabs { BrowserTab, css }
import server/scenarios { becomes_true, wait }
import ../share/steps { Gap, Span }
import ./account { joined, signed_in }
import ./main { play }
import ./office {
  Office, ask_for_all, busy_office, february, file_all, file_day, open_office, owed, register,
  wait_until,
}
import ./excuses

with scenarios, test_tabs

test "a clerk sees where every boat stands, with those that owe the most first" {
  play(() => {
    tab = busy_office().katla.open_tab("/")
    expect tab.texts(css(".stats > div"))
      == ["At sea 2", "Heading home 0", "Unloading 1", "In port 1", "Reports owed 4"]
    expect tab.texts(css("tbody a, tbody .standing > *, tbody td:last-child")) == [
      "Sæunn GK 12",
      "At sea",
      "Left port 28 Feb 09:00",
      "3 owed heading home, arrival and unloading",
      "Tindur ÍS 307",
      "Unloading",
      "Quiet for 2 days",
      "Arrived 27 Feb 03:00",
      "1 owed heading home",
      "Bára SH 27",
      "In port",
      "Finished unloading 27 Feb 21:00",
      "None owed",
      "Dögg SU 118",
      "At sea",
      "Left port 24 Feb 05:00",
      "None owed",
      "Hafdís VE 4",
      "No reports yet",
      "None owed",
    ]
  })
}

test "a skipper's board has only their own boat, and the clerk's follows what they report" {
  play(() => {
    Office { katla, ari, .. } = busy_office()
    (desk, bridge) = (katla.open_tab("/"), ari.open_tab("/"))
    expect bridge.texts(css("article h2")) == ["Sæunn GK 12"]
      and bridge.is_visible("3 reports owed")
    expect not bridge.is_visible("Fleet") and not bridge.screen().contains("Excuse")
    bridge.click("Report heading home")
    bridge.click("Just now")
    bridge.click("File report")
    expect becomes_true(15s, () => desk.texts(css(".stats dd")) == ["1", "1", "1", "1", "4"])
  })
}

test "the reports that are owed are listed oldest first, and can be settled from there" {
  play(() => {
    Office { katla, birna, .. } = busy_office()
    (desk, bridge) = (katla.open_tab("/owed"), birna.open_tab("/owed"))
    expect desk.texts(css(".owed-list tbody :is(a, strong)")) == [
      "Tindur ÍS 307", "Headed home", "Sæunn GK 12", "Headed home", "Sæunn GK 12", "Arrived",
      "Sæunn GK 12", "Finished unloading",
    ]
    expect bridge.texts(css(".owed-list tbody :is(small, td:nth-child(3), button)")) == [
      "birna",
      "It left port, and then arrived.",
      "Sometime between 24 Feb 04:30 and 27 Feb 03:00",
      "File",
    ]

    bridge.click(css(".owed-list tbody button"))
    bridge.type("Day", "2027-02-26")
    bridge.type("Time in Iceland", "20:00")
    bridge.click("File report")
    expect bridge.is_visible("No reports are owed.")
    desk.click("Excuse Sæunn's unloading between 25 Feb 09:00 and 28 Feb 09:00")
    desk.type("Reason", "Came home empty")
    desk.click("Excuse it")
    expect desk.texts(css(".owed-list tbody strong")) == ["Headed home", "Arrived"]
  })
}

// The texts of `target` once the screen's first table has been searched for `words`.
fn found_by(tab: BrowserTab, words: Str, target: Str) -> List<Text> {
  tab.type(css("[type=search]:not(.quiet-list *)"), words)
  wait(2s)
  tab.texts(css(target))
}

test "the board goes by what's owed and then by name, and both tables search marks and skippers" {
  play(() => {
    Office { katla, ari, birna, saeunn, tindur } = open_office()
    for day in [1, 4] { file_day(ari, saeunn, february(day), [:departure]) }
    file_day(birna, tindur, february(10), [:departure, :heading_home])
    ask_for_all(katla, tindur, due: "03-01 10:00", channel: :phone)
    _ = register(katla, "Alda", "RE 1")
    wait_until("03-01 11:00")

    tab = katla.open_tab("/")
    expect tab.texts(css("tbody :is(a, td:last-child :is(.badge, span.muted))"))
      == ["Sæunn GK 12", "3 owed", "Alda RE 1", "None owed", "Tindur ÍS 307", "1 overdue"]
    tab.click(css("th button", showing: "Boat"))
    expect tab.texts(css("tbody a")) == ["Alda RE 1", "Sæunn GK 12", "Tindur ÍS 307"]
    expect found_by(tab, "gk 12", "tbody a") == ["Sæunn GK 12"]
    expect found_by(tab, "birna", "tbody a") == ["Tindur ÍS 307"]
    expect found_by(tab, "GK12", "tbody a").is_empty()

    tab.click("Owed")
    for words in ["gk 12", "ari"] {
      expect found_by(tab, words, ".owed-list tbody a") == ["Sæunn GK 12"; 3]
    }

    expect found_by(tab, "birna", ".owed-list tbody a").is_empty()
  })
}

test "a boat goes quiet after a day of heading home, and owes nothing for that" {
  play(() => {
    Office { ari, saeunn, .. } = open_office()
    file_all(ari, saeunn, ["departure 02-27 06:00", "heading_home 02-28 09:03"])
    tab = ari.open_tab("/")
    expect not tab.screen().contains("Quiet")
    wait(5m)
    expect tab.is_visible("Quiet for 24 hours") and tab.count(css(".owed")) == 0
  })
}

test "an empty board says what to do" {
  play(() => {
    expect signed_in("admin").open_tab("/").is_visible("Register one")
    _ = open_office()
    expect joined("newcomer").open_tab("/").has_text(css("main"), "You have no boats yet.")
  })
}

test "the strip draws the last seven days to scale, and puts no boundary inside a hole" {
  play(() => {
    tab = busy_office().ari.open_tab("/")

    // The strip begins on 22 Feb at 09:00. These are the hours from then until each stretch.
    expected: List<(Text, Int)> = [
      ("At sea, 21 Feb 09:00 to 23 Feb 09:00", 0),
      ("Heading home, 23 Feb 09:00 to 23 Feb 21:00", 24),
      ("Unloading, 23 Feb 21:00 to 24 Feb 03:00", 36),
      ("In port, 24 Feb 03:00 to 25 Feb 09:00", 42),
      ("Not known, 25 Feb 09:00 to 28 Feb 09:00", 72),
      ("At sea, 28 Feb 09:00 to now", 144),
    ]

    expect tab.texts(css(".days small")).join(" ").trim() == "Tue Wed Thu Fri Sat Sun"
    expect hours_from("left", tab.attribute(css(".days small", text: "Tue"), "style") else "") == 15
    expect tab.count(css(".strip span")) == expected.size
    for i, (name, start) in expected {
      drawn = css(".strip span:nth-child({i + 1})")
      style = tab.attribute(drawn, "style") else ""
      expect tab.name_of(drawn) == name
      expect hours_from("left", style) == start
      expect 168 - hours_from("right", style) == (expected.get(i + 1)?.1 else 168)
    }
  })
}

// Reads a style such as "left: 25%" as so many of the week's 168 hours.
fn hours_from(edge: Str, style: Str) -> Int {
  rest = style.cut_text("{edge}:").1 else panic("that edge isn't set")
  percent = rest.cut('%').0.trim().to_float() else panic("that isn't a percentage")
  (percent * 1.68).round().to_int_clamped(-999, 999)
}

test "a boat that came home empty is drawn as in port from its arrival" {
  play(() => {
    Office { katla, birna, tindur, .. } = busy_office()
    span = Span { after: birna.send(Server.board.boats())[0].latest?.at, before: none }
    for gap in owed(katla, tindur) + [Gap { step: :unloading, span }] {
      katla.send(Server.excuses.grant(tindur, gap, "Towed home empty"))
    }

    expect birna.send(Server.board.boats())[0].recent.map(stretch => stretch.standing)
      == [none, some(:in_port)]
  })
}

test "the strip leaves out what ended over a week ago" {
  play(() => {
    Office { ari, saeunn, .. } = open_office()
    file_all(ari, saeunn, ["arrival 02-10 18:00", "unloading 02-10 21:00"])
    expect ari.send(Server.board.boats())[0].recent.map(it => it.standing) == [some(:in_port)]
  })
}

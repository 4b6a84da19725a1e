import test_tabs { css }
import server/scenarios
import ./main { play }
import ./office { Office, busy_office, open_office, register }
import ./board

with scenarios

test "a clerk registers a boat and chooses its skipper" with test_tabs {
  play(() => {
    tab = open_office().katla.open_tab("/fleet")
    tab.click("Register a boat")
    tab.type("Boat's name", "Bára")
    tab.type("Mark on the bow", "gk-12")
    tab.type("Sails from", "Rif")
    tab.type("Who reports for it", "bir")
    tab.click("birna (birna@example.com)")
    tab.click("Register")
    expect tab.is_visible("Sæunn already has that mark.")

    tab.type("Mark on the bow", "SH 27")
    tab.click("Register")
    expect tab.texts(css("tbody tr")) == [
      "Bára SH 27 Rif birna Edit",
      "Sæunn GK 12 Grindavík ari Edit",
      "Tindur ÍS 307 Grindavík birna Edit",
    ]
  })
}

test "a mark that's pasted in with another kind of space or hyphen is still the same mark" {
  play(() => {
    Office { katla, .. } = open_office()
    for between in ["\u{a0}", "\t", "\u{202f}", "\u{200b}", "\u{ad}", "\u{2011}", " – "] {
      expect register(katla, "Bára", "GK{between}12") fails e
        and e.message == "Sæunn already has that mark."
    }

    // An accent makes it another district.
    _ = register(katla, "Bára", "IS 307")
  })
}

test "a clerk renames a boat, which keeps its mark and its skipper" with test_tabs {
  play(() => {
    tab = open_office().katla.open_tab("/fleet")
    tab.click("Edit GK 12")
    tab.type("Boat's name", "Alda")
    tab.click("Save")
    expect tab.texts(css("tbody tr"))[0] == "Alda GK 12 Grindavík ari Edit"
  })
}

test "an edit from a screen that's out of date doesn't give a boat back to its old skipper" {
  play(() => {
    Office { katla, saeunn, .. } = open_office()
    seen = copy katla.send(Server.fleet.list())[0].details
    _ = katla.send(Server.fleet.update(saeunn, Edit.of(seen, Details { ..seen, skipper_ids: [] })))
    renaming = Server.fleet.update(saeunn, Edit.of(seen, Details { ..seen, name: "Alda" }))
    expect katla.send(renaming) fails e and e.code == "changed_elsewhere"
  })
}

test "a boat's skippers have accounts, and are each listed once" {
  play(() => {
    Office { katla, saeunn, .. } = open_office()
    seen = copy katla.send(Server.fleet.list())[0].details
    for extra in ["nobody", seen.skipper_ids[0]] {
      changed = Details { ..seen, skipper_ids: seen.skipper_ids + [extra] }
      expect katla.send(Server.fleet.update(saeunn, Edit.of(seen, changed))) fails e
        and e.kind is :invalid
    }
  })
}

test "a skipper can't read or change the register" {
  play(() => {
    Office { katla, ari, saeunn, .. } = open_office()
    seen = copy katla.send(Server.fleet.list())[0].details
    changed = Details { ..seen, mark: "GK 13" }
    expect ari.send(Server.fleet.list()) fails e and e.kind is :forbidden
    expect ari.send(Server.fleet.register(changed)) fails e and e.kind is :forbidden
    expect ari.send(Server.fleet.update(saeunn, Edit.of(seen, changed))) fails e
      and e.kind is :forbidden
  })
}

test "a retired boat frees its mark, and leaves the board unless it's out or owes a report"
    with test_tabs {
  play(() => {
    Office { katla, tindur, .. } = busy_office()
    office.file_all(katla, tindur, ["unloading 02-27 09:00"])
    tab = katla.open_tab("/fleet")
    for mark in ["SH 27", "SU 118", "ÍS 307"] {
      tab.click("Edit {mark}")
      tab.click("Retire this boat")
      tab.click("Save")
    }

    expect tab.count(css(".badge", text: "Retired")) == 3
    _ = register(katla, "Nýja Bára", "SH 27")
    expect katla.send(Server.board.boats()).map(boat => boat.name)
      == ["Sæunn", "Tindur", "Dögg", "Hafdís", "Nýja Bára"]
  })
}

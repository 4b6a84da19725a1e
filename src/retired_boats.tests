// Telling a retired boat from the one that took its mark.
import calls { Edit }
import test_tabs { css }
import server/scenarios { TestClient }
import ./fleet { Details }
import ./main { play }
import ./office { Office, file_in_february, open_office, owed, register }

with scenarios, test_tabs

// Retires Sæunn, and returns the id of a new Sæunn GK 12 that has the same skipper.
pub fn replace_saeunn(clerk: TestClient, saeunn: Str) -> Text {
  seen = copy clerk.send(Server.fleet.list()).filter(it => it.id == saeunn)[0].details
  _ = clerk.send(Server.fleet.update(saeunn, Edit.of(seen, Details { ..seen, is_retired: true })))
  register(clerk, seen.name, seen.mark, seen.skipper_ids)
}

const new_name = "Sæunn GK 12"
const old_name = "Sæunn GK 12 Retired"

test "a retired boat says so, comes after its skipper's other, and still takes reports" {
  play(() => {
    Office { katla, ari, saeunn, .. } = open_office()
    for day in [1, 4] { file_in_february(ari, saeunn, day, [:departure]) }
    _ = replace_saeunn(katla, saeunn)
    (desk, bridge) = (katla.open_tab("/"), ari.open_tab("/"))
    expect bridge.texts(css("article h2")) == [new_name, old_name]
    expect desk.texts(css("tbody a")) == [old_name, new_name, "Tindur ÍS 307"]
    desk.visit("/owed")
    expect desk.texts(css("tbody a")) == [old_name; 3]

    bridge.visit("/boats/{saeunn}")
    expect bridge.texts(css("h1")) == [old_name]
    bridge.click("File a report")
    expect bridge.texts(css("dialog hgroup p")) == [old_name]
    bridge.click("Cancel")
    bridge.click(css(".owed li:first-child button"))
    expect bridge.texts(css("dialog hgroup > *")) == ["The missing heading home", old_name]
    bridge.type("Day", "2027-02-01")
    bridge.type("Time in Iceland", "14:00")
    bridge.click("File report")
    expect owed(ari, saeunn).size == 2
  })
}

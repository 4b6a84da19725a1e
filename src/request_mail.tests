import calls
import server/scenarios { Checkpoint, TestClient, checkpoint, kill, set_peer, start, wait }
import ./main { play }
import ./office { Office, ask_for_all, chased, file_in_february, open_office, register, wait_until }
import ./people { invited }
import ./requests { entry_count }
import ./fleet

with scenarios

// Sæunn left port on 1 February and again on the 8th, so she owes three reports.
pub fn office_with_a_hole() -> Office {
  opened = open_office()
  for day in [1, 8] {
    file_in_february(opened.ari, opened.saeunn, day, [:departure])
  }

  opened
}

// Who has been mailed, once there has been time for another try.
pub fn mailed(since: Checkpoint) -> List<Text> {
  wait(30m)
  since.outgoing_calls("MAIL").map(call => Text(call.text[5..].cut('@').0)).sorted()
}

fn edit_boat(clerk: TestClient, id: Str, change: fn(edit fleet.Details)) {
  seen = copy clerk.send(Server.fleet.list()).filter(it => it.id == id)[0].details
  var changed = copy seen
  change(edit changed)
  _ = clerk.send(Server.fleet.update(id, calls.Edit.of(seen, changed)))
}

test "the skipper gets one mail, with the boat, each report, the message and a link" {
  play(() => {
    (Office { katla, saeunn, .. }, since) = (office_with_a_hole(), checkpoint())
    ask_for_all(katla, saeunn, message: "Please ring us")
    expect mailed(since) == ["ari"]
    letter = copy since.outgoing_calls("MAIL")[0]
    expect letter.header("subject") == "Reports wanted from Sæunn GK 12"
    expect letter.body.lines() == [
      "The quota office asks for these reports from Sæunn GK 12. All times are Iceland's.",
      "",
      "- Headed home between 1 Feb 06:00 and 8 Feb 06:00. Due 3 Mar 09:00.",
      "- Arrived between 1 Feb 06:00 and 8 Feb 06:00. Due 3 Mar 09:00.",
      "- Finished unloading between 1 Feb 06:00 and 8 Feb 06:00. Due 3 Mar 09:00.",
      "",
      "Please ring us",
      "",
      "File them here:",
      "https://app.example/boats/{saeunn}",
    ]
  })
}

test "a second mail doesn't give a later time for a report that's already asked for" {
  play(() => {
    (Office { katla, ari, saeunn, .. }, since) = (office_with_a_hole(), checkpoint())
    ask_for_all(katla, saeunn, channel: :phone)
    file_in_february(ari, saeunn, 1, [:heading_home, :arrival])
    file_in_february(ari, saeunn, 8, [:heading_home])
    wait_until("03-04 09:00")
    expect mailed(since).is_empty()
    ask_for_all(katla, saeunn, due: "03-08 09:00")
    expect mailed(since) == ["ari"]
    expect since.outgoing_calls("MAIL")[0].body.lines().filter(it => it.starts_with("- ")) == [
      "- Finished unloading between 1 Feb 16:00 and 8 Feb 06:00. Overdue since 3 Mar 09:00.",
      "- Arrived after 8 Feb 14:00. Due 8 Mar 09:00.",
    ]
  })
}

test "a mail that fails is tried again, after a restart and however long the relay is down" {
  play(() => {
    (Office { katla, ari, saeunn, .. }, since) = (office_with_a_hole(), checkpoint())
    set_peer("smtp", :down)
    ask_for_all(katla, saeunn)
    expect mailed(since).is_empty() and chased(ari, saeunn) == ["due 3 Mar 09:00"; 3]
    kill()
    start([])
    wait(each(1m, 100h))
    set_peer("smtp", :ok)
    expect mailed(since) == ["ari"]
  })
}

test "a mail that's waiting doesn't go to someone who is off the boat or disabled, or once cancelled" {
  play(() => {
    Office { katla, saeunn, .. } = office_with_a_hole()
    (_, bo) = invited("bo")
    edit_boat(katla, saeunn, boat => boat.skipper_ids.push(bo))
    since = checkpoint()
    set_peer("smtp", :down)
    ask_for_all(katla, saeunn)
    wait(1m)
    event = each("taken off", "disabled", "cancelled")
    match event {
      "taken off" => edit_boat(katla, saeunn, boat => boat.skipper_ids.retain(id => id != bo))
      "disabled" => katla.send(Server.people.set_disabled(bo, true))
      else => katla.send(Server.requests.cancel(saeunn, 3, "He rang"))
    }

    set_peer("smtp", :ok)
    expect mailed(since) == if event == "cancelled" { [] } else { ["ari"] }
  })
}

test "asking by mail is refused if there's nobody to mail, and by phone isn't" {
  play(() => {
    (Office { katla, .. }, (_, bo)) = (open_office(), invited("bo"))
    boat_id = register(katla, "Bára", "SH 27", if each(true, false) { [bo] } else { [] })
    katla.send(Server.people.set_disabled(bo, true))
    file_in_february(katla, boat_id, 1, [:heading_home])
    since = checkpoint()
    expect ask_for_all(katla, boat_id) fails e and e.message.starts_with("This boat has no skipper")
    ask_for_all(katla, boat_id, channel: :phone)
    expect mailed(since).is_empty() and entry_count(katla, boat_id) == 2
  })
}

test "asking by mail is refused if the site can't send any, and by phone isn't" {
  play(() => {
    Office { katla, saeunn, .. } = office_with_a_hole()
    start([each("MAIL_FROM=", "SITE_URL=")])
    expect ask_for_all(katla, saeunn) fails e and e.message == "This site can't send email yet."
    ask_for_all(katla, saeunn, channel: :phone)
    expect entry_count(katla, saeunn) == 3
  })
}

test "no name or message keeps a mail from being sent, or sends it elsewhere" {
  play(() => {
    Office { katla, saeunn, .. } = office_with_a_hole()
    odd: state.Name =
      each("A\r\nBcc: eve@example.com", "A\u{0}\u{7f}\u{1b}", "A\n.\n\r", "A\u{85}\u{2028}=?")
    edit_boat(katla, saeunn, boat => { boat.name = odd })
    since = checkpoint()
    ask_for_all(katla, saeunn, message: logbook.Message.of(odd) else panic("that's short"))
    expect mailed(since) == ["ari"]
  })
}

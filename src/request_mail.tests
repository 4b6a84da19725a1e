import calls
import tasks
import server/scenarios { checkpoint, kill, set_peer, start, wait }
import ./main { play }
import ./office {
  Office, ask_for_all, chased, edit_boat, entry_count, february, file_day, mailed,
  office_with_a_hole, open_office, register, retire, terms_for, wait_until, wanted_from,
}
import ./people { invited }
import ./requests { Round }
import ./board

with scenarios

test "the skipper gets one mail, with the boat, each report, the message and a link" {
  play(() => {
    (Office { katla, saeunn, .. }, since) = (office_with_a_hole(), checkpoint())
    ask_for_all(katla, saeunn, message: "Please ring us")
    expect mailed(since) == ["ari"]
    letter = copy since.outgoing_calls("MAIL")[0]
    expect letter.header("subject") == "Reports wanted from Sæunn GK 12"
    expect letter.body.lines() == [
      "The quota office asks for these reports from Sæunn GK 12. All times are Iceland's.",
      "",
      "- Headed home between 1 Feb 06:00 and 8 Feb 06:00. Due 3 Mar 09:00.",
      "- Arrived between 1 Feb 06:00 and 8 Feb 06:00. Due 3 Mar 09:00.",
      "- Finished unloading between 1 Feb 06:00 and 8 Feb 06:00. Due 3 Mar 09:00.",
      "",
      "Please ring us",
      "",
      "File them here:",
      "https://app.example/boats/{saeunn}",
    ]
  })
}

test "a second mail doesn't give a later time for a report that's already asked for" {
  play(() => {
    (Office { katla, ari, saeunn, .. }, since) = (office_with_a_hole(), checkpoint())
    ask_for_all(katla, saeunn, channel: :phone)
    file_day(ari, saeunn, february(1), [:heading_home, :arrival])
    file_day(ari, saeunn, february(8), [:heading_home])
    wait_until("03-04 09:00")
    expect mailed(since).is_empty()
    ask_for_all(katla, saeunn, due: "03-08 09:00")
    expect mailed(since) == ["ari"]
    expect since.outgoing_calls("MAIL")[0].body.lines().filter(it => it.starts_with("- ")) == [
      "- Finished unloading between 1 Feb 16:00 and 8 Feb 06:00. Overdue since 3 Mar 09:00.",
      "- Arrived after 8 Feb 14:00. Due 8 Mar 09:00.",
    ]
  })
}

test "a mail that fails is tried again, after a restart and however long the relay is down" {
  play(() => {
    (Office { katla, ari, saeunn, .. }, since) = (office_with_a_hole(), checkpoint())
    set_peer("smtp", :down)
    ask_for_all(katla, saeunn)
    expect mailed(since).is_empty() and chased(ari, saeunn) == ["due 3 Mar 09:00"; 3]
    kill()
    start([])
    wait(each(1m, 100h))
    set_peer("smtp", :ok)
    expect mailed(since) == ["ari"]
  })
}

test "a mail that's waiting doesn't go to someone who is off the boat or disabled, or once cancelled" {
  play(() => {
    Office { katla, saeunn, .. } = office_with_a_hole()
    (_, bo) = invited("bo")
    edit_boat(katla, saeunn, boat => boat.skipper_ids.push(bo))
    since = checkpoint()
    set_peer("smtp", :down)
    ask_for_all(katla, saeunn)
    wait(1m)
    event = each("taken off", "disabled", "cancelled")
    match event {
      "taken off" => edit_boat(katla, saeunn, boat => boat.skipper_ids.retain(id => id != bo))
      "disabled" => katla.send(Server.people.set_disabled(bo, true))
      else => katla.send(Server.requests.cancel(saeunn, 3, "He rang"))
    }

    set_peer("smtp", :ok)
    expect mailed(since) == if event == "cancelled" { [] } else { ["ari"] }
  })
}

test "a skipper who is taken off the boat while the relay is down gets no mail" {
  play(() => {
    (Office { katla, saeunn, .. }, since) = (office_with_a_hole(), checkpoint())
    set_peer("smtp", :down)
    ask_for_all(katla, saeunn)
    wait(1s)
    edit_boat(katla, saeunn, boat => boat.skipper_ids.clear())
    set_peer("smtp", :ok)
    expect mailed(since).is_empty() and chased(katla, saeunn) == ["due 3 Mar 09:00"; 3]
  })
}

test "whatever goes wrong, a skipper is mailed just when the request is saved" {
  play(() => {
    (Office { katla, saeunn, .. }, since) = (office_with_a_hole(), checkpoint())
    asking =
      Server.requests.ask(saeunn, wanted_from(katla, saeunn), :mail, terms_for("03-03 09:00"))
    simulate(() => {
      _ = katla.post_call(asking)
      wait(2s)
    })

    expect mailed(since).has("ari") == (entry_count(katla, saeunn) == 3)
  })
}

test "asking by mail is refused if there's nobody to mail, and by phone isn't" {
  play(() => {
    (Office { katla, .. }, (_, bo)) = (open_office(), invited("bo"))
    boat_id = register(katla, "Bára", "SH 27", if each(true, false) { [bo] } else { [] })
    katla.send(Server.people.set_disabled(bo, true))
    file_day(katla, boat_id, february(1), [:heading_home])
    since = checkpoint()
    expect ask_for_all(katla, boat_id) fails e and e.message.starts_with("This boat has no skipper")
    ask_for_all(katla, boat_id, channel: :phone)
    expect mailed(since).is_empty() and entry_count(katla, boat_id) == 2
  })
}

test "asking by mail is refused if the site can't send any, and by phone isn't" {
  play(() => {
    Office { katla, saeunn, .. } = office_with_a_hole()
    start([each("MAIL_FROM=", "SITE_URL=")])
    expect ask_for_all(katla, saeunn) fails e and e.message == "This site can't send email yet."
    expect katla.send(Server.requests.ask_all(terms_for("03-03 09:00"))) fails e
      and e.message == "This site can't send email yet."
    ask_for_all(katla, saeunn, channel: :phone)
    expect entry_count(katla, saeunn) == 3
  })
}

test "no name or message keeps a mail from being sent, or sends it elsewhere" {
  play(() => {
    Office { katla, saeunn, .. } = office_with_a_hole()
    odd: state.Name =
      each("A\r\nBcc: eve@example.com", "A\u{0}\u{7f}\u{1b}", "A\n.\n\r", "A\u{85}\u{2028}=?")
    edit_boat(katla, saeunn, boat => { boat.name = odd })
    since = checkpoint()
    ask_for_all(katla, saeunn, message: logbook.Message.of(odd) else panic("that's short"))
    expect mailed(since) == ["ari"]
  })
}

// ## Ask all

test "ask all asks each boat that has a report not asked for, and names those it can't mail" {
  play(() => {
    Office { katla, ari, saeunn: b, tindur: d, .. } = open_office()
    [(_, anna), (_, axel), (_, cecil)] =
      ["anna", "axel", "cecil"].map(name => invited(name)) else panic("three were invited")
    (a, c) = (register(katla, "Alda", "A 1", [anna, axel]), register(katla, "Cora", "C 3", [cecil]))
    for id in [a, b, c] {
      file_day(katla, id, february(1), [:departure, :arrival, :unloading])
    }

    file_day(katla, d, february(1), [:departure])
    ask_for_all(katla, b, due: "03-05 09:00", channel: :phone)
    katla.send(Server.people.set_disabled(cecil, true))

    (since, terms) = (checkpoint(), terms_for("03-03 09:00", message: "Please ring us"))
    expect ari.send(Server.requests.ask_all(terms)) fails e and e.kind is :forbidden
    expect katla.send(Server.requests.ask_all(terms_for("03-01 08:00"))) fails e
      and e.message.starts_with("The due time has to be in the future.")
    expect katla.send(Server.requests.ask_all(terms)) == Round { asked: 1, skipped: ["Cora C 3"] }
    expect mailed(since) == ["anna", "axel"]
    expect since.outgoing_calls("MAIL").all(call => call.body.contains("Please ring us"))
    expect [a, b, c, d].map(id => entry_count(katla, id)) == [4, 4, 3, 1]
    expect [a, b, c].flat_map(id => chased(katla, id))
      == ["due 3 Mar 09:00", "due 5 Mar 09:00", "not asked"]

    expect ask_for_all(katla, c) fails e and e.message.starts_with("This boat has no skipper")
    ask_for_all(katla, c, channel: :phone)
    expect ask_for_all(katla, d) fails e and e.message.starts_with("No report is wanted")
    expect katla.send(Server.requests.ask_all(terms)) == Round {}
  })
}

test "ask all lists all that's wanted from a boat, when just its quiet report isn't asked for" {
  play(() => {
    Office { katla, ari, saeunn, .. } = office_with_a_hole()
    ask_for_all(katla, saeunn)
    file_day(ari, saeunn, february(8), [:heading_home])
    expect katla.send(Server.requests.ask_all(terms_for("03-08 09:00"))) == Round { asked: 1 }
    expect ari.send(Server.board.boats())[0].asked.map(it => it.requests.size) == [2, 2, 2, 1]
    expect chased(ari, saeunn)[2..] == ["due 3 Mar 09:00", "quiet arrival, due 8 Mar 09:00"]
  })
}

test "ask all reaches retired boats, and neither its mail nor its list says that they're retired" {
  play(() => {
    Office { katla, saeunn, .. } = open_office()
    for id in [saeunn, register(katla, "Bára", "SH 27")] {
      for day in [1, 4] { file_day(katla, id, february(day), [:departure]) }
      retire(katla, id)
    }

    since = checkpoint()
    expect katla.send(Server.requests.ask_all(terms_for("03-03 09:00")))
      == Round { asked: 1, skipped: ["Bára SH 27"] }
    expect mailed(since) == ["ari"]
    letter = copy since.outgoing_calls("MAIL")[0]
    expect letter.header("subject") == "Reports wanted from Sæunn GK 12"
    expect not letter.body.contains("Retired")
  })
}

// README.md gives this as a limit.
test "ask all counts a boat as asked even if its skipper has only been invited" {
  play(() => {
    Office { katla, .. } = open_office()
    katla.send(Server.people.invite("bo", "bo@example.com", :skipper))
    invitees = katla.send(Server.people.list()).filter(it => it.is_invited).map(it => it.id)
    bara = register(katla, "Bára", "SH 27", invitees)
    for day in [1, 4] { file_day(katla, bara, february(day), [:departure]) }
    wait(1m)  // for the invitation to go
    since = checkpoint()
    expect katla.send(Server.requests.ask_all(terms_for("03-03 09:00"))) == Round { asked: 1 }
    expect mailed(since) == ["bo"]
    expect since.outgoing_calls("MAIL")[0].header("subject") == "Reports wanted from Bára SH 27"
  })
}

test "if two clerks ask all at once, each skipper is asked once" {
  play(() => {
    Office { katla, saeunn, .. } = office_with_a_hole()
    (clerks, since) = ([copy katla, invited("kari", :clerk).0], checkpoint())
    simulate(only: [], () => {
      rounds = tasks.map_index(2, i => {
        clerks[i].post_call(Server.requests.ask_all(terms_for("03-03 09:00"))).int_at("asked")
      })

      expect rounds.sorted() == [0, 1]
    })

    expect mailed(since) == ["ari"] and entry_count(katla, saeunn) == 3
  })
}

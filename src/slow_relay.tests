// A relay that the test plays line by line, so that things can happen partway through a mail.
import server/scenarios { checkpoint, kill, listen_at, mail_relay_address, start, wait, write }
import ../share/asking { Channel }
import ./main { play }
import ./office { Office, ask_for_all, edit_boat, mailed, office_with_a_hole, retire }
import ./fleet
import ./people
import ./requests

with scenarios

// Restarts the server with this relay in place of the usual one.
fn take_over_relay() {
  listen_at("relay", 2525)
  start(["SMTP=127.0.0.1:2525"])
}

// Gives one answer, and returns what the server says next.
fn answer(line: Str) -> Text {
  write("relay", "{line}\r\n", 2s).map(reply => reply.body).join("")
}

// The relay's answers, until it has been sent DATA.
const opening: [Str] = ["220 relay", "250 relay", "250 sender ok", "250 recipient ok"]

// A relay takes a mail only if it ends with this.
const end_of_text = "\r\n.\r\n"

// Who is mailed after a restart with the usual relay.
fn mailed_after_restart() -> List<Text> {
  since = checkpoint()
  kill()
  start(["SMTP={mail_relay_address("smtp")}"])
  mailed(since)
}

test "a request that's cancelled while the relay has yet to answer DATA is never mailed" {
  play(() => {
    Office { katla, saeunn, .. } = office_with_a_hole()
    retire(katla, saeunn)
    take_over_relay()
    ask_for_all(katla, saeunn)
    expect opening.map(answer).last() == "DATA\r\n"
    katla.send(Server.requests.cancel(saeunn, 3, "He rang"))
    wait(25s)
    expect not answer("354 go ahead").contains(end_of_text)
    expect mailed_after_restart().is_empty()
  })
}

type Event = nothing | other_cancelled | cancelled | taken_off | disabled

test "a mail goes just if it's still wanted, whichever of the relay's answers it was waiting for" {
  set_time_limit(2m)
  play(() => {
    Office { katla, saeunn, .. } = office_with_a_hole()
    ari_id = copy katla.send(Server.fleet.list())[0].details.skipper_ids[0]
    take_over_relay()
    for channel in [Channel.phone, :mail] { ask_for_all(katla, saeunn, channel: channel) }
    (answered, event) = (each(0..=opening.size), each(Event.all))
    for line in opening[..answered] { _ = answer(line) }
    match event {
      :nothing => {}
      :other_cancelled => katla.send(Server.requests.cancel(saeunn, 3, "He rang"))
      :cancelled => katla.send(Server.requests.cancel(saeunn, 4, "He rang"))
      :taken_off => edit_boat(katla, saeunn, boat => boat.skipper_ids.clear())
      :disabled => katla.send(Server.people.set_disabled(ari_id, true))
    }

    for line in opening[answered..] { _ = answer(line) }
    is_wanted = event is :nothing | :other_cancelled
    expect answer("354 go ahead").contains(end_of_text) == is_wanted

    // The relay hasn't said that it took the mail, so one that's wanted is tried again.
    expect mailed_after_restart() == if is_wanted { ["ari"] } else { [] }
  })
}

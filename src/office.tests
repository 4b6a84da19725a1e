// The small office that the scenes start from.
import time
import server/scenarios { TestClient, wait }
import ../share/asking { Channel }
import ../share/steps { Gap, Step }
import ../share/wording
import ./fleet { Details }
import ./people { invited }
import ./reports { Filing }
import ./requests { Terms }
import ./history
import ./logbook

// Katla is a clerk. Ari is the skipper of Sæunn, and Birna of Tindur.
pub data Office {
  katla: TestClient,
  ari: TestClient,
  birna: TestClient,
  saeunn: Text,
  tindur: Text,
}

pub fn open_office() -> Office {
  (katla, _) = invited("katla", :clerk)
  ((ari, ari_id), (birna, birna_id)) = (invited("ari"), invited("birna"))
  saeunn = register(katla, "Sæunn", "GK 12", [ari_id])
  tindur = register(katla, "Tindur", "ÍS 307", [birna_id])
  Office { katla, ari, birna, saeunn, tindur }
}

// The same after a week's fishing, with three more boats. Sæunn owes three reports, and Tindur one.
pub fn busy_office() -> Office {
  opened = open_office()
  Office { katla, ari, birna, saeunn, tindur } = opened
  file_all(ari, saeunn, [
    "departure 02-21 09:00",
    "heading_home 02-23 09:00",
    "arrival 02-23 21:00",
    "unloading 02-24 03:00",
    "departure 02-28 09:00",
    "departure 02-25 09:00",
  ])
  file_all(birna, tindur, ["arrival 02-27 03:00", "departure 02-24 04:30"])
  file_all(katla, register(katla, "Bára", "SH 27"), [
    "departure 02-27 05:00",
    "heading_home 02-27 15:00",
    "arrival 02-27 18:00",
    "unloading 02-27 21:00",
  ])
  file_all(katla, register(katla, "Dögg", "SU 118"), ["departure 02-24 05:00"])
  _ = register(katla, "Hafdís", "VE 4")
  opened
}

pub fn register(clerk: TestClient, name: Str, mark: Str, skipper_ids: List<Text> = []) -> Text {
  clerk.send(Server.fleet.register(Details { name, mark, home_port: "Grindavík", skipper_ids }))
}

// Reads a time such as "02-20 06:00". A scene starts on 2027-03-01, just after 09:00.
pub fn at(text: Str, year: Int = 2027) -> Filing {
  Filing {
    day: time.Date.parse("{year.zero_pad(4)}-{text[..5]}") else panic("that isn't a day"),
    time: time.TimeOfDay.parse(text[6..]) else panic("that isn't a time"),
  }
}

pub fn moment(text: Str) -> Moment { at(text).day.at(at(text).time) }

pub fn wait_until(text: Str) { wait(moment(text) - Clock.now()) }

// What the form would warn that this report leaves missing.
pub fn warning_for(who: TestClient, boat_id: Str, step: Step, filing: Filing) -> List<Gap> {
  effect = who.send(Server.reports.preview(boat_id, step, filing.day.at(filing.time)))
  if effect is some(:leaves_missing(skipped)) { skipped } else { [] }
}

// Files reports that are written as "departure 02-20 06:00", in the order that they're given.
pub fn file_all(who: TestClient, boat_id: Str, lines: List<Text>, year: Int = 2027) {
  for line in lines {
    (name, some(when)) = line.cut(' ') else panic("that has no time")
    step = Step.from_name(name) else panic("that isn't a step")
    warning = warning_for(who, boat_id, step, at(when, year: year))
    who.send(Server.reports.file(boat_id, warning, step, at(when, year: year)))
  }
}

table usual_time(step: Step) -> Str {
  :departure    => "06:00"
  :heading_home => "14:00"
  :arrival      => "16:00"
  :unloading    => "18:00"
}

// Files these steps for one day of June 2026.
pub fn file_day(who: TestClient, boat_id: Str, day: Int, taken: [Step]) {
  lines = taken.map(step => "{step.name} 06-{day.zero_pad(2)} {usual_time(step)}")
  file_all(who, boat_id, lines, year: 2026)
}

pub fn file_in_february(who: TestClient, boat_id: Str, day: Int, taken: [Step]) {
  file_all(who, boat_id, taken.map(step => "{step.name} 02-{day.zero_pad(2)} {usual_time(step)}"))
}

// The reports that a boat owes, oldest first.
pub fn owed(who: TestClient, boat_id: Str) -> List<Gap> {
  who.send(Server.history.trip_page(boat_id, 1)).boat.holes.flat_map(hole => hole.gaps)
}

// What the office is following for one boat. `in_doubt` has those trips' numbers.
pub data Followed { trips: Int, owed: Int = 0, in_doubt: List<Int> = [] }

pub fn followed(who: TestClient, boat_id: Str) -> Followed {
  page = who.send(Server.history.trip_page(boat_id, 1))
  Followed {
    trips: page.trips.first()?.number else 0,
    owed: page.boat.holes.sum(hole => hole.gaps.size),
    in_doubt: page.boat.doubts.map(doubt => doubt.trip),
  }
}

pub fn wanted_from(who: TestClient, boat_id: Str) -> List<Gap> {
  var gaps = owed(who, boat_id)
  if who.send(Server.history.trip_page(boat_id, 1)).boat.quiet is some(gap) { gaps.push(gap) }
  gaps
}

pub fn terms_for(due: Str, message: logbook.Message = "") -> Terms {
  Terms { day: at(due).day, time: at(due).time, message }
}

pub fn ask_for_all(
  clerk: TestClient,
  boat_id: Str,
  due: Str = "03-03 09:00",
  channel: Channel = :mail,
  message: logbook.Message = "",
) {
  clerk.send(
    Server.requests.ask(
      boat_id,
      wanted_from(clerk, boat_id),
      channel,
      terms_for(due, message: message),
    )
  )
}

// What the server says of each report that's wanted, as in "quiet arrival, due 3 Mar 09:00".
pub fn chased(who: TestClient, boat_id: Str) -> List<Text> {
  boat = who.send(Server.history.trip_page(boat_id, 1)).boat
  wanted_from(who, boat_id).map(gap => {
    quiet = if boat.quiet == gap { "quiet {gap.step.noun}, " } else { "" }
    asked = boat.asked.first_where(it => it.gap == gap) else return "{quiet}not asked"
    "{quiet}{if asked.is_overdue { "overdue" } else { "due" }} {wording.moment(asked.due, asked.due)}"
  })
}

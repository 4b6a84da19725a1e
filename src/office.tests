// What the scenes share: the offices that they start from, and the things that people do and read.
// A helper that more than one file of tests needs belongs here.
import calls { Edit }
import test_tabs { BrowserTab }
import time
import extra/data_table
import server/scenarios { Checkpoint, TestClient, wait }
import ../share/asking { Channel }
import ../share/steps { Gap, Span, Step }
import ../share/wording
import ./corrections { Amendment, OwedChange }
import ./fleet { Details }
import ./history { ShownReport }
import ./people { invited }
import ./reports { Filing }
import ./requests { Terms }
import ./excuses
import ./log_lines
import ./logbook

// ## Offices to start from

// Katla is a clerk. Ari is the skipper of Sæunn, and Birna of Tindur.
pub data Office {
  katla: TestClient,
  ari: TestClient,
  birna: TestClient,
  saeunn: Text,
  tindur: Text,
}

pub fn open_office() -> Office {
  (katla, _) = invited("katla", :clerk)
  ((ari, ari_id), (birna, birna_id)) = (invited("ari"), invited("birna"))
  saeunn = register(katla, "Sæunn", "GK 12", [ari_id])
  tindur = register(katla, "Tindur", "ÍS 307", [birna_id])
  Office { katla, ari, birna, saeunn, tindur }
}

// The same after a week's fishing, with three more boats. Sæunn owes three reports, and Tindur one.
pub fn busy_office() -> Office {
  opened = open_office()
  Office { katla, ari, birna, saeunn, tindur } = opened
  file_all(ari, saeunn, [
    "departure 02-21 09:00",
    "heading_home 02-23 09:00",
    "arrival 02-23 21:00",
    "unloading 02-24 03:00",
    "departure 02-28 09:00",
    "departure 02-25 09:00",
  ])
  file_all(birna, tindur, ["arrival 02-27 03:00", "departure 02-24 04:30"])
  file_all(katla, register(katla, "Bára", "SH 27"), [
    "departure 02-27 05:00",
    "heading_home 02-27 15:00",
    "arrival 02-27 18:00",
    "unloading 02-27 21:00",
  ])
  file_all(katla, register(katla, "Dögg", "SU 118"), ["departure 02-24 05:00"])
  _ = register(katla, "Hafdís", "VE 4")
  opened
}

// Sæunn left port on 1 February and again on the 8th, so she owes three reports.
pub fn office_with_a_hole() -> Office {
  opened = open_office()
  for day in [1, 8] {
    file_day(opened.ari, opened.saeunn, february(day), [:departure])
  }

  opened
}

// Sæunn came home empty on that day, by excuse no. 4.
pub fn office_with_an_empty_trip(day: time.Date) -> Office {
  opened = open_office()
  come_home_empty(opened.ari, opened.katla, opened.saeunn, day)
  opened
}

// She came home empty on 1 June, and her next report is an unloading on the 8th.
pub fn office_with_a_doubt() -> Office {
  opened = office_with_an_empty_trip(june(1))
  file_day(opened.ari, opened.saeunn, june(8), [:unloading])
  opened
}

// ## Times

// Reads a time such as "02-20 06:00". A scene starts on 2027-03-01, just after 09:00.
pub fn at(text: Str, year: Int = 2027) -> Filing {
  Filing {
    day: time.Date.parse("{year.zero_pad(4)}-{text[..5]}") else panic("that isn't a day"),
    time: time.TimeOfDay.parse(text[6..]) else panic("that isn't a time"),
  }
}

pub fn moment(text: Str) -> Moment { at(text).day.at(at(text).time) }

pub fn wait_until(text: Str) { wait(moment(text) - Clock.now()) }

// A day of the month before a scene, and one of the year before, which is shown with its year.
pub fn february(day: Int) -> time.Date { at("02-{day.zero_pad(2)} 00:00").day }
pub fn june(day: Int) -> time.Date { at("06-{day.zero_pad(2)} 00:00", year: 2026).day }

table usual_time(step: Step) -> Str {
  :departure    => "06:00"
  :heading_home => "14:00"
  :arrival      => "16:00"
  :unloading    => "18:00"
}

// ## The fleet

pub fn register(clerk: TestClient, name: Str, mark: Str, skipper_ids: List<Text> = []) -> Text {
  clerk.send(Server.fleet.register(Details { name, mark, home_port: "Grindavík", skipper_ids }))
}

// Returns the boat's details from before the change.
pub fn edit_boat(clerk: TestClient, id: Str, change: fn(edit Details)) -> ignorable Details {
  seen = copy clerk.send(Server.fleet.list()).filter(it => it.id == id)[0].details
  var changed = copy seen
  change(edit changed)
  _ = clerk.send(Server.fleet.update(id, Edit.of(seen, changed)))
  seen
}

pub fn retire(clerk: TestClient, id: Str) -> ignorable Details {
  edit_boat(clerk, id, boat => { boat.is_retired = true })
}

// ## Filing and excusing

// What the form would warn that this report leaves missing.
pub fn warning_for(who: TestClient, boat_id: Str, step: Step, filing: Filing) -> List<Gap> {
  effect = who.send(Server.reports.preview(boat_id, step, filing.day.at(filing.time)))
  if effect is some(:leaves_missing(skipped)) { skipped } else { [] }
}

// Files reports that are written as "departure 02-20 06:00", in the order that they're given.
pub fn file_all(who: TestClient, boat_id: Str, lines: List<Text>, year: Int = 2027) {
  for line in lines {
    (name, some(when)) = line.cut(' ') else panic("that has no time")
    step = Step.from_name(name) else panic("that isn't a step")
    warning = warning_for(who, boat_id, step, at(when, year: year))
    who.send(Server.reports.file(boat_id, warning, step, at(when, year: year)))
  }
}

// Files these steps for one day, at their usual times.
pub fn file_day(who: TestClient, boat_id: Str, day: time.Date, taken: [Step]) {
  when = "{day.month.zero_pad(2)}-{day.day.zero_pad(2)}"
  file_all(who, boat_id, taken.map(step => "{step.name} {when} {usual_time(step)}"), year: day.year)
}

// Files a trip as far as its arrival, and excuses its unloading.
pub fn come_home_empty(skipper: TestClient, clerk: TestClient, boat_id: Str, day: time.Date) {
  file_day(skipper, boat_id, day, [:departure, :heading_home, :arrival])
  arrived = day.at(time.TimeOfDay.parse(usual_time(:arrival)) else never)
  gap = Gap { step: :unloading, span: Span { after: arrived, before: none } }
  clerk.send(Server.excuses.grant(boat_id, gap, "Came home empty"))
}

pub fn revoke_by_form(tab: BrowserTab, button: Str) {
  tab.click(button)
  tab.type("Reason", "The scales weighed 400 kg")
  tab.click("Revoke it")
}

// ## Withdrawing and correcting

// What a skipper is told if it needs a clerk.
pub const withdrawal_refusal = "Only a clerk can withdraw this report, since that would clear something the office is following. Ask the office."
pub const correction_refusal = "Only a clerk can make this correction, since it could change something the office is following. Ask the office."

pub fn amendment_for(when: Str, year: Int = 2027) -> Amendment {
  Amendment { day: at(when, year: year).day, time: at(when, year: year).time, reason: "A slip" }
}

// The report as its trip shows it.
pub fn report_no(who: TestClient, boat_id: Str, number: Int) -> ShownReport {
  for stage in who.send(Server.history.trip_page(boat_id, 1)).trips.flat_map(it => it.stages) {
    if stage is :reported(report) and report.signature.number == number { return report }
  }

  panic("no trip has that report")
}

pub fn change_for(who: TestClient, boat_id: Str, number: Int, when: Str) -> OwedChange {
  who.send(Server.corrections.preview(boat_id, number, moment(when))) else OwedChange {}
}

// Corrects a report as it now stands, and accepts what the form shows.
pub fn correct_to(who: TestClient, boat_id: Str, number: Int, when: Str) {
  (seen, shown) = (report_no(who, boat_id, number), change_for(who, boat_id, number, when))
  who.send(Server.corrections.correct(boat_id, number, seen.at, shown, amendment_for(when)))
}

// ## Asking

pub fn terms_for(due: Str, message: logbook.Message = "") -> Terms {
  Terms { day: at(due).day, time: at(due).time, message }
}

pub fn ask_for_all(
  clerk: TestClient,
  boat_id: Str,
  due: Str = "03-03 09:00",
  channel: Channel = :mail,
  message: logbook.Message = "",
) {
  clerk.send(
    Server.requests.ask(
      boat_id,
      wanted_from(clerk, boat_id),
      channel,
      terms_for(due, message: message),
    )
  )
}

// Who has been mailed, once there has been time for another try.
pub fn mailed(since: Checkpoint) -> List<Text> {
  wait(30m)
  since.outgoing_calls("MAIL").map(call => Text(call.text[5..].cut('@').0)).sorted()
}

// ## Reading back

pub fn entry_count(who: TestClient, boat_id: Str) -> Int {
  who.send(Server.log_lines.list(boat_id, data_table.Query {})).total
}

// The reports that a boat owes, oldest first.
pub fn owed(who: TestClient, boat_id: Str) -> List<Gap> {
  who.send(Server.history.trip_page(boat_id, 1)).boat.holes.flat_map(hole => hole.gaps)
}

// What the office is following for one boat. `in_doubt` has those trips' numbers.
pub data Followed { trips: Int, owed: Int = 0, in_doubt: List<Int> = [] }

pub fn followed(who: TestClient, boat_id: Str) -> Followed {
  page = who.send(Server.history.trip_page(boat_id, 1))
  Followed {
    trips: page.trips.first()?.number else 0,
    owed: page.boat.holes.sum(hole => hole.gaps.size),
    in_doubt: page.boat.doubts.map(doubt => doubt.trip),
  }
}

pub fn wanted_from(who: TestClient, boat_id: Str) -> List<Gap> {
  var gaps = owed(who, boat_id)
  if who.send(Server.history.trip_page(boat_id, 1)).boat.quiet is some(gap) { gaps.push(gap) }
  gaps
}

// What the server says of each report that's wanted, as in "quiet arrival, due 3 Mar 09:00".
pub fn chased(who: TestClient, boat_id: Str) -> List<Text> {
  boat = who.send(Server.history.trip_page(boat_id, 1)).boat
  wanted_from(who, boat_id).map(gap => {
    quiet = if boat.quiet == gap { "quiet {gap.step.noun}, " } else { "" }
    asked = boat.asked.first_where(it => it.gap == gap) else return "{quiet}not asked"
    "{quiet}{if asked.is_overdue { "overdue" } else { "due" }} {wording.moment(asked.due, asked.due)}"
  })
}

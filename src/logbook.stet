// A boat's logbook has everything that anyone has said about it, in the order that they said it.
// It's only ever added to, and the trips and the gaps are worked out from it each time.
import ../share/asking { Channel }
import ../share/reasons { is_visible }
import ../share/steps { Gap, Step }
import ./logbook_spec {
  corrected_time, is_numbered, is_sound, is_taken_back, moved, standing_excuses, standing_reports,
  standing_requests,
}
import ./timeline { CheckIn }
import ./timeline_spec { have_own_times }

pub type Note = Text where it.char_count() <= 300, "Keep the note to 300 characters."

pub type Reason = Text
  where not it.is_blank() and it.char_count() <= 300, "Give a reason, in up to 300 characters."

// What a mutation takes. Reason asks for less, so that entries which are already saved still load.
pub type NewReason = Reason where is_visible(it), "Give a reason, in up to 300 characters."

pub data Report { step: Step, happened_at: Moment, note: Note = "" }

// A late report can split a trip or change its number. So an excuse names its trip by `beside`, the
// number of that trip's nearest report, and keeps the gap as the clerk saw it.
pub data Excuse { gap: Gap, beside: Int, reason: Reason }

// An excuse that hasn't been revoked, whether or not it applies. `number` is its place in the
// boat's logbook.
pub data OpenExcuse { number: Int, excuse: Excuse }

pub type Message = Text where it.char_count() <= 300, "Keep the message to 300 characters."

// `gaps` is the reports that were wanted, as the clerk saw them.
pub data Request { gaps: List<Gap>, due: Moment, message: Message = "", channel: Channel }

// A request that hasn't been cancelled. `number` is its place in the boat's logbook.
pub data OpenRequest { number: Int, made_at: Moment, request: Request }

// Takes back the earlier entry that has this number.
pub data Retraction { number: Int, reason: Reason }

// Gives a new time to the earlier report that has this number. `from` is the time that it replaces.
pub data Correction { number: Int, from: Moment, to: Moment, reason: Reason }

pub type Act =
  | report(Report)
  | withdrawal(Retraction)
  | excuse(Excuse)
  | revocation(Retraction)
  | request(Request)
  | cancellation(Retraction)
  | correction(Correction)

// A boat's entries are numbered from 1.
pub data Entry { number: Int, author_id: Text, written_at: Moment, act: Act }

// A device's clock may be this far ahead of the server's.
const clock_allowance = 5m

pub fn is_in_future(at: Moment, now: Moment) -> Bool { at > now + clock_allowance }

pub data Logbook { entries: List<Entry> }

pub fn Logbook.entry(self, number: Int) -> read Entry? {
  if number < 1 { none } else { @entries.get(number - 1) }
}

// The reports that haven't been withdrawn, at their latest times, in the order that they came in.
pub fn Logbook.check_ins(self) -> List<CheckIn> {
  claim result == standing_reports(self)
  claim if is_numbered(self) { result.all_distinct(check_in => check_in.number) }

  // This is what the timeline's proofs assume.
  claim if is_sound(self) { have_own_times(result) }

  (retracted, corrected) = (@retracted(), @corrected_times())
  @entries.filter_map(entry => {
    :report(report) = entry.act else return none
    if retracted.has(entry.number) { return none }
    at = corrected.get(entry.number) else report.happened_at
    some(CheckIn { number: entry.number, step: report.step, at })
  })
}

// The same reports, as they would be once the one that has this number is corrected.
pub fn with_time(check_ins: [CheckIn], number: Int, at: Moment) -> List<CheckIn> {
  claim result == moved(check_ins, number, at)

  check_ins.map(it => CheckIn { ..it, at: if it.number == number { at } else { it.at } })
}

// The latest time of each report that has been corrected, by its number.
pub fn Logbook.corrected_times(self) -> Map<Int, Moment> {
  claim every number: Int { result.get(number) == corrected_time(@entries, number) }

  var times = Map<Int, Moment>()
  for done, entry in @entries {
    invariant every number: Int {
      times.get(number) == corrected_time(@entries[..done], number)
    }

    if entry.act is :correction(correction) { times[correction.number] = correction.to }
  }

  times
}

pub fn Logbook.in_same_minute(self, at: Moment) -> List<CheckIn> {
  @check_ins().filter(other => other.at.round_down(1m) == at.round_down(1m))
}

// The excuses that haven't been revoked, in the order that they were given.
pub fn Logbook.excuses(self) -> List<OpenExcuse> {
  claim result == standing_excuses(self)
  claim if is_numbered(self) { result.all_distinct(given => given.number) }

  retracted = @retracted()
  @entries.filter_map(entry => {
    :excuse(excuse) = entry.act else return none
    if retracted.has(entry.number) { return none }
    some(OpenExcuse { number: entry.number, excuse })
  })
}

// The requests that haven't been cancelled, in the order that they were made.
pub fn Logbook.requests(self) -> List<OpenRequest> {
  claim result == standing_requests(self)

  retracted = @retracted()
  @entries.filter_map(entry => {
    :request(request) = entry.act else return none
    if retracted.has(entry.number) { return none }
    some(OpenRequest { number: entry.number, made_at: entry.written_at, request })
  })
}

// The numbers of the entries that have been taken back.
pub fn Logbook.retracted(self) -> Set<Int> {
  claim every number: Int { result.has(number) == is_taken_back(self, number) }

  Set.of(@entries.filter_map(entry => match entry.act {
    :withdrawal(retraction) | :revocation(retraction) | :cancellation(retraction) =>
      some(retraction.number)
    else => none
  }))
}

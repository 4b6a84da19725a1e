// A boat's logbook has everything that anyone has said about it, in the order that they said it.
// It's only ever added to, and the trips and the gaps are worked out from it each time.
import ../share/steps { Gap, Step }
import ./timeline { CheckIn }

pub type Note = Text where it.char_count() <= 300, "Keep the note to 300 characters."

pub type Reason = Text
  where not it.is_blank() and it.char_count() <= 300, "Give a reason, in up to 300 characters."

pub data Report { step: Step, happened_at: Moment, note: Note = "" }

// A late report can split a trip or change its number. So an excuse names its trip by `beside`, the
// number of that trip's nearest report, and keeps the gap as the clerk saw it.
pub data Excuse { gap: Gap, beside: Int, reason: Reason }

// Takes back the earlier entry that has this number.
pub data Retraction { number: Int, reason: Reason }

pub type Act = report(Report) | withdrawal(Retraction) | excuse(Excuse) | revocation(Retraction)

// A boat's entries are numbered from 1.
pub data Entry { number: Int, author_id: Text, written_at: Moment, act: Act }

// A device's clock may be this far ahead of the server's.
const clock_allowance = 5m

pub fn is_in_future(at: Moment, now: Moment) -> Bool { at > now + clock_allowance }

pub data Logbook { entries: List<Entry> }

pub fn Logbook.entry(self, number: Int) -> read Entry? {
  if number < 1 { none } else { @entries.get(number - 1) }
}

// The reports that haven't been withdrawn, in the order that they came in.
pub fn Logbook.check_ins(self) -> List<CheckIn> {
  retracted = @retracted()
  @entries.filter_map(entry => {
    :report(report) = entry.act else return none
    if retracted.has(entry.number) { return none }
    some(CheckIn { number: entry.number, step: report.step, at: report.happened_at })
  })
}

pub fn Logbook.in_same_minute(self, at: Moment) -> List<CheckIn> {
  @check_ins().filter(other => other.at.round_down(1m) == at.round_down(1m))
}

// The excuses that haven't been revoked, by number.
pub fn Logbook.excuses(self) -> Map<Int, Excuse> {
  retracted = @retracted()
  var standing = Map<Int, Excuse>()
  for entry in @entries {
    if entry.act is :excuse(excuse) and not retracted.has(entry.number) {
      standing[entry.number] = excuse
    }
  }

  standing
}

// The numbers of the entries that have been taken back.
pub fn Logbook.retracted(self) -> Set<Int> {
  Set.of(@entries.filter_map(entry => match entry.act {
    :withdrawal(retraction) | :revocation(retraction) => some(retraction.number)
    else => none
  }))
}

// Times and steps in words, for the page and for the server's refusals. Iceland keeps UTC all year,
// so none of this asks for the device's time zone.
import time
import ./steps { Gap, Span, Step }

fn day(at: Moment) -> Text {
  date = time.date(at)
  "{date.day} {time.month_names[date.month - 1].first_bytes(3)}"
}

fn clock(at: Moment) -> Text {
  of_day = time.time_of_day(at)
  "{of_day.hour.zero_pad(2)}:{of_day.minute.zero_pad(2)}"
}

// This leaves out the year if it's the present one.
pub fn moment(at: Moment, now: Moment) -> Text {
  year = time.date(at).year
  if year == time.date(now).year { "{day(at)} {clock(at)}" } else { "{day(at)} {year} {clock(at)}" }
}

pub fn span(within: Span, now: Moment) -> Text {
  match (within.after, within.before) {
    (some(after), some(before)) => "between {moment(after, now)} and {moment(before, now)}"
    (some(after), none) => "after {moment(after, now)}"
    (none, some(before)) => "before {moment(before, now)}"
    (none, none) => "at any time"
  }
}

// This rounds down, and counts in hours for up to two days.
pub fn length(time_taken: Duration) -> Text {
  if time_taken < 48h {
    (time_taken / 1h).with_noun("hour", "hours")
  } else {
    "{time_taken / 24h} days"
  }
}

pub fn steps_list(listed: [Step]) -> Text {
  var nouns = listed.map(step => Text(step.noun))
  last = nouns.pop() else return ""
  if nouns.is_empty() { last } else { "{nouns.join(", ")} and {last}" }
}

// Names the gaps that have the same span together.
pub fn missing(gaps: [Gap], now: Moment) -> Text {
  var holes = Map<Span, List<Step>>()
  for gap in gaps { holes.get_or_insert(gap.span, []).push(gap.step) }
  holes
    .map((within, listed) => "the {steps_list(listed)} missing {span(within, now)}")
    .join(", and ")
}

expect [119m, 47h, 48h, 95h].map(length) == ["1 hour", "47 hours", "2 days", "3 days"]

test "a time has its year only if that isn't this year" {
  now = time.parse("2027-01-02T03:04:00Z") else never
  expect span(Span { after: now - 48h, before: now }, now)
    == "between 31 Dec 2026 03:04 and 2 Jan 03:04"
  expect span(Span { after: none, before: now }, now) == "before 2 Jan 03:04"
  expect span(Span { after: now, before: none }, now) == "after 2 Jan 03:04"
}

// The four steps of a trip, in order. After the last, the next trip begins.

pub table Step | label: Str           | noun: Str      | verb: Str {
  departure    | "Left port"          | "departure"    | "left port"
  heading_home | "Headed home"        | "heading home" | "headed home"
  arrival      | "Arrived"            | "arrival"      | "arrived"
  unloading    | "Finished unloading" | "unloading"    | "finished unloading"
}

pub const steps_in_trip = 4

pub table Step.next(self) -> Step {
  :departure    => :heading_home
  :heading_home => :arrival
  :arrival      => :unloading
  :unloading    => :departure
}

// The time between two reports. An end is none if there's no report on that side.
pub data Span { after: Moment?, before: Moment? }

pub fn Span.has(self, at: Moment) -> Bool {
  if @after is some(after) and at <= after { return false }
  if @before is some(before) and at >= before { return false }
  true
}

pub fn Span.overlaps(self, other: Span) -> Bool {
  not @ends_before(other) and not other.ends_before(self)
}

fn Span.ends_before(self, other: Span) -> Bool {
  @before is some(end) and other.after is some(start) and end <= start
}

// A step that nobody has reported. It has no time of its own, so none can be invented for it.
pub data Gap { step: Step, span: Span }

// A boat that has come home empty won't unload, so that needn't wait for a later report.
pub fn Gap.can_be_excused(self) -> Bool { @span.before is not none or @step is :unloading }

// Where a boat stands, going by its latest report.
pub table Standing | label: Str       | next_step: Step {
  at_sea           | "At sea"         | :heading_home
  heading_home     | "Heading home"   | :arrival
  unloading        | "Unloading"      | :unloading
  in_port          | "In port"        | :departure
  unreported       | "No reports yet" | :departure
}

pub table Step.leads_to(self) -> Standing {
  :departure    => :at_sea
  :heading_home => :heading_home
  :arrival      => :unloading
  :unloading    => :in_port
}

// A boat may fish for weeks without a word, but coming home or unloading seldom takes a day.
pub fn Standing.is_quiet_after(self, silence: Duration) -> Bool {
  self is :heading_home | :unloading and silence > 24h
}

// How far back the board draws each boat.
pub const recent_time = 7 * 24h

// How many trips a boat's screen shows at once.
pub const trips_on_page = 10

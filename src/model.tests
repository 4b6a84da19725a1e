// A slow, plain model of one boat, written from NOTES.md. It shares no code with timeline.stet,
// trips.stet or wanted.stet, so keep it apart from them, however alike they look.
import ../share/steps { Gap, Span, Step }
import ./effects { Effect }
import ./logbook { Act }
import ./timeline { CheckIn }
import ./trips { Stage }
import ./wanted { Asked }

pub data Pardon { number: Int, gap: Gap, beside: Int }
pub data Demand { number: Int, made_at: Moment, due: Moment, gaps: List<Gap> }

// What's taken back or corrected is simply forgotten. `now` starts a minute into a scene.
pub data Model {
  reports: List<CheckIn> = [],
  pardons: List<Pardon> = [],
  demands: List<Demand> = [],
  entry_count: Int = 0,
  now: Moment = Moment.from_seconds(1_803_891_660),
}

pub fn Model.write(edit self, act: Act) {
  @entry_count += 1
  number = copy @entry_count
  match act {
    :report(report) => @reports.push(CheckIn { number, step: report.step, at: report.happened_at })
    :withdrawal(retraction) => @reports.retain(it => it.number != retraction.number)
    :excuse(excuse) => @pardons.push(Pardon { number, gap: excuse.gap, beside: excuse.beside })
    :revocation(retraction) => @pardons.retain(it => it.number != retraction.number)
    :request(it) => @demands.push(Demand { number, made_at: @now, due: it.due, gaps: it.gaps })
    :cancellation(retraction) => @demands.retain(it => it.number != retraction.number)
    :correction(correction) => {
      for edit report in @reports {
        if report.number == correction.number { report.at = correction.to }
      }
    }
  }
}

// Each trip's reports. One whose step is no later than the last one's begins a new trip.
fn Model.voyages(self) -> List<List<CheckIn>> {
  var voyages = List<List<CheckIn>>(), last_step = Step.unloading
  for report in @reports.sorted_by(it => it.at) {
    if Int(report.step) <= Int(last_step) { voyages.push([]) }
    voyages[voyages.size - 1].push(report)
    last_step = report.step
  }

  voyages
}

// Each trip's four stages.
pub fn Model.trips(self) -> List<List<Stage>> {
  voyages = @voyages()
  List.filled_by(voyages.size, i => Step.all.map(step => @stage(voyages, i, step)))
}

fn Model.stage(self, voyages: [List<CheckIn>], i: Int, step: Step) -> Stage {
  own = voyages[i]
  if own.first_where(it => it.step == step) is some(report) { return :reported(report) }
  earlier = voyages[..i].flat_map(it => it) + own.filter(it => Int(it.step) < Int(step))
  later = own.filter(it => Int(it.step) > Int(step)) + voyages[i + 1..].flat_map(it => it)
  gap = Gap { step, span: Span { after: earlier.last()?.at, before: later.first()?.at } }
  if later.is_empty() {
    if Int(step) > Int(own[own.size - 1].step) + 1 { return :ahead(step) }
    if step != :unloading { return :awaited(gap) }
  }

  if @pardons_for(gap, own).first() is some(number) { return :excused(gap, number) }
  if later.is_empty() { :awaited(gap) } else { :missing(gap) }
}

// `own` is the reports of the gap's trip.
pub fn Model.pardons_for(self, gap: Gap, own: [CheckIn]) -> List<Int> {
  covering = @pardons.filter(pardon => {
    pardon.gap.step == gap.step
      and own.any(it => it.number == pardon.beside)
      and max(start_of(gap), start_of(pardon.gap)) < min(end_of(gap), end_of(pardon.gap))
  })

  covering.map(pardon => pardon.number)
}

fn start_of(gap: Gap) -> Int { gap.span.after?.ms() else Int.min_value() }
fn end_of(gap: Gap) -> Int { gap.span.before?.ms() else Int.max_value() }

pub fn Model.owed(self) -> List<Gap> {
  @trips().flat_map(it => it).filter_map(it => if it is :missing(gap) { some(gap) } else { none })
}

// Each trip in doubt: its number, its unloading's time and the numbers of its unloading's excuses.
pub fn Model.doubts(self) -> List<(Int, Moment, List<Int>)> {
  var found = List<(Int, Moment, List<Int>)>()
  for i, own in @voyages() {
    landing = own.first_where(it => it.step == :unloading) else continue
    overruled = @pardons.filter(pardon => {
      pardon.gap.step == :unloading and own.any(it => it.number == pardon.beside)
    })

    if not overruled.is_empty() {
      found.push((i + 1, landing.at, overruled.map(it => it.number)))
    }
  }

  found
}

pub fn Model.wanted(self) -> List<Gap> {
  latest = @reports.max_by(it => it.at) else return []
  if latest.step is :departure | :unloading or @now <= latest.at + 24h { return @owed() }
  next =
    @trips().flat_map(it => it).filter_map(it => if it is :awaited(gap) { some(gap) } else { none })
  @owed() + next
}

pub fn Model.asked(self) -> List<Asked> {
  var found = List<Asked>()
  for gap in @wanted() {
    covering = @demands.filter(demand => demand.gaps.any(listed => {
      listed.step == gap.step
        and max(start_of(gap), start_of(listed)) < min(end_of(gap), end_of(listed))
        and (listed.span.before is not none or start_of(gap) < demand.made_at.ms())
    }))

    soonest = covering.min_by(it => it.due) else continue
    is_overdue = covering.any(it => it.due < @now)
    found.push(Asked { gap, due: soonest.due, is_overdue, requests: covering.map(it => it.number) })
  }

  found
}

// Whether a skipper is refused the withdrawal of this report, though it's their own.
pub fn Model.keeps(self, number: Int) -> Bool {
  var without = copy self
  without.reports.retain(it => it.number != number)
  @pardons.any(it => it.beside == number and it.gap.step == :unloading)
    or without.voyages().size < @voyages().size
    or without.owed().size < @owed().size
    or without.asked().size < @asked().size
    or without.doubts().size < @doubts().size
}

// What a correction would add to what's owed, and take from it.
pub fn Model.weigh(self, correction: logbook.Correction) -> (List<Gap>, List<Gap>) {
  var corrected = copy self
  corrected.write(:correction(correction))
  (before, after) = (@owed(), corrected.owed())
  (after.filter(it => not before.has(it)), before.filter(it => not after.has(it)))
}

// Whether a skipper is refused this correction, though the report is their own.
pub fn Model.pins(self, correction: logbook.Correction) -> Bool {
  var corrected = copy self
  corrected.write(:correction(correction))
  own = @voyages()
    .filter(voyage => voyage.any(it => it.number == correction.number))
    .flat_map(it => it)
  still_due = corrected.due_by_trip()
  corrected.order() != @order()
    or @pardons.any(pardon => own.any(it => it.number == pardon.beside))
    or corrected.owed().size < @owed().size
    or @due_by_trip().any(((trip, step, due)) => {
      not still_due.any(it => it.0 == trip and it.1 == step and it.2 <= due)
    })
}

fn Model.order(self) -> List<Int> { @reports.sorted_by(it => it.at).map(it => it.number) }

// Each report that's asked for: its trip, its step and when it's due.
fn Model.due_by_trip(self) -> List<(Int, Step, Moment)> {
  var found = List<(Int, Step, Moment)>()
  trips = @trips()
  for asked in @asked() {
    for i, stages in trips {
      if stages.has(:missing(asked.gap)) or stages.has(:awaited(asked.gap)) {
        found.push((i + 1, asked.gap.step, asked.due))
      }
    }
  }

  found
}

// Each gap that a clerk may excuse, with the number of the report that its excuse would go with.
pub fn Model.excusable(self) -> List<(Gap, Int)> {
  var found = List<(Gap, Int)>()
  for i, stages in @trips() {
    own = copy @voyages()[i]
    for stage in stages {
      (:missing(gap) | :awaited(gap)) = stage else continue
      if stage is :awaited(_) and gap.step != :unloading { continue }
      nearest = own.filter(it => Int(it.step) < Int(gap.step)).last() else own[0]
      found.push((gap, nearest.number))
    }
  }

  found
}

// The new gaps that a report would leave, for each step that it makes the boat owe more often.
pub fn Model.opened_by(self, step: Step, at: Moment) -> List<Gap> {
  var filed = copy self
  filed.write(:report(logbook.Report { step, happened_at: at }))
  (before, after) = (@owed(), filed.owed())
  after.filter(gap => {
    not before.has(gap)
      and after.count(it => it.step == gap.step) > before.count(it => it.step == gap.step)
  })
}

// What the form should say of a report.
pub fn Model.forecast(self, step: Step, at: Moment) -> Effect {
  opened = @opened_by(step, at)
  if not opened.is_empty() { return :leaves_missing(opened) }
  for i, stages in @trips() {
    match stages[Int(step)] {
      :missing(gap) if start_of(gap) < at.ms() < end_of(gap) => return :fills(i + 1)
      :excused(gap, _) if start_of(gap) < at.ms() < end_of(gap) => return :replaces_excuse(i + 1)
      else => {}
    }
  }

  :follows
}

// ## Drawn histories

// There are few of these, so that reports often land in each other's gaps.
pub type Hour = Int where 0 <= it < 24

// A u8 picks one of the reports, gaps or excuses that there are at the time.
pub type Move =
  | file(Step, Hour)
  | fill(u8, Hour)
  | withdraw(u8)
  | correct(u8, Hour)
  | excuse(u8)
  | revoke(u8)
  | excuse_unloading(u8)
  | overrule(u8)  // Reports an excused step after all, an hour into its gap.

// Few histories of plain moves put a trip in doubt, so each of these rounds tries to.
pub data Round { step: Step, hour: Hour, choice: u8, then: Move }

pub fn Round.moves(self) -> List<Move> {
  [:file(@step, @hour), :excuse_unloading(@choice), :overrule(@choice), @then]
}

// That hour of 20 February 2027.
pub fn moment_of(hour: Hour) -> Moment { Moment.from_seconds(1_803_081_600) + 1h * hour }

pub fn pick<T: Copy + Owned>(choices: [T], choice: u8) -> T? {
  if choices.is_empty() { none } else { choices[Int(choice) % choices.size] }
}

// The entry that this move would add, unless it has nothing to pick, or its hour is taken or is
// still to come.
pub fn Model.act_for(self, move: Move) -> Act? {
  reason = "Drawn"
  match move {
    :file(step, hour) => @report_at(step, moment_of(hour))
    :fill(choice, hour) => @report_at((try pick(@owed(), choice)).step, moment_of(hour))
    :withdraw(choice) =>
      :withdrawal(logbook.Retraction { number: (try pick(@reports, choice)).number, reason })
    :correct(choice, hour) => @correction_of(try pick(@reports, choice), moment_of(hour))
    :excuse(choice) => {
      (gap, beside) = try pick(@excusable(), choice)
      :excuse(logbook.Excuse { gap, beside, reason })
    }
    :revoke(choice) =>
      :revocation(logbook.Retraction { number: (try pick(@pardons, choice)).number, reason })
    :excuse_unloading(choice) => {
      (gap, beside) = try pick(@excusable().filter(it => it.0.step == :unloading), choice)
      :excuse(logbook.Excuse { gap, beside, reason })
    }
    :overrule(choice) => {
      gap = (try pick(@pardons, choice)).gap
      @report_at(gap.step, (try gap.span.after) + 1h)
    }
  }
}

// The moves of a history in which time passes and a clerk asks. Each Hour counts for two.
pub type Turn =
  | move(Move)
  | file_late(Step, Hour)  // so long ago
  | file_next(Hour)        // The step that follows the latest report, so long ago.
  | withdraw_latest
  | correct_latest(Hour)  // to so long ago
  | ask(Hour)             // so far ahead
  | cancel(u8)
  | pass(Hour)

// Lets time pass, or else gives the entry that this turn would add.
pub fn Model.take_turn(edit self, turn: Turn) -> Act? {
  (this_hour, latest, reason) = (@now.round_down(1h), copy @reports.max_by(it => it.at), "Drawn")
  match turn {
    :move(move) => @act_for(move)
    :file_late(step, hour) => @report_at(step, this_hour - 2h * hour)
    :file_next(hour) => @report_at((try latest).step.next(), this_hour - 2h * hour)
    :withdraw_latest => :withdrawal(logbook.Retraction { number: (try latest).number, reason })
    :correct_latest(hour) => @correction_of(try latest, this_hour - 2h * hour)
    :ask(_) if @wanted().is_empty() => none
    :ask(hour) => :request(logbook.Request {
      gaps: @wanted(),
      due: this_hour + 2h * (hour + 1),
      channel: :phone,
    })
    :cancel(choice) =>
      :cancellation(logbook.Retraction { number: (try pick(@demands, choice)).number, reason })
    :pass(hour) => {
      @now += 2h * hour
      none
    }
  }
}

fn Model.report_at(self, step: Step, at: Moment) -> Act? {
  if at > @now or @reports.any(it => it.at == at) { return none }
  :report(logbook.Report { step, happened_at: at })
}

fn Model.correction_of(self, report: CheckIn, to: Moment) -> Act? {
  _ = try @report_at(report.step, to)
  :correction(logbook.Correction { number: report.number, from: report.at, to, reason: "Drawn" })
}

// A boat's last seven days as a band of colors. Where a report is missing, the whole time between
// its neighbors is hatched, since a change of color anywhere in there would be an invented time.
import time
import ../../share/steps { Standing, recent_time }
import ../../src/stretches { Stretch }
import ./clock { moment_text }

const weekdays: [Str] = ["Mon", "Tue", "Wed", "Thu", "Fri", "Sat", "Sun"]

pub view WeekStrip(recent: [Stretch]) { <div class="week"><Band recent={recent}/><DayMarks/></div> }

// Each day's name starts at its midnight. Today's is left off until there's room for it.
view DayMarks() {
  <div class="days" aria-hidden="true">
    for days_ago in reverse 0..weekdays.size {
      midnight = clock.now.round_down(24h) - 24h * days_ago
      day = time.date(midnight)
      left = percent_along(midnight)
      <small style.left="{left}%">
        if left <= 88.0 { {weekdays[time.days_between(day.monday(), day)]} }
      </small>
    }
  </div>
}

view Band(recent: [Stretch]) {
  <div class="strip">
    for stretch in recent key stretch.from {
      (left, right) = (percent_along(stretch.from), percent_along(stretch.until else clock.now))
      <span
        class={stretch.standing?.name else "unknown"}
        role="img"
        aria-label={describe(stretch)}
        data-tip={describe(stretch)}
        style.left="{left}%"
        style.right="{100.0 - right}%"
      ></span>
    }
  </div>
}

fn percent_along(at: Moment) -> F64 {
  (100.0 - 100.0 * (clock.now - at).float_seconds() / recent_time.float_seconds()).clamp(0.0, 100.0)
}

fn describe(stretch: Stretch) -> Text {
  until = stretch.until.map(at => moment_text(at)) else "now"
  "{stretch.standing?.label else "Not known"}, {moment_text(stretch.from)} to {until}"
}

pub view StripLegend() {
  <p class="legend">
    for standing in Standing.all if standing is not :unreported {
      <span><i class={standing.name}></i>{standing.label}</span>
    }
    <span><i class="unknown"></i>"Not known, since a step has no report"</span>
  </p>
}

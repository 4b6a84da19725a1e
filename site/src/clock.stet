// The present time, for the views that say how long ago something was.
import ../../share/steps { Span }
import ../../share/wording

pub var now = Clock.now()

task keep_time {
  loop {
    await sleep(1m)
    @now = Clock.now()
  }
}

pub fn moment_text(at: Moment) -> Text { wording.moment(at, @now) }
pub fn span_text(span: Span) -> Text { wording.span(span, @now) }

// The present time, for the views that say how long ago something was.
import ../../share/steps { Span }
import ../../share/wording

pub var now = Clock.now()

task keep_time {
  loop {
    await sleep(1m)
    @now = Clock.now()
  }
}

pub fn moment_text(at: Moment) -> Text { wording.moment(at, @now) }
pub fn span_text(span: Span) -> Text { wording.span(span, @now) }

// These two say the same, and never break a time across lines.
pub view TimeText(at: Moment) { <time datetime="{at}">{moment_text(at)}</time> }

pub view SpanText(span: Span) {
  match (span.after, span.before) {
    (some(after), some(before)) => {
      "between "<TimeText at={after}/>" and "<TimeText at={before}/>
    }
    (some(after), none) => { "after "<TimeText at={after}/> }
    (none, some(before)) => { "before "<TimeText at={before}/> }
    (none, none) => "{span_text(span)}"
  }
}

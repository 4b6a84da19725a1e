// Asking a boat for its reports.
import ./wording

// How a request reached the boat.
pub table Channel | label: Str | adverb: Str {
  mail            | "By mail"  | "by mail"
  phone           | "By phone" | "by phone"
}

pub fn due_label(is_overdue: Bool) -> Text {
  if is_overdue { "Overdue since" } else { "Due" }
}

pub fn due_text(due: Moment, is_overdue: Bool, now: Moment) -> Text {
  "{due_label(is_overdue)} {wording.moment(due, now)}"
}

// Asking a boat for its reports.

// How a request reached the boat.
pub table Channel | label: Str | adverb: Str {
  mail            | "By mail"  | "by mail"
  phone           | "By phone" | "by phone"
}

// A boat's logbook in words, in the order that it was written.
import calls
import fields
import text_search
import extra/data_table { Query, ServerPage }
import server/backend { Now, User }
import ../share/steps { Gap }
import ../share/wording
import ./access
import ./account
import ./logbook { Act, Entry }
import ./shown_entries { ShownExcuse, ShownRequest, shown_excuse, shown_request }
import ./state { State }
import ./trips { excuses_in_force }

pub table Status | label: Str {
  stands         | ""
  withdrawn      | "Withdrawn"
  corrected      | "Corrected"
  revoked        | "Revoked"
  cancelled      | "Cancelled"
  lapsed         | "No longer applies"
}

pub data Line {
  number: Int,
  written_at: Moment,
  author: Text,
  text: Text,
  remark: Text,
  status: Status,
  excuse: ShownExcuse?,    // This is none once it has been revoked.
  request: ShownRequest?,  // This is none once it has been cancelled.
  listed: List<Gap>,       // The reports that a request listed.
}

pub Line is fields.Fields

// Gives the latest entries first.
export query list(
  user: User,
  db: State,
  now: Now,
  boat_id: Text,
  query: Query,
) -> ServerPage<Line> {
  book = access.logbook_of(db, user, boat_id)
  short = ShortQuery.of(query) else fail calls.invalid("Keep the search to 500 characters.")
  (retracted, in_force) = (book.retracted(), Set.of(excuses_in_force(book).map(it => it.number)))
  corrected = book.corrected_times()
  var lines = book.entries.reversed().map(entry => Line {
    number: entry.number,
    written_at: entry.written_at,
    author: account.name_of(db, entry.author_id),
    text: text_of(entry.act, now),
    remark: remark_of(entry.act),
    status: status_of(entry, retracted, corrected, in_force),
    excuse: if entry.act is :excuse(_) and not retracted.has(entry.number) {
      some(shown_excuse(db, entry))
    } else {
      none
    },
    request: if entry.act is :request(_) and not retracted.has(entry.number) {
      some(shown_request(db, entry))
    } else {
      none
    },
    listed: if entry.act is :request(request) { request.gaps } else { [] },
  })

  keep_matching(edit lines, short)
  query.page_of(lines)
}

// Each word is looked for in each entry. This is room for the whole of the longest entry.
type ShortQuery = Query where it.search.char_count() <= 500

fn keep_matching(edit lines: List<Line>, query: ShortQuery) {
  words = query.search_words()
  if words.is_empty() { return }
  lines.retain(line => {
    folded = text_search.fold("{line.author} {line.text} {line.remark}")
    words.all(word => folded.contains(word))
  })
}

fn text_of(act: Act, now: Moment) -> Text {
  match act {
    :report(report) => "{report.step.label} {wording.moment(report.happened_at, now)}"
    :withdrawal(retraction) => "Withdrew report no. {retraction.number}"
    :excuse(excuse) => "Excused the {excuse.gap.step.noun} {wording.span(excuse.gap.span, now)}"
    :revocation(retraction) => "Revoked excuse no. {retraction.number}"
    :request(request) => {
      reports = request.gaps.size.with_noun("report", "reports")
      "Asked {request.channel.adverb} for {reports}, due {wording.moment(request.due, now)}"
    }
    :cancellation(retraction) => "Cancelled request no. {retraction.number}"
    :correction(correction) => {
      (from, to) = (wording.moment(correction.from, now), wording.moment(correction.to, now))
      "Corrected report no. {correction.number} from {from} to {to}"
    }
  }
}

fn remark_of(act: Act) -> Text {
  match act {
    :report(report) => report.note
    :excuse(excuse) => excuse.reason
    :request(request) => request.message
    :correction(correction) => correction.reason
    :withdrawal(retraction) | :revocation(retraction) | :cancellation(retraction) =>
      retraction.reason
  }
}

fn status_of(
  entry: Entry,
  retracted: Set<Int>,
  corrected: Map<Int, Moment>,
  in_force: Set<Int>,
) -> Status {
  match entry.act {
    :report(_) if retracted.has(entry.number) => :withdrawn
    :report(_) if corrected.has(entry.number) => :corrected
    :excuse(_) if retracted.has(entry.number) => :revoked
    :request(_) if retracted.has(entry.number) => :cancelled
    :excuse(_) if not in_force.has(entry.number) => :lapsed
    else => :stands
  }
}

// The pieces that show a boat's requests, and whether a wanted report has been asked for.
import ../../share/asking { due_label }
import ../../share/steps { Gap }
import ../../src/board { BoatSummary }
import ../../src/shown_entries { ShownRequest }
import ../../src/wanted { Asked }
import ./boat_buttons { CancelButton }
import ./clock { TimeText }

pub fn overdue_count(boat: BoatSummary) -> Int { boat.asked.count(it => it.is_overdue) }

pub fn asked_by_gap(boat: BoatSummary) -> Map<Gap, Asked> { Map.of(boat.asked, it => (it.gap, it)) }

// The server says what's overdue, since a device's clock may be wrong. It runs the board's query
// again every few seconds, so this changes without a reload.
pub view DueBadge(asked: read Asked?) {
  if asked is some(it) {
    <span class="badge due" class.danger={it.is_overdue} class.primary={not it.is_overdue}>
      <span>"{due_label(it.is_overdue)} "<TimeText at={it.due}/></span>
    </span>
  } else {
    <span class="badge due">"Not asked"</span>
  }
}

pub view OverdueCount(boat: BoatSummary) {
  live count = overdue_count(boat)

  if @count > 0 {
    <span class="badge danger overdue-count">"{@count} overdue"</span>
  }
}

pub view RequestList(boat: BoatSummary) {
  if not boat.requests.is_empty() {
    <ul class="list requests" aria-label="Requests">
      for request in boat.requests key request.signature.number {
        <li>
          <div class="typed">
            if not request.message.is_blank() { <q>{request.message}</q> }
            <small>"Asked "<HowMade request={request}/></small>
          </div>
          <CancelButton boat={boat} request={request}/>
        </li>
      }
    </ul>
  }
}

pub view HowMade(request: ShownRequest) {
  "by {request.signature.author}, "
  <TimeText at={request.signature.written_at}/>
  ", {request.channel.adverb}"
}

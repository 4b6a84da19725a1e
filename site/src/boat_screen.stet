// One boat: where it stands, what it owes, and its trips.
import icons { Icon }
import extra/data_table/pagination { Pagination }
import ../../src/board { BoatSummary }
import ../../src/history
import ./boat_parts { OwedReports, WhereItStands }
import ./forms
import ./layout { Shell }
import ./trip_card { TripCard }

view BoatScreen(id: Text, edit page: Int = 1) at "/boats/{id}" in Shell {
  live shown = await Server.history.trip_page(id, @page)

  <BoatHeader boat={@shown.boat}/>
  <OwedReports boat={@shown.boat}/>
  if @shown.trips.is_empty() {
    <p class="empty">"This boat's trips will be here once it has reported."</p>
  }
  <div class="stack">
    for trip in @shown.trips { <TripCard boat={@shown.boat} trip={trip}/> }
  </div>
  if @shown.page_count > 1 {
    <Pagination page={@shown.page} page_count={@shown.page_count} on.change={@page = value}/>
  }
}

view BoatHeader(boat: BoatSummary) {
  live skippers = if boat.skippers.is_empty() { "No skipper" } else { boat.skippers.join(", ") }

  <title>"{boat.name} {boat.mark}"</title>
  <header>
    <hgroup>
      <h1>"{boat.name} "<span class="mark">{boat.mark}</span></h1>
      <p>"{boat.home_port} · {@skippers}"</p>
    </hgroup>
    <WhereItStands boat={boat}/>
    <button class="primary" on.click={forms.open(boat, :report)}>
      <Icon name={icons.radio}/>"File a report"
    </button>
  </header>
}

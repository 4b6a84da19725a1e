// One boat: where it stands, what it owes, its trips and its logbook.
import icons { Icon }
import extra/data_table/pagination { Pagination }
import widgets/tabs
import ../../src/board { BoatSummary }
import ../../src/history
import ./boat_buttons { AskButton }
import ./boat_parts { BoatName, WhereItStands, title_of }
import ./doubt_parts { TripsInDoubt }
import ./forms
import ./layout { Shell }
import ./logbook_table { LogbookTable }
import ./request_parts { OverdueCount }
import ./trip_card { TripCard }
import ./wanted_parts { WantedReports }

table Part | label: Str {
  trips    | "Trips"
  logbook  | "Logbook"
}

view BoatScreen(id: Text, edit show: Part = :trips, edit page: Int = 1) at "/boats/{id}" in Shell {
  live found = await Server.history.trip_page(id, @page)

  <BoatHeader boat={@found.boat}/>
  <WantedReports boat={@found.boat}/>
  <TripsInDoubt boat={@found.boat}/>
  <tabs.Tabs
    id="parts"
    aria-label="History"
    items={Part.all}
    selected={@show}
    on.select={@show = value}
  >
    view label(item) { {item.label} }
  </tabs.Tabs>
  <tabs.Panel id="parts" class="stack">
    match @show {
      :trips => <Trips found={@found} on.page={@page = value}/>
      :logbook => <LogbookTable boat={@found.boat}/>
    }
  </tabs.Panel>
}

view Trips(found: history.TripPage, on.page: Int) {
  if found.trips.is_empty() {
    <p class="empty">"This boat's trips will be here once it has reported."</p>
  }
  for trip in found.trips { <TripCard boat={found.boat} trip={trip}/> }
  if found.page_count > 1 {
    <Pagination page={found.page} page_count={found.page_count} on.change={on.page(value)}/>
  }
}

view BoatHeader(boat: BoatSummary) {
  live skippers = if boat.skippers.is_empty() { "No skipper" } else { boat.skippers.join(", ") }

  <title>{title_of(boat)}</title>
  <header>
    <hgroup class="typed">
      <h1><BoatName boat={boat}/></h1>
      <p>"{boat.home_port} · {@skippers}"</p>
    </hgroup>
    <WhereItStands boat={boat}/>
    <OverdueCount boat={boat}/>
    <AskButton boat={boat}/>
    <button class="primary" on.click={forms.open(boat, :report)}>
      <Icon name={icons.radio}/>"File a report"
    </button>
  </header>
}

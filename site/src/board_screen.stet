// The first screen. A clerk gets the whole fleet in a table, and a skipper a card for each boat.
import icons { Icon }
import ../../share/steps { Standing }
import ../../src/account
import ../../src/board { BoatSummary }
import ./board_table { BoardTable }
import ./boat_parts { BoatName, WhereItStands, title_of }
import ./clock
import ./doubt_parts { TripsInDoubt }
import ./forms
import ./layout { Shell }
import ./request_parts { OverdueCount, overdue_count }
import ./wanted_parts { WantedReports, owed_count }
import ./week_strip { StripLegend, WeekStrip }

view BoardScreen() at "/" in Shell {
  live me = await Server.account.me()
  live boats = await Server.board.boats()
  live overdue = @boats.sum(overdue_count)

  <header>
    <hgroup>
      <h1>
        if @me.is_clerk { "Board" } else { "Your boats" }
      </h1>
      <p>"It's {clock.moment_text(clock.now)}. All times are Iceland's."</p>
    </hgroup>
  </header>
  if @boats.is_empty() {
    <NoBoats is_clerk={@me.is_clerk}/>
  } else if @me.is_clerk {
    <Totals boats={@boats} overdue={@overdue}/>
    <BoardTable boats={@boats}/>
  } else {
    if @overdue > 0 {
      <p class="alert danger">"{@overdue.with_noun("report is", "reports are")} overdue."</p>
    }
    for boat in @boats.sorted_by(it => it.is_retired) { <BoatCard boat={boat}/> }
  }
  if not @boats.is_empty() { <StripLegend/> }
}

view NoBoats(is_clerk: Bool) {
  <div class="empty">
    <Icon name={icons.anchor}/>
    if is_clerk {
      <p>"There are no boats on the board yet."</p>
      <a class="button primary" href="/fleet">"Register one"</a>
    } else {
      <p>"You have no boats yet. Ask the quota office to add you to yours."</p>
    }
  </div>
}

view Totals(boats: [BoatSummary], overdue: Int) {
  live owed = boats.sum(owed_count)
  live in_doubt = boats.sum(boat => boat.doubts.size)

  <dl class="stats">
    for standing in Standing.all if standing is not :unreported {
      <div>
        <dt><span class="state {standing.name}">{standing.label}</span></dt>
        <dd>"{boats.count(boat => boat.standing == standing)}"</dd>
      </div>
    }
    <div>
      <dt><a href="/owed">"Reports owed"</a></dt><dd class.warning={@owed > 0}>"{@owed}"</dd>
    </div>
    if overdue > 0 {
      <div>
        <dt><a href="/owed?status=overdue">"Overdue"</a></dt><dd class="danger">"{overdue}"</dd>
      </div>
    }
    if @in_doubt > 0 {
      <div><dt><a href="/owed">"Trips in doubt"</a></dt><dd class="warning">"{@in_doubt}"</dd></div>
    }
  </dl>
}

view BoatCard(boat: BoatSummary) {
  <article class="card stack" aria-label={title_of(boat)}>
    <div class="row">
      <h2 class="typed">
        <BoatName boat={boat}/>
      </h2>
      <OverdueCount boat={boat}/>
      <a class="end" href="/boats/{boat.id}">"Trips and logbook"</a>
    </div>
    <div class="row">
      <WhereItStands boat={boat}/>
      <button class="primary end next-report" on.click={forms.open(boat, :report)}>
        <Icon name={icons.radio}/>"Report {boat.standing.next_step.noun}"
      </button>
    </div>
    if boat.standing is :unloading {
      <p class="muted">"Came home empty? Ask the office to excuse the unloading."</p>
    }
    <div class="stack tight">
      <small class="muted">"Last seven days"</small><WeekStrip recent={boat.recent}/>
    </div>
    <WantedReports boat={boat}/>
    <TripsInDoubt boat={boat}/>
  </article>
}

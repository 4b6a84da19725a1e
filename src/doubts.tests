import test_tabs { css }
import time
import server/scenarios
import ../share/steps { Gap, Span }
import ./main { play }
import ./office { Office, file_day, open_office }
import ./excuses

with scenarios, test_tabs

// Sæunn came home empty on 1 June, by excuse no. 4, and her next report is an unloading on the 8th.
pub fn office_with_a_doubt() -> Office {
  opened = open_office()
  Office { katla, ari, saeunn, .. } = opened
  file_day(ari, saeunn, 1, [:departure, :heading_home, :arrival])
  span = Span { after: time.parse("2026-06-01T16:00:00Z"), before: none }
  katla.send(Server.excuses.grant(saeunn, Gap { step: :unloading, span }, "Came home empty"))
  file_day(ari, saeunn, 8, [:unloading])
  opened
}

test "an unloading after came home empty puts the trip in doubt, on each screen" {
  play(() => {
    Office { katla, ari, birna, saeunn, .. } = office_with_a_doubt()
    for address in ["/", "/owed", "/boats/{saeunn}"] {
      for (who, may_see) in [(katla, true), (ari, true), (birna, false)] {
        expect who.open_tab(address).screen().lower_ascii().contains("in doubt") == may_see
      }
    }
  })
}

// The small office that the scenes start from.
import server/scenarios { TestClient }
import ./fleet { Details }
import ./people { invited }

// Katla is a clerk. Ari is the skipper of Sæunn, and Birna of Tindur.
pub data Office {
  katla: TestClient,
  ari: TestClient,
  birna: TestClient,
  saeunn: Text,
  tindur: Text,
}

pub fn open_office() -> Office {
  (katla, _) = invited("katla", :clerk)
  ((ari, ari_id), (birna, birna_id)) = (invited("ari"), invited("birna"))
  saeunn = register(katla, "Sæunn", "GK 12", [ari_id])
  tindur = register(katla, "Tindur", "ÍS 307", [birna_id])
  Office { katla, ari, birna, saeunn, tindur }
}

pub fn register(clerk: TestClient, name: Str, mark: Str, skipper_ids: List<Text> = []) -> Text {
  clerk.send(Server.fleet.register(Details { name, mark, home_port: "Grindavík", skipper_ids }))
}

// The HTTP API.
import json { Json }
import server/http { Request, SignedIn }
import server/verbs { Verbs }
import ./state { database }
import ./zones { Zone }

pub fn add_routes(edit router: http.Router<Text>) {
  router.read("GET /zones", list_zones)
  router.health("/healthz", () => true)
}

data Zones is Json { zones: List<Zone> }

fn list_zones(_: SignedIn<Text>, request: Request) -> Zones {
  database.read(request, state => Zones { zones: state.zones })
}

// A service where zone owners approve changes to an ordered list of firewall rules. NOTES.md lists
// what must always hold, and README.md says how each of those is checked.
import cores
import settings
import system
import server/config
import server/http
import server/rules
import server/saved_state
import ./access { People }
import ./routes
import ./state { database }
import ./stops { Lines, Stops }
import ./tribunal
import ./zones { Zone }

// Whichever route passes on an owner's answer, it's for the revision that their request names, and
// an approval is for the version that it names.
claim before tribunal.approve(_, _, _, revision, version) inside http.run_route {
  any http.has_read<routes.Approving>(_, _, body) returned _ {
    body.revision == revision and body.version == version
  }
}

claim before tribunal.decline(_, _, _, revision, _) inside http.run_route {
  any http.has_read<routes.Declining>(_, _, body) returned _ { body.revision == revision }
}

// Whichever route approves or reopens a proposal, it first waits for that proposal's earlier stops.
claim before tribunal.approve(_, _, id, _, _) inside http.run_route {
  stops.wait_for_earlier(id) returned _
}

claim before tribunal.reopen(_, _, id) inside http.run_route {
  stops.wait_for_earlier(id) returned _
}

fn read_zones(people: People) -> List<Zone> {
  // allow(mass-assignment): the operator sets every field of a zone.
  zones = settings.json_file<List<Zone>>(settings.path("ZONES") else "zones.json")
  var names = Set<Text>()
  for zone in zones {
    if names.has(zone.name) {
      fail settings.invalid("ZONES", "has two zones named {zone.name}")
    }

    names.add(zone.name)
    if not people.is_owner(zone.owner) {
      fail settings.invalid("ZONES", "the owner of {zone.name} isn't in OWNER_TOKENS")
    }
  }

  zones
}

fn main() {
  system.private_file_modes()  // so that this machine's other users can't read what it saves
  host = settings.host("HOST") else "127.0.0.1"
  port = settings.port("PORT") else 8080
  people = access.people_from_env()
  zones = read_zones(people)
  http_config = http.Config { max_body: 65_536 }

  // Check the settings first, since opening the data may upgrade it, and that can't be undone.
  http_config.validate(host)

  // A landing rewrites each proposal whose approvals it lapses, and some 3,000 of the largest would
  // pass the store's usual limit.
  with saved_state.Store =
      database.open(saved_state.Options { max_change_bytes: system.no_limit }) {
    if database.state().zones != zones {
      database.change(rules.no_caller(), (state, tx) => tribunal.set_zones(edit state, tx, zones))
    }

    with Stops = Lines() {
      cores.each(config.core_count(port), _ => {
        http.serve(
          host,
          port,
          http_config,
          request => people.sign_in(request),
          http.coded_errors,
          routes.add_routes,
          store: database.upkeep(),
        )
      })
    }
  }
}

// What the tests that run the whole server share: its settings, and its callers.
import server/scenarios { TestClient, as_user }
import ./main

pub const three_zones = """
  [
    \{"name": "office", "addresses": "10.1.0.0/16", "owner": "olga"},
    \{"name": "web", "addresses": "10.2.0.0/16", "owner": "walt"},
    \{"name": "lab", "addresses": "fd00::/16", "owner": "olga"}
  ]
  """

pub fn token_of(name: Str) -> Text { "{name}-0123456789abcdef" }

pub fn tokens(names: [Str]) -> Text { names.map(name => "{name}:{token_of(name)}").join(",") }

// Eve and Ed are engineers, Olga, Walt and Nina are zone owners, and Aud is an auditor.
pub fn with_server(scene: fn()) {
  scenarios.run(
    main.main,
    settings: [
      "ENGINEER_TOKENS={tokens(["eve", "ed"])}",
      "OWNER_TOKENS={tokens(["olga", "walt", "nina"])}",
      "AUDITOR_TOKENS={tokens(["aud"])}",
    ],
    files: [
      ("zones.json", three_zones),
      ("web_to_nina.json", three_zones.replace("walt", "nina")),
      ("unknown_owner.json", three_zones.replace("walt", "eve")),
      ("same_name.json", three_zones.replace("lab", "web")),
    ],
    scene,
  )
}

pub fn person(name: Str) -> TestClient {
  as_user(name).with_header("authorization", "Bearer {token_of(name)}")
}

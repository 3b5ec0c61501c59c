// These tests run the real server on a simulated network, disk and clock.
import server/scenarios { anonymous, kill, run_command, start, start_command }
import ./scenes { allowing, current_version, land, office, outside, person, token_of, with_server }

test "every role sees the zones, and a stranger doesn't" with scenarios {
  with_server(() => {
    for name in ["eve", "olga", "aud"] {
      expect person(name).get("/zones").json_at("zones.1")
        == `{"name":"web","addresses":"10.2.0.0/16","owner":"walt"}`
    }

    expect anonymous().get("/zones").status() == 401
    expect person("mallory").get("/zones").status() == 401
  })
}

test "a restart takes up the operator's new zones" with scenarios {
  with_server(() => {
    kill()
    start(["ZONES=web_to_nina.json"])
    expect person("aud").get("/zones").text_at("zones.1.owner") == "nina"
  })
}

test "the server won't start with settings that confuse who owns what" with scenarios {
  (setting, complaint) = each(
    ("ZONES=web_to_eve.json", "isn't in OWNER_TOKENS"),
    ("ZONES=same_name.json", "two zones"),
    ("ENGINEER_TOKENS=olga:{token_of("other")}", "shares a name or a token"),
    ("AUDITOR_TOKENS=aud:{token_of("walt")}", "shares a name or a token"),
    ("AUDITOR_TOKENS=eve:{token_of("other")}", "shares a name or a token"),
    // The log and the rules take an empty name for the operator's.
    ("ENGINEER_TOKENS=:{token_of("other")}", "ENGINEER_TOKENS"),
  )

  with_server(() => {
    kill()
    result = run_command(setting)
    expect result.exit_code == 2 and result.stderr.contains(complaint)
  })
}

const readme: Str = embed "../README.md"

// The fixed values that README.md's steps export, which leaves out the random tokens.
fn exported_settings() -> List<Text> {
  readme.lines()
    .filter_map(line => line.strip_prefix("    export ").map(it => copy it))
    .filter(setting => not setting.contains("$"))
}

test "an operator who follows README.md can't serve an empty list by mistyping DATA"
    with scenarios {
  with_server(() => {
    for port in ["1", "2", "3"] { _ = land(allowing(office, outside, port)) }
    kill()
    mistyped = start_command("{exported_settings().join(" ")} DATA=dta")
    expect mistyped.wait_for_exit(1m) == 2 and mistyped.stderr().contains("DATA_THERE")

    start(exported_settings())
    expect current_version() == 3
  })
}

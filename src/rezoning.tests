// What becomes of a pending proposal when the operator restarts the server with other zones.
import server/scenarios { start }
import ./scenes {
  allowing, approve, decline, look_up, office, pending, refusal, reopen, waiting_for, web,
  with_server, withdraw,
}

test "an approval counts again once its zone is handed back" with scenarios {
  with_server(() => {
    id = pending(allowing(office, web, "22"))
    _ = approve("walt", id)
    start(["ZONES=web_to_nina.json"])
    expect waiting_for(look_up(id)) == ["office", "web"]
    expect refusal(decline("walt", id)) == "403 not_your_zone"

    start(["ZONES=zones.json"])
    expect waiting_for(look_up(id)) == ["office"]
    expect approve("olga", id).text_at("status") == "applied"
  })
}

test "an approval stands if its zone's addresses change" with scenarios {
  with_server(() => {
    id = pending(allowing("10.0.0.0/8", web, "22"))
    _ = approve("olga", id)
    start(["ZONES=office_widened.json"])
    expect waiting_for(look_up(id)) == ["web"]
    expect approve("walt", id).text_at("status") == "applied"
  })
}

test "a proposal that no longer touches a zone waits for its author" with scenarios {
  with_server(() => {
    id = pending(allowing(office, "192.0.2.1", "53"))
    start(["ZONES=office_moved.json"])
    expect look_up(id).text_at("status") == "pending" and waiting_for(look_up(id)).is_empty()
    expect refusal(approve("olga", id)) == "403 not_your_zone"
    expect refusal(decline("olga", id)) == "403 not_your_zone"

    _ = withdraw(id)
    expect reopen(id).text_at("rejection.code") == "no_zone"
  })
}

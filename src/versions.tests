// An approval is for the version of the list that its owner read.
import server/scenarios { Reply }
import ./scenes {
  adding, before, ed_lands, look_up, moving, office, order, pending, person, with_server,
}

fn allowing(destination: Str, ports: Str, place: Str = `"last"`) -> Text {
  adding(destination, ports, place, source: "192.0.2.0/24")
}

fn blocking(destination: Str, ports: Str, place: Str = `"last"`) -> Text {
  allowing(destination, ports, place).replace("allow", "block")
}

const web_hosts = "10.2.0.0/24"

fn send_approval(owner: Str, id: Str, body: Str) -> Reply {
  person(owner).post("/proposals/{id}/approve", body)
}

// The ids of four proposals.
data Moved { block: Text, neighbor: Text, opening: Text, move: Text }

// At version 2, `opening` would go below Olga's block. Version 3 moves its neighbor above that.
fn move_neighbor_above_block() -> Moved {
  block = ed_lands(blocking(office, "10-22"))
  neighbor = ed_lands(allowing(web_hosts, "443"), "walt")
  opening = pending(allowing(office, "20-30", before(neighbor)))
  Moved { block, neighbor, opening, move: ed_lands(moving(neighbor, `"first"`), "walt") }
}

test "an approval from before its neighbor moved doesn't open a blocked port" with scenarios {
  with_server(() => {
    Moved { block, neighbor, opening, move } = move_neighbor_above_block()
    log = person("aud").get("/audit").body

    _ = send_approval("olga", opening, `{"revision":1}`)
    expect look_up(opening).text_at("status") == "pending"

    refusal = send_approval("olga", opening, `{"revision":1,"version":2}`)
    expect refusal.status() == 409 and refusal.text_at("error") == "stale_version"
    expect refusal.text_at("message").contains("version 3")
    expect refusal.text_at("message").contains(move)

    shown = look_up(opening)
    expect shown.text_at("status") == "pending" and shown.int_at("approvals.size") == 0
    expect order() == [neighbor, block] and person("aud").get("/audit").body == log
  })
}

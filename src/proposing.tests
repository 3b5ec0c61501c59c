// Making proposals, and finding them again.
import json
import server/scenarios
import ./scenes {
  allowing, before, look_up, office, outside, pending, person, propose, removing, web, with_server,
}

test "a proposal waits for the owner of each zone that it touches" with scenarios {
  with_server(() => {
    shown = look_up(pending(allowing(office, web, "443")))
    expect shown.text_at("author") == "eve" and shown.int_at("revision") == 1
    expect shown.text_at("change.rule.ports") == "443" and shown.text_at("change.place") == "last"
    expect shown.int_at("waiting_for.size") == 2
    expect shown.text_at("waiting_for.0.owner") == "olga"
    expect shown.text_at("waiting_for.1.owner") == "walt"
  })
}

test "a proposal that touches no zone is saved as rejected" with scenarios {
  with_server(() => {
    reply = propose(allowing("9.9.9.9", outside, "53"))
    expect reply.status() == 201 and reply.text_at("status") == "rejected"
    expect look_up(reply.text_at("id")).json_at("rejection") == `{"code":"no_zone"}`
  })
}

test "a draft that makes no sense is refused, and isn't saved" with scenarios {
  with_server(() => {
    expect propose(allowing(office, web, "70000")).text_at("field") == "change.rule.ports"
    expect propose(allowing(office, "fd00::1", "80")).text_at("error") == "mixed_families"
    expect propose(allowing(office, web, "80").replace("ports", "port")).status() == 400
    expect propose(allowing(office, web, "80", `"middle"`)).status() == 400
    expect propose(allowing(office, web, "80", before("nothing"))).text_at("error")
      == "missing_rule"
    expect propose(removing("nothing")).status() == 409
    expect person("aud").get("/proposals").int_at("proposals.size") == 0
    expect look_up("nothing").status() == 404
  })
}

test "only engineers propose" with scenarios {
  with_server(() => {
    for name in ["olga", "aud"] {
      expect person(name).post("/proposals", allowing(office, web, "80")).status() == 403
    }
  })
}

test "proposals are listed in pages, by status and by whom they wait for" with scenarios {
  with_server(() => {
    (first, second) =
      (pending(allowing(office, outside, "80")), pending(allowing(office, web, "80")))
    _ = propose(allowing("9.9.9.9", outside, "53"))

    walt = person("walt")
    expect walt.get("/proposals").int_at("proposals.size") == 3
    expect walt.get("/proposals?status=rejected").int_at("proposals.size") == 1
    inbox = walt.get("/proposals?waiting_for=walt")
    expect inbox.int_at("proposals.size") == 1 and inbox.text_at("proposals.0.id") == second

    page = walt.get("/proposals?status=pending&limit=1")
    expect page.text_at("proposals.0.id") == first
    last_page = walt.get("/proposals?status=pending&limit=1&from={page.text_at("next")}")
    expect last_page.text_at("proposals.0.id") == second and last_page.json_at("next") == "null"
  })
}

fn with_reason(body: Str, reason: Str) -> Text {
  body.trim_suffix("}") + `,"reason":` + json.quote(reason) + "}"
}

test "a reason has at most 2,000 bytes, and a body at most 65,536" with scenarios {
  with_server(() => {
    (draft, longest) = (allowing(office, web, "22"), "é".repeat(1_000))
    saved = propose(with_reason(draft, longest))
    expect saved.status() == 201 and saved.text_at("reason") == longest

    decline_path = "/proposals/{saved.text_at("id")}/decline"
    for reply in [
      propose(with_reason(draft, longest + "x")),
      person("olga").post(decline_path, with_reason(`{"revision":1}`, longest + "x")),
    ] {
      expect reply.status() == 400 and reply.text_at("field") == "reason"
    }

    expect propose(draft.pad_end(65_536)).status() == 201
    expect propose(draft.pad_end(65_537)).status() == 413
    expect person("aud").get("/proposals").int_at("proposals.size") == 2
  })
}

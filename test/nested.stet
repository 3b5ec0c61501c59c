// Times a removal, from a list that would then take minutes to check in full.
import ./support/driver { Rules, approve, client, send_draft }
import ./support/hard_lists { nested, quickly, with_list }

fn main() {
  with_list(nested(), (_, list) => {
    removal = `{"kind":"remove","rule":"` + list.rules[0].id + `"}`
    id = quickly("pending", () => send_draft("change", removal))
    _ = quickly("applied", () => approve(id, list.version))
    left = client("aud").get_json<Rules>("/rules").rules
    if left.size != 3_399 or left != list.rules[1..] { panic("the wrong rules are left") }
  })
}

// Times a rule that shares no traffic, on a list that takes seconds to check in full.
import ./support/driver { Shadow, approve, blocking, send_draft }
import ./support/hard_lists { office_to_web, pairs, quickly, with_list }

fn main() {
  with_list(pairs(), (_, list) => {
    id = quickly("pending", () => send_draft("change", office_to_web(22)))
    _ = quickly("pending", () => approve(id, list.version))
    _ = quickly("applied", () => approve(id, list.version, "walt"))

    again = send_draft("change", blocking("10.0.0.0/18", "10.0.0.0/18", "7", "first"))
    report = again.rejection else panic("a rule was shadowed, and that wasn't noticed")
    shadow = Shadow { rule: list.rules[2_506].id, caught_by: [again.id] }
    if report.count != 1 or report.shadows != [shadow] { panic("the wrong rules were named") }
  })
}

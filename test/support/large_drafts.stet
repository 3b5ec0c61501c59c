// Drafts that are as large as a request can be.
import ./driver { Answer, blocking, send_draft }

// As long as a range can be written.
pub const long_range =
  "fd00:1111:2222:3333:4444:5555:111.111.111.111-fd00:1111:2222:3333:4444:5555:222.222.222.222"

// Puts a rule first for each of `count` ports.
pub fn propose_ports(from: Int, count: Size, author: Str = "eve") -> Answer {
  changes = List.filled_by(count, n => blocking(long_range, long_range, "{from + n}", "first"))
  send_draft("changes", "[{changes.join(",")}]", author)
}

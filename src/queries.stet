// The server library passes over any part of a query that it can't use, and the reply then looks
// like an answer to all of it. These refuse such a query.
import error
import format
import url
import server/http { Request }
import server/store { InMemory, Iter }

// A query's record also needs `null_is_none = false`, or an empty value is read as left out.
pub type Filter = Text where not it.is_empty(), "can't be empty"

pub data NoQuery is http.Query {}

const names<Q: http.Query>: List<Str> = format.names_of<Q, http.InQuery>()

// Fails if the request's query has a name that isn't one of Q's fields.
pub fn require_known_names<Q: http.Query>(request: Request) {
  for param in url.parse_query(request.target().cut('?').1 else "") {
    if not names<Q>.has(param.name) { fail bad_field(param.name, "this route doesn't take it") }
  }
}

// Fails unless `from` is empty, or is the `next` of a page of these rows. The store takes anything
// else to mean the first page, whereas a real cursor is past the first row, if that's still there.
pub fn require_cursor<K: store.SavedKey + Equal, V: Copy + Owned, O: store.Order<K, V, InMemory>>(
  from: Str,
  rows: Iter<K, V, InMemory, O>,
) {
  if from == "" { return }
  first = (copy rows).page("", 1, (key, _) => key).items
  if (copy rows).page(from, 1, (key, _) => key).items == first {
    fail bad_field("from", "it isn't the next of one of this list's pages")
  }
}

fn bad_field(name: Str, why: error.Sentence) -> error.Error {
  error.with_field(error.bad_request(why), name)
}

// The server library passes over any part of a query that it can't use, and the reply then looks
// like an answer to all of it. These refuse such a query, and src/paging.stet refuses a bad cursor.
import error
import format
import url
import server/http { Request }

// A query's record also needs `null_is_none = false`, or an empty value is read as left out.
pub type Filter = Text where not it.is_empty(), "can't be empty"

pub data NoQuery is http.Query {}

const names<Q: http.Query>: List<Str> = format.names_of<Q, http.InQuery>()

// Fails if the request's query has a name that isn't one of Q's fields.
pub fn require_known_names<Q: http.Query>(request: Request) {
  for param in url.parse_query(request.target().cut('?').1 else "") {
    if not names<Q>.has(param.name) { fail bad_field(param.name, "this route doesn't take it") }
  }
}

pub fn bad_field(name: Str, why: error.Sentence) -> error.Error {
  error.with_field(error.bad_request(why), name)
}

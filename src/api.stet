// The inputs and replies that several routes share.
import error
import format
import json { Json }
import time { Date }
import url
import server/http { Created }
import server/owned
import server/row

pub type Name = Text
  where not it.is_blank() and it.char_count() <= 200, "must have 1 to 200 characters"

// Reads a list's `after` and `limit` from the query string.
pub type Paging = owned.Wanted<500>

pub data NoFields {}
pub NoFields is Json, http.Query

// Refuses any name in the query string that isn't a field of A or B, which are the handler's other
// inputs. They would ignore it, and so answer a different question from the one that was asked.
pub data Only<A, B = NoFields> {}

const names_in<T: http.Query>: List<Str> = format.names_of<T, http.InQuery>()

pub Only<A: http.Query, B: http.Query> is http.Input {
  source = :request

  fn read(request: http.Request, _name: Str) -> Only<A, B> {
    (_, query) = request.target().cut('?')
    for url.Param { name, .. } in url.parse_query(query else "") {
      is_taken = names_in<A>.has(name) or names_in<B>.has(name)
      if not is_taken { fail bad_field(name, "isn't taken by this route") }
    }

    Only {}
  }
}

// For a question that's asked in the query string, so that no part of it is lost in a body. It
// refuses any body but an empty one or `{}`.
pub data NoBody {}

pub NoBody is http.Input {
  source = :request

  fn read(request: http.Request, _name: Str) -> NoBody {
    body = request.any_sent().body()  // A GET can't take an http.Body.
    if body.is_empty() { return NoBody {} }
    _ = json.decode_strict<NoFields>(body) catch _ {
      fail error.bad_request("this takes no body, so ask in the query string")
    }

    NoBody {}
  }
}

pub data Added { id: Int }
pub Added is Json

// The reply to a POST, given what its `insert … returning id` returned.
pub fn created(id: Int?) -> Created<Added> { Created(Added { id: row.required(id) }) }

// Every site's day is taken to be UTC's.
pub fn today() -> Date { time.date(Clock.now()) }

pub fn bad_field(field: Str, reason: error.Sentence) -> error.Error {
  error.with_field(error.bad_request(reason), field)
}

// The limits for the routes that may work through the whole company at once.
pub const max_planning_time = 30s

pub fn company_wide() -> http.Options { http.Options { cpu: max_planning_time, memory: 1 << 30 } }

// For long work that's given up because its request has run out of time, or was canceled.
pub fn out_of_time() -> error.Error { error.unavailable("this took too long to work out") }

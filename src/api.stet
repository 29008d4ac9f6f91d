// The inputs and replies that several routes share.
import error
import json { Json }
import time { Date }
import server/http { Created }
import server/owned
import server/row

pub type Name = Text
  where not it.is_blank() and it.char_count() <= 200, "must have 1 to 200 characters"

// Reads a list's `after` and `limit` from the query string.
pub type Paging = owned.Wanted<500>

pub data Added { id: Int }
pub Added is Json

// The reply to a POST, given what its `insert … returning id` returned.
pub fn created(id: Int?) -> Created<Added> { Created(Added { id: row.required(id) }) }

// Every site's day is taken to be UTC's.
pub fn today() -> Date { time.date(Clock.now()) }

pub fn bad_field(field: Str, reason: error.Sentence) -> error.Error {
  error.with_field(error.bad_request(reason), field)
}

// The limits for the routes that may work through the whole company at once.
pub const max_planning_time = 20s

pub fn company_wide() -> http.Options { http.Options { cpu: max_planning_time, memory: 1 << 30 } }

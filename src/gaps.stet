// Managers ask what one person needs, and who is lacking now or will be by a given date.
import error
import json { Json }
import time { Date }
import server/db { Tx }
import server/http
import server/verbs { Verbs }
import ./access { User }
import ./api { NoBody, Only }
import ./core/needs { Months }
import ./core/standings { Standing, Status }
import ./employees { Filter }
import ./records

pub fn add_routes(edit router: access.Router) {
  router.query("GET /employees/:id/training", show_training)
  router.with(api.company_wide(), group => group.query("GET /gaps", list_gaps))
}

// The last day that a question is about.
pub data Horizon { by: Date? = none }
pub Horizon is http.Query { null_is_none = false }

// Only today's requirements are kept, so there's no true answer about the past.
pub fn Horizon.last_day(self, today: Date) -> Date {
  by = @by else today
  if by < today { fail api.bad_field("by", "can't be in the past") }
  by
}

data Line {
  training_id: Int,
  training: Text,
  renewal_months: Months?,
  status: Status,
  passed_on: Date?,
  lapses_on: Date?,
  due_on: Date?,
}

Line is Json { writes_null = true }

fn line(standing: Standing, names: Map<Int, Text>) -> Line {
  Line {
    training_id: standing.training_id,
    training: names.get(standing.training_id) else panic("a foreign key keeps each training"),
    renewal_months: standing.renewal_months,
    status: standing.status,
    passed_on: standing.held?.passed_on,
    lapses_on: standing.held?.lapses_on,
    due_on: standing.due_on,
  }
}

data Training is Json { by: Date, required: List<Line> }

fn show_training(
  user: User,
  edit tx: Tx,
  id: Int,
  horizon: Horizon,
  _: Only<Horizon>,
  _: NoBody,
) -> Training {
  today = api.today()
  by = horizon.last_day(today)
  person = access.roster(user).where("id = {id}")
  [record] = records.load(edit tx, person, today, by) else fail error.not_found()
  names = records.training_names(edit tx)
  Training { by, required: record.standings.map(each => line(each, names)) }
}

data Lacking is Json { employee_id: Int, name: Text, gaps: List<Line> }
data Report is Json { by: Date, employees: List<Lacking> }

// Whoever has the most urgent gap comes first.
fn list_gaps(
  user: User,
  edit tx: Tx,
  horizon: Horizon,
  filter: Filter,
  _: Only<Horizon, Filter>,
  _: NoBody,
) -> Report {
  today = api.today()
  by = horizon.last_day(today)
  team = filter.applied_to(edit tx, access.team(user), today)
  names = records.training_names(edit tx)
  var lacking = records.load_lacking(edit tx, team, today, by)
  lacking.sort_by(record => record.standings[0].urgency())

  Report {
    by,
    employees: lacking.map(record => Lacking {
      employee_id: record.employee_id,
      name: record.name,
      gaps: record.standings.map(gap => line(gap, names)),
    }),
  }
}

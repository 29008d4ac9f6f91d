// Reads employees' training records, and works out where each of them stands.
import sql { Row }
import tasks
import time { Date }
import server/db { Tx }
import ./access { People }
import ./api
import ./catalog { Entry }
import ./core/needs { Post, Requirement }
import ./core/qualifications { Pass }
import ./core/standings { Credit, Standing }
import ./core/timelines { Change, Timeline }
import ./employees { Employee }
import ./moves { Move }

pub data Record { employee_id: Int, name: Text, posts: Timeline<Post>, standings: List<Standing> }

data CreditRow is Row { employee_id: Int, training_id: Int, day: Date, is_refresher: Bool }

// The records are in order of id, and each one's standings in order of urgency.
pub fn load(edit tx: Tx, people: People, today: Date, by: Date) -> List<Record> {
  load_with(edit tx, people, (posts, requirements, credits) => {
    standings.standings_of(posts, requirements, credits, today, by)
  })
}

// Like `load`, for the active employees who will be lacking by the day `by`, and with only their
// gaps.
pub fn load_lacking(edit tx: Tx, people: People, today: Date, by: Date) -> List<Record> {
  var found = load_with(edit tx, people.where("is_active"), (posts, requirements, credits) => {
    standings.gaps_of(posts, requirements, credits, today, by)
  })

  found.retain(record => not record.standings.is_empty())
  found
}

fn load_with(
  edit tx: Tx,
  people: People,
  assess: fn(Timeline<Post>, [Requirement], [Credit]) -> List<Standing>,
) -> List<Record> {
  requirements = tx.all<Requirement>("select * from {access.requirements()}")
  credits = load_credits(edit tx, people)
  changes = load_moves(edit tx, people)
  originals = tx.all<Employee>("select * from {employees.with_original_posts(people)} order by id")
  originals.map(employee => {
    // A large company takes seconds, and the core has other requests to answer, such as /healthz.
    if not tasks.yield_now() { fail api.out_of_time() }

    Employee { id, name, job_id, site_id, duty_ids, .. } = employee
    posts = timelines.of(Post { job_id, site_id, duty_ids }, changes.get(id) else [])
    found = assess(posts, requirements, credits.get(id) else [])
    Record { employee_id: id, name, posts, standings: found }
  })
}

// The keys are employees' ids.
fn load_moves(edit tx: Tx, people: People) -> Map<Int, List<Change<Post>>> {
  var changes = Map<Int, List<Change<Post>>>()
  for move in tx.all<Move>("select * from {moves.rows(people)}") {
    Move { employee_id, day, job_id, site_id, duty_ids, .. } = move
    changes.get_or_insert(employee_id, [])
      .push(Change { day, value: Post { job_id, site_id, duty_ids } })
  }

  changes
}

// The keys are employees' ids.
fn load_credits(edit tx: Tx, people: People) -> Map<Int, List<Credit>> {
  var credits = Map<Int, List<Credit>>()
  for CreditRow { employee_id, training_id, day, is_refresher } in tx.all<CreditRow>("""
    select employee_id, training_id, day, is_refresher
    from {people.passes()}
    join {access.courses()} on course.id = pass.course_id
    join {access.course_trainings()} on course_training.course_id = course.id
    """) {
    credits.get_or_insert(employee_id, [])
      .push(Credit { training_id, pass: Pass { day, is_refresher } })
  }

  credits
}

pub fn training_names(edit tx: Tx) -> Map<Int, Text> {
  Map.of(tx.all<Entry>("select * from {access.trainings()}"), entry => (entry.id, entry.name))
}

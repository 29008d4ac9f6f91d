// Compares reports, and what a class closes, with a slow model that's written from the rules in
// NOTES.md and asks about one day at a time. Its periods are short, so that much happens by `by`.
import random
import time { Date }
import ./choices { Offer }
import ./needs { Months, Post, Requirement }
import ./qualifications { Pass }
import ./samples { today }
import ./standings { Credit, Standing, Status }
import ./timelines { Change }

const trainings: List<Int> = [1, 2]
const for_life = 1200

data Career {
  original: Post,
  moves: List<Change<Post>>,
  requirements: List<Requirement>,
  credits: List<Credit>,
}

fn on(number: Int) -> Date {
  today().plus_days(number) else panic("a test's date is near")
}

fn end_of(start: Date, months: Int) -> Date { start.plus_months(months) else panic("it's near") }

// Returns none if that day's post doesn't demand the training.
fn Career.period(self, training: Int, day: Date) -> Int? {
  latest = @moves.filter(move => move.day <= day).max_by(move => move.day)
  post = latest?.value else @original
  @requirements
    .filter(rule => {
      rule.training_id == training
        and (rule.job_id else post.job_id) == post.job_id
        and (rule.duty_id is none or post.duty_ids.any(id => id == rule.duty_id))
    })
    .map(rule => Int(rule.renewal_months else for_life))
    .min()
}

// The day of the latest pass before `limit` that counts, when the day being judged has `period`.
fn Career.passed_on(self, training: Int, limit: Date, period: Int) -> Date? {
  own = @credits.filter(credit => credit.training_id == training and credit.pass.day < limit)
  for Credit { pass, .. } in reverse own.sorted_by(credit => credit.pass.day) {
    if not pass.is_refresher { return pass.day }
    months = @period(training, pass.day) else period
    if @passed_on(training, pass.day, months) is some(last) and pass.day < end_of(last, months) {
      return pass.day
    }
  }

  none
}

fn Career.lacks(self, training: Int, day: Date) -> Bool {
  period = @period(training, day) else return false
  last = @passed_on(training, on(1000), period) else return true
  end_of(last, period) <= day
}

data Line { status: Status, due_on: Date?, period: Int, passed_on: Date?, lapses_on: Date? }

fn Career.line(self, training: Int, by: Date) -> Line? {
  demanded = today().through(by).filter(day => @period(training, day) is not none)
  due_on = demanded.filter(day => @lacks(training, day)).min()
  period = try @period(training, try (due_on else demanded.max()))
  passed_on = @passed_on(training, on(1000), period)
  lapses_on = if period == for_life { none } else { passed_on.map(day => end_of(day, period)) }
  status: Status = if due_on is none {
    :current
  } else if due_on == today() {
    if passed_on is none { :missing } else { :lapsed }
  } else if due_on == lapses_on {
    :expiring
  } else {
    :upcoming
  }

  Line { status, due_on, period, passed_on, lapses_on }
}

fn Career.closes(self, offer: Offer, training: Int, due_on: Date) -> Bool {
  pass = Pass { day: offer.day, is_refresher: offer.is_refresher }
  with_pass = Career { ..self, credits: @credits + [Credit { training_id: training, pass }] }
  later = max(offer.day, due_on)
  @lacks(training, later) and not with_pass.lacks(training, later)
}

// Days are mostly the first or second of a month, so that moves, passes and lapses often coincide.
fn some_day(edit rng: random.Rng, first_month: Int, months: Size) -> Date {
  start = end_of(today(), first_month + rng.below(months + 1))
  start.plus_days([0, 0, 1, -1, -15][rng.below(5)]) else panic("a test's date is near")
}

fn some_post(edit rng: random.Rng) -> Post {
  Post { job_id: rng.below(3), site_id: 1, duty_ids: [1, 2].filter(_ => rng.below(3) == 0) }
}

fn some_career(edit rng: random.Rng) -> Career {
  periods: List<Months?> = [1, 2, 2, 3, 5, none]
  requirements = List.filled_by(5, _ => Requirement {
    training_id: 1 + rng.below(2),
    job_id: [some(0), some(1), none][rng.below(3)],
    duty_id: [some(1), some(2), none][rng.below(3)],
    renewal_months: periods[rng.below(6)],
  })

  days = Set.of(List.filled_by(rng.below(7), _ => some_day(edit rng, -5, 9)))
  moves = days.map(day => Change { day, value: some_post(edit rng) })
  credits = List.filled_by(rng.below(12), _ => Credit {
    training_id: 1 + rng.below(2),
    pass: Pass { day: min(some_day(edit rng, -6, 6), today()), is_refresher: rng.below(3) > 0 },
  })

  Career { original: some_post(edit rng), moves, requirements, credits }
}

fn Career.real_list(self, first: Date, by: Date) -> List<Standing> {
  standings.standings_of(timelines.of(@original, @moves), @requirements, @credits, first, by)
}

fn line_of(standing: Standing) -> Line {
  Line {
    status: standing.status,
    due_on: standing.due_on,
    period: standing.renewal_months else for_life,
    passed_on: standing.held?.passed_on,
    lapses_on: standing.held?.lapses_on,
  }
}

test "each line of a report, and each class that closes it, agrees with the model" {
  set_time_limit(120s)
  var rng = random.new(1), seen = Set<Status>()
  for _ in 0..3000 {
    (career, by) = (some_career(edit rng), max(some_day(edit rng, 0, 3), today()))
    list = career.real_list(today(), by)
    expect list.map(line => (line.training_id, line_of(line))).sorted_by(each => each.0)
      == trainings.filter_map(training => (training, try career.line(training, by)))

    for gap in list {
      seen.add(gap.status)
      due_on = gap.due_on else continue
      for _ in 0..10 {
        day = max(some_day(edit rng, 0, 5), today())
        offer = Offer { ..samples.full("{day}", trainings), is_refresher: rng.below(2) == 0 }
        expect offer.closes(gap) == career.closes(offer, gap.training_id, due_on)
      }
    }
  }

  expect seen.size == Status.all.size
}

test "`due_on` is the first day on which that day's own report has the gap" (seed: u64) {
  var rng = random.new(seed)
  (career, by) = (some_career(edit rng), on(100))
  var first_shown = Map<Int, Date>()
  for day in today().through(by) {
    for line in career.real_list(day, day) {
      if line.status is not :current { _ = first_shown.get_or_insert(line.training_id, day) }
    }
  }

  forecast = career.real_list(today(), by).filter_map(line => (line.training_id, try line.due_on))
  expect Map.of_pairs(forecast) == first_shown
}

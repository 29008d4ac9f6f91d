// Something that changes on given days, such as a person's post.
import time { Date }

// The value holds from its day until the next change.
pub data Change<T> { day: Date, value: T }

// `original` holds on every day before the first change.
pub type Timeline<T> { pub readonly original: T, pub readonly changes: List<Change<T>> }
  claim every i in 0..@changes.size {
    every j in 0..i { @changes[j].day <= @changes[i].day }
  }

// The changes may be in any order.
pub fn of<T>(take original: T, take changes: List<Change<T>>) -> Timeline<T> {
  claim identical(result.original, original) and is_permutation(result.changes, changes)

  changes.sort_by(change => change.day)
  Timeline { original, changes }
}

pub fn Timeline.on(self, day: Date) -> read T {
  // It's from the latest change that has come by that day, if there is one.
  claim if @changes.find_last_where(change => change.day <= day) is some(at) {
    identical(result, @changes[at].value)
  } else {
    identical(result, @original)
  }

  past = @changes.partition_point(change => change.day <= day)
  if past == 0 { @original } else { @changes[past - 1].value }
}

// Splits the days from `first` through `last` into runs with no change, and returns the first day
// of each.
pub fn Timeline.starts(self, first: Date, last: Date) -> List<Date> {
  require first <= last
  claim every start in result { first <= start <= last }
  claim every day: Date {
    if first <= day <= last {
      any start in result { @is_steady(start, day) }
    }
  }

  [first] + @changes.map(change => change.day).filter(day => first < day <= last)
}

pub spec fn Timeline.is_steady(self, first: Date, last: Date) -> Bool {
  first <= last and every day: Date {
    if first <= day <= last { identical(@on(day), @on(last)) }
  }
}

pub fn Timeline.map<T, U>(self, f: fn(T) -> U) -> Timeline<U> {
  claim every day: Date { identical(result.on(day), f(@on(day))) }

  changes = @changes.map(change => Change { day: change.day, value: f(change.value) })
  Timeline { original: f(@original), changes }
}

// A feature's volume at any moment of its past.
//
// Growth can be logged with any date, and one feature may have tens of thousands of passes and as
// many changes. So the growth is added up once, and each pass looks its volume up.
import ./drift { amount_since, Change }

// What today's `records` were just before `at`. Backdated deletions can make that negative.
pub spec fn volume_before(records: Int, changes: [Change], at: Moment) -> Int {
  records - amount_since(changes, :growth, at)
}

spec fn total_growth(changes: [Change]) -> Int {
  changes.sum(change => if change.kind is :growth { change.amount } else { 0 })
}

// `volumes[i]` is what was there before the latest `i` changes.
pub type Volumes { today: Int, latest_first: List<Change>, volumes: List<i128> }
  claim every i in 0..@latest_first.size {
    every j in 0..i { @latest_first[j].at >= @latest_first[i].at }
  }
  claim @volumes.size == @latest_first.size + 1
  claim every i, volume in @volumes { volume == @today - total_growth(@latest_first[..i]) }

pub spec fn Volumes.exact(self, at: Moment) -> Int { volume_before(@today, @latest_first, at) }

pub fn Volumes.new(records: Int, changes: [Change]) -> Volumes {
  claim every at: Moment { result.exact(at) == volume_before(records, changes, at) }

  latest_first = changes.sorted_by(change => -change.at.micros())
  var volume = i128(records), volumes: List<i128> = [i128(records)]
  for done, change in latest_first {
    invariant volume == records - total_growth(latest_first[..done])

    if change.kind is :growth { volume -= change.amount }
    volumes.push(volume)
  }

  Volumes { today: records, latest_first, volumes }
}

pub fn Volumes.before(self, at: Moment) -> i128 {
  claim result == @exact(at)

  since = @latest_first.partition_point(change => change.at >= at)
  proof split_at(@latest_first, since, at)
  @volumes[since]
}

proof fn split_at(changes: [Change], since: Int, at: Moment) {
  require 0 <= since <= changes.size
  require every i, change in changes { (change.at >= at) == (i < since) }
  claim amount_since(changes, :growth, at) == total_growth(changes[..since])
}

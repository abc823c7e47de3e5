// A feature's volume at any moment of its past.
//
// Growth can be logged with any date, and one feature may have tens of thousands of passes and as
// many changes. So the growth is added up once, and each pass looks its volume up.
import ./drift { amount_since, Change }

// What today's `records` were just before `at`. Backdated deletions can make that negative.
pub spec fn volume_before(records: Int, changes: [Change], at: Moment) -> Int {
  records - amount_since(changes, :growth, at)
}

// `volumes[i]` is what was there before the latest `i` changes.
pub type Volumes { latest_first: List<Change>, volumes: List<i128> }

pub fn Volumes.new(records: Int, changes: [Change]) -> Volumes {
  latest_first = changes.sorted_by(change => -change.at.micros())
  var volume = i128(records), volumes: List<i128> = [i128(records)]
  for change in latest_first {
    if change.kind is :growth { volume -= change.amount }
    volumes.push(volume)
  }

  Volumes { latest_first, volumes }
}

pub fn Volumes.before(self, at: Moment) -> i128 {
  @volumes[@latest_first.partition_point(change => change.at >= at)]
}

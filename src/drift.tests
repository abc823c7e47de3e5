import ./policy { initial_policy }

// A rehearsal of 1,000 records at second 100.
const rehearsed = Baseline { at: Moment.from_seconds(100), records: 1_000 }

fn change(kind: Kind, amount: Amount, second: u8 = 200) -> Change {
  Change { at: Moment.from_seconds(second), kind, amount }
}

fn drift_of(changes: [Change]) -> i128 { drift_since(initial_policy, rehearsed, changes, []) }

test "each kind of change has its weight" {
  expect drift_of([]) == 0
  expect drift_of([change(:growth, 100)]) == 20
  expect drift_of([change(:new_feature, 1)]) == 25
  expect drift_of([change(:upgrade, 3)]) == 30

  shared = [change(:new_feature, 1), change(:upgrade, 3)]
  expect drift_since(initial_policy, rehearsed, [change(:growth, 100)], shared) == 75
}

test "a change counts from the moment that the rehearsal began" {
  expect drift_of([change(:upgrade, 1, second: 99)]) == 0
  expect drift_of([change(:upgrade, 1, second: 100)]) == 10
}

test "a fraction of a point is rounded up, but only once" {
  expect drift_of([change(:growth, 1)]) == 1
  expect drift_of(List.filled(500, change(:growth, 1))) == 100
  expect drift_of([change(:growth, 500)]) == 100
  expect drift_of([change(:growth, 501)]) == 101
}

test "a deletion offsets growth, and nothing else" {
  expect drift_of([change(:growth, 100), change(:growth, -40)]) == drift_of([change(:growth, 60)])
  expect drift_of([change(:growth, -900), change(:upgrade, 3)]) == 30
}

test "the largest changes don't overflow" {
  policy = Policy { ..initial_policy, points_per_growth_percent: 1_000_000 }
  changes = List.filled(1_000, change(:growth, max_records))
  drift = drift_since(policy, Baseline { ..rehearsed, records: 1 }, changes, [])
  expect drift == i128(max_records) * 100_000_000_000
}

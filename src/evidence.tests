import ./policy { initial_policy }

fn day(number: Int) -> Moment { Moment.epoch() + 24h * number }

fn pass(on_day: Int, seconds: Seconds = 600) -> Rehearsal {
  outcome = Outcome.passed(Measurement { records: 1_000, seconds })
  Rehearsal { at: day(on_day), direction: :export, outcome }
}

fn failure(on_day: Int) -> Rehearsal {
  Rehearsal { at: day(on_day), direction: :export, outcome: :failed }
}

fn export_of(rehearsals: [Rehearsal], now: Moment = day(10), shared: [Change] = []) -> Standing {
  feature = FeatureHistory { id: "1", name: "mail", records: 1_500, rehearsals: copy rehearsals }
  standing_of(initial_policy, feature, shared, :export, now)
}

test "a step has no evidence until it has been rehearsed itself" {
  expect export_of([]) is :undecided
  expect export_of([Rehearsal { ..pass(1), direction: :import }]) is :undecided
  expect export_of([pass(1), Rehearsal { ..failure(2), direction: :import }]).is_current()
}

test "a failure overrides earlier successes, whichever was logged first" {
  failed_on = each(2, 3)  // On day 2 it's a tie.
  expect export_of([pass(1), pass(2), failure(failed_on)]) == :failed(day(failed_on))
  expect export_of([failure(failed_on), pass(2), pass(1)]) == :failed(day(failed_on))
}

test "a later success counts again" {
  expect export_of([failure(1), pass(2)]).is_current()
  expect export_of([pass(2), failure(1)]).is_current()
}

test "a pass is corrected by logging another at the same moment" {
  expect export_of([pass(1, seconds: 6), pass(1, seconds: 60)]) is :passed(evidence)
    and evidence.measured.seconds == 60
}

test "evidence is current up to and including its last moment" {
  expect export_of([pass(1)], now: day(366)).is_current()
  expect export_of([pass(1)], now: day(366) + 1us)
    is :passed(Evidence { is_too_old: true, has_drifted: false, .. })
}

test "evidence is current up to and including the limit on drift" {
  upgrade = Change { at: day(2), kind: :upgrade, amount: 10 }
  expect export_of([pass(1)], shared: [upgrade]).is_current()
  expect export_of([pass(1)], shared: [upgrade, Change { at: day(3), kind: :growth, amount: 1 }])
    is :passed(Evidence { is_too_old: false, has_drifted: true, .. })
}

test "a duration is scaled to today's volume, and rounded up" {
  expect export_of([pass(1)]) is :passed(evidence) and evidence.scaled_seconds == 900
  expect scale(Measurement { records: 3, seconds: 10 }, 1) == 4
  expect scale(Measurement { records: 3, seconds: 10 }, 0) == 0
  expect scale(Measurement { records: 1, seconds: 1_000_000_000 }, max_records)
    == i128(max_records) * 1_000_000_000
}

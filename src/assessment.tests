import ./evidence { Direction, Measurement, Rehearsal }
import ./policy { initial_policy }

const start = Moment.epoch()

// A feature whose given steps each took six hours for 1,000 records.
fn feature(rehearsed: [Direction], records: Records = 1_000) -> FeatureHistory {
  measured = Measurement { records: 1_000, seconds: 21_600 }
  rehearsals =
    rehearsed.map(direction => Rehearsal { at: start, direction, outcome: :passed(measured) })
  FeatureHistory { id: "1", name: "mail", records, rehearsals }
}

fn with_one_day(features: [FeatureHistory], now: Moment = start) -> Assessment {
  assess(initial_policy, History { notice_days: 1, features: copy features }, now)
}

test "an exit is proven once every feature has both steps" {
  done = feature([:export, :import])
  expect with_one_day([done, done]) is Assessment { is_proven: true, fit: :fits, .. }
  expect with_one_day([done, feature([each(Direction.all)])])
    is Assessment { is_proven: false, fit: :unknown, .. }
}

test "a contract without features has proven nothing" {
  expect with_one_day([]) is Assessment { is_proven: false, fit: :unknown, .. }
}

test "a history that may have gaps proves nothing" {
  history = History { notice_days: 1, features: [feature([:export, :import])], is_full: true }
  expect assess(initial_policy, history, start)
    is Assessment { is_proven: false, fit: :unknown, .. }
}

test "leaving may take the whole notice period, and no more" {
  expect with_one_day([feature([:export, :import], records: 2_000)]).fit is :fits
  expect with_one_day([feature([:export, :import], records: 2_001)])
    is Assessment { is_proven: true, fit: :too_slow, .. }
}

test "one slow step settles it, even if another has no measurement" {
  expect with_one_day([feature([:export], records: 5_000)]).fit is :too_slow
}

test "stale evidence still gives an estimate" {
  verdict = with_one_day([feature([:export, :import])], now: start + 24h * 400)
  expect not verdict.is_proven and verdict.fit is :fits and verdict.exit_seconds == 43_200
}

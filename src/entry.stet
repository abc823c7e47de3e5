// The entries of a contract's log. Each says what happened and when, and only its status changes.
import json { Json }
import ./drift { Amount, MovedRecords }
import ./evidence { Direction, Records, Seconds }
import ./policy { Days }

pub type Note = Text where it.size <= 2_000
pub type UpgradeSize = Int where 1 <= it <= 1_000_000

// Each `feature` is a feature's id, and each `entry` is the id of another entry.
pub type Event =
  | adoption(Adoption)
  | retirement(Retirement)
  | rehearsal_passed(Pass)
  | rehearsal_failed(Failure)
  | growth(Growth)
  | upgrade(Upgrade)
  | notice_change(NoticeChange)
  | withdrawal_request(WithdrawalRequest)
  | withdrawal_decision(WithdrawalDecision)
  | rename(Rename)

pub Event is Json { tag = :member("type") }

pub data Adoption { feature: Text, records: Records }
pub data Retirement { feature: Text }
pub data Pass { feature: Text, direction: Direction, records: MovedRecords, seconds: Seconds }
pub data Failure { feature: Text, direction: Direction }
pub data Growth { feature: Text, records: Amount }
pub data Upgrade { size: UpgradeSize }
pub data NoticeChange { from_days: Days, to_days: Days }
pub data WithdrawalRequest { entry: Text }
pub data WithdrawalDecision { entry: Text, outcome: Ruling }
pub data Rename { feature: Text, from_name: Text, to_name: Text }

pub type Ruling = approved | rejected
pub type Status = stands | disputed | withdrawn

// `at` is when it happened, which may be long before it was logged. `logged_by` is an account's id.
pub data Entry {
  at: Moment,
  event: Event,
  note: Note,
  logged_at: Moment,
  logged_by: Text,
  status: Status = :stands,
  status_source: Text? = none,  // the id of the latest request or decision about this entry
}

pub fn Event.feature(self) -> Str? {
  match self {
    :adoption(Adoption { feature, .. })
      | :retirement(Retirement { feature })
      | :rehearsal_passed(Pass { feature, .. })
      | :rehearsal_failed(Failure { feature, .. })
      | :growth(Growth { feature, .. })
      | :rename(Rename { feature, .. }) => feature
    :upgrade(_) | :notice_change(_) | :withdrawal_request(_) | :withdrawal_decision(_) => none
  }
}

// Returns the id of the entry that this is about.
pub fn Event.target(self) -> Str? {
  match self {
    :withdrawal_request(WithdrawalRequest { entry })
      | :withdrawal_decision(WithdrawalDecision { entry, .. }) => entry
    else => none
  }
}

pub fn Event.is_withdrawable(self) -> Bool {
  self is not :notice_change(_) | :rename(_) | :withdrawal_request(_) | :withdrawal_decision(_)
}

// What a feature's row keeps of its log, so that a request needn't read all of that.
pub type Tally = adoptions | records | retirements

// Returns how much the event adds to one of this feature's tallies.
pub fn Event.adds(self, id: Str, tally: Tally) -> Int {
  if @feature() != id { return 0 }
  match (self, tally) {
    (:adoption(_), :adoptions) | (:retirement(_), :retirements) => 1
    (:adoption(adoption), :records) => adoption.records
    (:growth(growth), :records) => growth.records
    else => 0
  }
}

pub fn Entry.adds(self, id: Str, tally: Tally) -> Int {
  if @status is :withdrawn { 0 } else { @event.adds(id, tally) }
}

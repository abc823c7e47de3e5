# Cloud Exit Rehearsals

An HTTP service that decides when a rehearsal for leaving a software supplier has gone stale.
Departments log rehearsed exports and imports, along with data growth, new features and upgrades.
A report then says, under the oversight office's policy, which steps need repeating, whether the
exit is proven, and whether leaving would still fit the contract's notice period.

## Running it

    stet build
    OFFICE_NAME=office OFFICE_PASSWORD='a long password' tmp/main

That creates the office's account, and serves http://127.0.0.1:8080 (set `HOST` and `PORT` to change
it). The data is kept in `data/`, or in the folder that `DATA` names. All of it is held in memory
too, so keep it under half of `STET_MEMORY`, which by default is the machine's. The quotas only
slow its growth, and a full server refuses every department's entries, failures included.

To replace the office's account, restart with a new `OFFICE_NAME` and a password. That account, or a
working office account that has the name, becomes the only office. The others' sessions get 401 and
they can never log in again, but their decisions stand. Any other name, or none, changes nothing.

In a second shell:

```sh
api() { token=$1 path=$2; shift 2; curl -s "127.0.0.1:8080$path" -H "Authorization: Bearer $token" "$@"; }
field() { python3 -c "import json, sys; print(json.load(sys.stdin)['$1'])"; }

# Ann makes an account, and the office adds it to a department.
office=$(curl -s 127.0.0.1:8080/login --json '{"name":"office","password":"a long password"}' | field token)
account=$(curl -s 127.0.0.1:8080/join --json '{"name":"ann","password":"her own password"}')
ann=$(echo "$account" | field token)
tax=/departments/$(api $office /departments --json '{"name":"Tax"}' | field id)
api $office $tax/members/$(echo "$account" | field id) -X PUT

# She rehearses the export of mail, and then the mail grows by a fifth.
acme=/contracts/$(api $ann $tax/contracts --json '{"supplier":"Acme","notice_days":90}' | field id)
mail=$acme/features/$(api $ann $acme/features \
  --json '{"at":"2024-01-01T00:00:00Z","name":"mail","records":1000000}' | field id)
api $ann $mail/rehearsals --json '{"at":"2026-11-02T09:00:00+01:00","direction":"export",
  "outcome":"passed","records":1000000,"seconds":36000}'
api $ann $mail/growth --json '{"at":"2026-12-31T00:00:00Z","records":200000}'

api $office $acme/report
```

The report gives the export a drift of 40 and a duration of 43,200 seconds. The exit isn't proven,
since the import has never been rehearsed.

## How it decides

Each feature in use has two *steps*, export and import. A pass is *too small* if it moved less than
`min_sample_percent` of the feature's volume when it began, which is the adoption plus all growth
that's dated strictly before it. Such a pass is logged, but it's no evidence: it gives no duration,
doesn't end a failure and doesn't displace an earlier pass.

Of a step's other rehearsals, the latest decides. If that passed, it's *current* while it's at most
`max_age_days` old and its drift is at most `max_drift`.
*Drift* is the sum of these points, for all that has changed since the rehearsal, rounded up once:

| Policy field | At first | Counts |
|-|-|-|
| `points_per_growth_percent` | 2 | The feature's net growth, in percent of the records that were rehearsed |
| `points_per_new_feature` | 25 | Each feature that the contract has gained |
| `points_per_upgrade_unit` | 10 | The `size` of each upgrade, on a scale that the office agrees with departments |
| `max_drift` | 100 | |
| `max_age_days` | 365 | |
| `min_sample_percent` | 10 | |

A step's duration is `seconds × today's records ÷ rehearsed records`, rounded up. The report has:

- `is_proven`: there's at least one feature in use, and every step is current.
- `exit_seconds`: the sum of the durations, stale ones included. A step that has failed, or has no
  pass that counts, has none.
- `fit`: `too_slow` if that's more than `notice_seconds`. Otherwise it's `fits` if there are steps
  and each has a duration, and `unknown` if not.
- `steps`: each with `needs_repeating`, its `reasons` (`never_rehearsed`, `failed`, `too_old`,
  `drifted`, `small_sample`), and its `evidence` or `failed_at`. A step that needs repeating has
  `small_sample` last if its latest rehearsal is a pass that's too small. It then doesn't have
  `never_rehearsed`.
- `retired`: each retired feature, in the order that they were registered, with `feature` (its id),
  `name`, `records` (its last volume), `retired_at`, the retirement's `note`, and `failed_steps`.
  Those are the directions, export first, that would have the reason `failed` if it were in use.
- `is_full`: the contract has reached 500 features or 100,000 log entries. A failure or a change may
  then have been refused, so it's never proven and never `fits`. Register it afresh to go on.
- `disputed_entries` and `withdrawn_entries`: how many entries of the log have each `status`.

## Renaming a feature

A member can rename a feature that's in use. That logs the event `rename`, dated at the present,
with `feature` (its id), `from_name` and `to_name`. The feature keeps its id, its place and its
history.

It can keep its own name, in any case. Another name has to be free, so that reusing one can't bring
back the passes from before a failure:

- A name that a feature in use has isn't free. Asking for it gets 409 `taken`.
- A retired feature's name is free for a feature adopted no earlier than its last rehearsal or
  growth.
- A name that another feature gave up, and hasn't taken back, is free for a feature adopted no
  earlier than that rename, and no earlier than any rehearsal or growth logged for the other before
  it.

An adoption that's dated too early gets 400 for `at`, and renaming a feature that was adopted too
early gets 409 `taken`. Withdrawn features and entries don't count.

## Withdrawing a wrong entry

A member can ask to withdraw a rehearsal, growth, an upgrade, an adoption or a retirement, and the
office decides. The request and the decision are entries too, with the events `withdrawal_request`
and `withdrawal_decision`, whose `entry` is the target's id.

| An entry's `status` | When | A request gets | A decision gets |
|-|-|-|-|
| `stands` | at first, and after a rejection | 201, or for any other kind of entry 409 `not_withdrawable` | 409 `no_request` |
| `disputed` | while a request is open | 409 `not_withdrawable` | 201 |
| `withdrawn` | for good, after an approval | 409 `not_withdrawable` | 409 `no_request` |

A disputed entry counts in full. A withdrawn one stays in the log and frees no quota, but reports,
volumes and the checks on later entries go as if it had never been logged. So a feature whose
adoption is withdrawn leaves the report and the list of features, frees its name and gives 404.

An approval gets 409, logs nothing and leaves the request open in three cases:

- `bad_volume`: without that growth, today's volume would be outside its limits.
- `taken`: it's a retirement, and another feature took the name later. That one counts even if it's
  retired, unless its adoption is withdrawn. A feature that has given the name up counts unless the
  name is free for this one, as above.
- `has_entries`: it's an adoption, and a rehearsal, growth or retirement of the feature still counts.

`GET /withdrawals` lists every department's open requests, in the order asked. Each has the ids
`department` and `contract`, the `supplier`, and the `request` and the `entry` as the log shows them.

## Routes

| Route | Who | Body |
|-|-|-|
| `POST /join`, `POST /login` | anyone | `name`, `password` |
| `GET /healthz` | anyone | |
| `POST /password` | signed in | `password`, `new_password` |
| `POST /logout`, `GET /policy`, `GET /departments` | signed in | |
| `PUT /policy` | office | all six fields, but `min_sample_percent` keeps its value if it's left out |
| `POST /departments` | office | `name` |
| `GET /departments/:id/members` | office | |
| `PUT`, `DELETE /departments/:id/members/:account` | office | |
| `POST /departments/:id/contracts` | member | `supplier`, `notice_days` |
| `POST /contracts/:id/notice` | member | `notice_days` |
| `POST /contracts/:id/upgrades` | member | `at`, `size` |
| `POST /contracts/:id/features` | member | `at`, `name`, `records` |
| `POST /contracts/:id/features/:id/rehearsals` | member | `at`, `direction` (`export`, `import`), `outcome` (`passed`, `failed`), and for a pass `records`, `seconds` |
| `POST /contracts/:id/features/:id/growth` | member | `at`, `records` (added, or deleted if negative) |
| `POST /contracts/:id/features/:id/name` | member | `name` |
| `POST /contracts/:id/features/:id/retirement` | member | `at` |
| `POST /contracts/:id/log/:entry/withdrawal` | member | `note`, which can't be blank |
| `POST /contracts/:id/log/:entry/decision` | office | `outcome` (`approved`, `rejected`) |
| `GET /withdrawals` | office | |
| `GET /departments/:id/contracts`, `GET /contracts/:id` | member, office | |
| `GET /contracts/:id/report`, `…/features`, `…/log` | member, office | |

A new name for a feature, supplier or department gets 400 if it has a control character, a line or
paragraph separator, or a character that Unicode calls default ignorable, such as a zero-width
space.

`at` is an RFC 3339 time that says when something happened, or when a rehearsal began. Each POST
under `/contracts` adds a log entry, and may have a `note`. Send an `Idempotency-Key` header, so
that a retry within a day isn't counted twice. A list has `items` and `next`, and takes `?limit=`
and `?from=NEXT`.

## Limits

- Stored data isn't checked again. Names and entries from an earlier version stay as they are, with
  the same reports, even where today's rules would refuse them.
- A different name, however alike, starts without the failures. Look-alike letters are allowed.
- So does a second contract, even with the same supplier.
- `/healthz` doesn't show whether entries can be saved.
- The log gives a former member by id alone.
- One account may log 60 MB in a day, counted as NOTES.md says. So on a 256 MB server, its flood of
  any entries leaves other departments room for that day.
- A rename counts toward a contract's quota like any entry, and so may fill it.

## What's proved, and what's tested

**Proved of the report,** for any policy, in whatever order things were logged. Here "the log" is
its entries that aren't withdrawn. A disputed entry counts in full. A withdrawn one has no part in a
verdict, a drift or a volume, though it can still fill the contract.

- Each feature that the log adopts is in the report once: among the retired if the log retires it,
  and otherwise among the steps. No rehearsal, growth, upgrade or adoption is dropped, counted twice
  or given to another feature.
- An exit is proven just when every feature in use has current evidence for export and import, there
  is at least one, and the contract isn't full.
- No pass counts if that step failed later, or at the same moment. Of two passes at the same moment,
  the one that comes earlier in the log never counts.
- A step's evidence is never a pass that's too small, so neither "proven" nor `fits` rests on one.
- Each step's drift, expiry, duration and reasons are those that "How it decides" describes, and the
  limits on age and drift are applied exactly.
- Many small changes of one kind give a step exactly the drift and the verdict of one equal large
  change, unless a rehearsal falls among them. The order of logging them doesn't matter.
- Logging a change never lowers the drift since a pass, unless it's a deletion. Backdated growth
  can still alter which pass is the evidence, and so improve the verdict.
- Leaving fits only if every step has a pass that no failure has overridden, and moving today's
  volumes at those passes' rates ends within the notice period. Those passes may be stale.
- A retired feature's `failed_steps` are just those that would have the reason `failed` if it were
  in use. They include each step that has failed and has had no large enough pass since.

**Proved of every route,** and also checked on every write:

- A feature's volume is its adoption plus its logged growth, and it's retired just when its log says
  so. Withdrawn entries count for neither.
- No log entry is removed, or changed in anything but its status. Each says when and by whom it was
  logged. None is dated in the future, and no pass is logged before it can have ended.
- A notice period or a feature's name only changes along with an entry that shows the old one and
  the new. No such entry is logged without the change being made.
- No feature, supplier or department is given a name with one of the characters that "Routes" rules
  out. Which characters those are is tested against Unicode's list.
- An entry is withdrawn only after a member's request for that very entry and the office's approval,
  which both stay in the log. It then stays withdrawn. Only the office's decision ends a dispute.
- Only the office changes the policy, the departments and who is a member. Only a department's
  members write its records, except for the office's decision and what follows from it.
- No account logs an entry that takes its total for the day over the allowance. The size of the
  allowance, and adding up that total, are only tested.

**Proved of a rename:** the feature gets the name that was sent. No volume, rehearsal, growth,
upgrade, adoption or retirement changes, and a step's verdict, drift and duration don't depend on
its feature's name. Like any entry, though, a rename can fill the contract.

**Proved of access:** a request can read what's in a department's contracts, features and log only
if it comes from a member or the office. The access check gives anyone else the same 404 as for a
department or a contract that doesn't exist. The proof doesn't cover:

- Departments' names and members, or the reply that's kept for a retry.
- The checks on a write, which can read any record but only accept or refuse the write.
- Ids, counts and the log's indexes. Those hold each account's daily total, the dates of rehearsals,
  growth and renames, which entries are disputed or withdrawn, and a hash of each former name.

**Where the proofs stop:**

- They're about what's in the log. That an entry has what was sent, such as a change's size or the
  office's decision, is only tested. A pass's records and seconds are taken on trust.
- A failure that's refused isn't in the log, so the exit can stay proven. That happens on a full
  server, or once an account has used its allowance. Check that a failure got 201.
- They follow a feature by its id, not its name. That a reused name brings back no passes from
  before a failure is only tested.
- The rules on writes are proved from an empty store onward. What's already on disk isn't checked
  again, so an earlier version's entries may break a newer rule. The report's proofs rely on the
  stored volumes and retirements agreeing with the log.
- They take the library's word for its store and its sign-in, and say nothing of a request that
  panics.

**Only checked on every write:** the quotas, and that no entry which still counts, other than a
rename, is about a withdrawn feature.

**Only tested:**

- That a valid request is accepted, including that members and the office can read a contract.
- That a time which has only just passed, by the server's clock, isn't refused as the future.
- That the report's route uses the present time, and how its figures are written as JSON. Every
  field but `as_of` is compared with a plain model.
- That a feature only takes a name that's free for it, even if the server's clock was set back.
- That the report and the list of features show the latest name, in the feature's old place.
- That the retired features are in the order of their registration, that `failed_steps` has export
  first, and that a retirement can't be dated before its feature's rehearsals and growth.
- Which refusal a rename, a request or a decision gets, that a retirement isn't withdrawn while
  there's a later namesake, and that the checks on names and dates overlook withdrawn entries.
- The report's two counts, the list of open requests, and that the list of features leaves out the
  withdrawn ones.
- That a `PUT /policy` sets what was sent, and keeps a `min_sample_percent` that's left out.
- That one account's flood of any entries, with retry keys or without, leaves room for other
  departments on a 256 MB server, for that day. The tests have the worst floods that were found by
  hand.
- That data from before the rules on legible and given-up names still opens.
- That the log's order is the order of logging, even across a restart.
- When a contract counts as full, and that names and dates are refused as NOTES.md says.
- That entries survive crashes, and aren't counted twice by a retry with the same key.
- That each route checks access before anything that's private could affect its reply, and that no
  list or count gives away another department's records. Timing isn't tested.
- That a restart replaces the office as described, and that a replaced account gets 401 everywhere.
- That a removed member can't read an earlier reply by repeating its request.

The report on a full contract takes about half a second. Taking a name that another feature gave up
can hold up other writes for 55 ms, if that feature has filled the contract since.

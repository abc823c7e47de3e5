# Cloud Exit Rehearsals

A German state requires its departments to prove that they could leave each major software supplier.
They do that by rehearsing: they export their records, and load them somewhere else. But a rehearsal
goes stale as it ages, as the data grows and as the software changes.

This HTTP service keeps track of that. Each department logs its rehearsals and its changes, and an
oversight office sets the policy on how much age and change is too much. A report then says which
steps need repeating, whether the exit is proven, and whether leaving would still fit the contract's
notice period.

## Getting a first report

Build the server and start it. That also creates the office's account.

    stet build
    OFFICE_NAME=office OFFICE_PASSWORD='a long password' tmp/main

Then run this in a second shell. It needs Python 3, and curl 7.82 or later.

```sh
url=http://127.0.0.1:8080
api() { token=$1 route=$2; shift 2; curl -s "$url$route" -H "Authorization: Bearer $token" "$@"; }
field() { python3 -c "import json, sys; print(json.load(sys.stdin)['$1'])"; }
days_ago() { python3 -c "from datetime import *; print(date.today() - timedelta($1), end='T09:00:00Z')"; }
summary() { python3 -c "
import json, sys
report = json.load(sys.stdin)
print('proven:', report['is_proven'], '| fit:', report['fit'], '| seconds:', report['exit_seconds'])
for step in report['steps']:
    evidence = step['evidence']
    print(' ', step['name'], step['direction'], step['reasons'] or f'drift {evidence[\"drift\"]}')"
}

# Ann makes an account, and the office adds it to a department.
office=$(curl -s $url/login --json '{"name":"office","password":"a long password"}' | field token)
account=$(curl -s $url/join --json '{"name":"ann","password":"her own password"}')
ann=$(echo "$account" | field token)
tax=/departments/$(api $office /departments --json '{"name":"Tax"}' | field id)
api $office $tax/members/$(echo "$account" | field id) -X PUT

# She registers a contract, and the one feature that her department uses under it.
acme=/contracts/$(api $ann $tax/contracts --json '{"supplier":"Acme","notice_days":90}' | field id)
mail=$acme/features/$(api $ann $acme/features \
  --json '{"at":"'$(days_ago 400)'","name":"mail","records":1000000}' | field id)

# She rehearsed its export two months ago, and the mail has since grown by a fifth.
api $ann $mail/rehearsals -o /dev/null --json '{"at":"'$(days_ago 60)'","direction":"export",
  "outcome":"passed","records":1000000,"seconds":36000}'
api $ann $mail/growth -o /dev/null --json '{"at":"'$(days_ago 7)'","records":200000}'
api $office $acme/report | summary

# Then she rehearses the import too.
api $ann $mail/rehearsals -o /dev/null --json '{"at":"'$(days_ago 3)'","direction":"import",
  "outcome":"passed","records":1200000,"seconds":50000}'
api $office $acme/report | summary
```

It prints a summary of two reports:

```text
proven: False | fit: unknown | seconds: 43200
  mail export drift 40
  mail import ['never_rehearsed']
proven: True | fit: fits | seconds: 93200
  mail export drift 40
  mail import drift 0
```

The growth has given the export a drift of 40 points, where the policy allows 100, and has
lengthened it from 36,000 seconds to 43,200. The exit is proven once the import has passed too.

## How it decides

Each feature in use has two *steps*, export and import. A rehearsal of a step either passes or
fails. A pass is *too small* if it moved less than `min_sample_percent` of the feature's volume when
it began, which is the adoption plus all growth that's dated strictly before it. Such a pass is
logged, but it's no evidence: it gives no duration, doesn't end a failure and doesn't displace an
earlier pass.

Of a step's other rehearsals, the latest decides. If that passed, it's *current* while it's at most
`max_age_days` old and its drift is at most `max_drift`. *Drift* is the sum of the points for all
that has changed since the rehearsal, rounded up once. A step's duration is
`seconds × today's records ÷ rehearsed records`, rounded up.

The office sets these six figures, and a new policy applies at once, to old evidence too.

| Policy field | At first | What it sets |
|-|-|-|
| `points_per_growth_percent` | 2 | Points for the feature's own net growth, in percent of the records that were rehearsed |
| `points_per_new_feature` | 25 | Points for each feature that the contract has gained |
| `points_per_upgrade_unit` | 10 | Points for each unit of `size` in the contract's upgrades, on a scale that the office agrees with departments |
| `max_drift` | 100 | The most drift that current evidence may have |
| `max_age_days` | 365 | The greatest age that current evidence may have |
| `min_sample_percent` | 10 | The least that a pass has to move |

## Reading a report

A report gives two separate answers: whether the exit is proven, and whether it fits.

- `is_proven` says that there's at least one feature in use, and that every step is current.
- `exit_seconds` is the sum of the steps' durations, stale ones included. A step that has failed, or
  has no pass that counts, has no duration.
- `fit` is `too_slow` if that sum is more than `notice_seconds`. Otherwise it's `fits` if there are
  steps and each has a duration, and `unknown` if not.
- `steps` gives each step with `needs_repeating`, its `reasons`, and its `evidence` or `failed_at`.
  The reasons are `never_rehearsed`, `failed`, `too_old`, `drifted` and `small_sample`. A step that
  needs repeating has `small_sample` last if its latest rehearsal is a pass that's too small, and it
  then doesn't have `never_rehearsed`.
- `retired` lists the retired features in the order that they were registered. Each has `feature`
  (its id), `name`, `records` (its last volume), `retired_at`, the retirement's `note`, and
  `failed_steps`. Those are the directions, export first, that would have the reason `failed` if it
  were in use.
- `is_full` says that the contract has reached 500 features or 100,000 log entries. A failure or a
  change may then have been refused, so it's never proven and never `fits`. To go on, register the
  contract afresh.
- `disputed_entries` and `withdrawn_entries` count the entries of the log that have each `status`.

## Changing what's in a contract

### Retiring a feature

When a department stops using a feature, a member retires it. That doesn't need the office. The
retirement's `at` can't be before a rehearsal or growth of the feature, or it gets 400.

A retired feature needs no evidence and has no part in the verdict, except that its adoption still
counts as drift. It moves from the report's `steps` to `retired`, where a step that stood failed
stays in sight. Any further entry for it, even a rename, gets 409 `retired`. To bring it back,
withdraw the retirement.

### Renaming a feature

A member can rename a feature that's in use. That logs the event `rename`, dated at the present,
with `feature` (its id), `from_name` and `to_name`. The feature keeps its id, its place and its
history.

### Choosing a name

A new name for a feature, supplier or department gets 400 if it has a control character, a line or
paragraph separator, or a character that Unicode calls default ignorable, such as a zero-width
space. So a name can't have a joiner or a variation selector, even in an emoji or a Persian word.

Two names are the same if they differ only in case, in the spaces around them or in how an accent
was typed. A feature can always keep its own name. Any other has to be *free* in its contract, so
that reusing a name can't bring back the passes from before a failure:

- A name that a feature in use has isn't free. Asking for it gets 409 `taken`.
- A retired feature's name is free for a feature adopted no earlier than its last rehearsal or
  growth.
- A name that another feature gave up, and hasn't taken back, is free for a feature adopted no
  earlier than that rename, and no earlier than any rehearsal or growth logged for the other before
  it.

An adoption that's dated too early gets 400 for `at`, and renaming a feature that was adopted too
early gets 409 `taken`. Withdrawn features and entries don't count. A new feature starts without
evidence, whatever its name.

### Withdrawing a wrong entry

A member can ask to withdraw a rehearsal, growth, an upgrade, an adoption or a retirement, and the
office decides. The request and the decision are entries too, with the events `withdrawal_request`
and `withdrawal_decision`, whose `entry` is the target's id.

| An entry's `status` | When | A request gets | A decision gets |
|-|-|-|-|
| `stands` | at first, and after a rejection | 201, or for any other kind of entry 409 `not_withdrawable` | 409 `no_request` |
| `disputed` | while a request is open | 409 `not_withdrawable` | 201 |
| `withdrawn` | for good, after an approval | 409 `not_withdrawable` | 409 `no_request` |

A disputed entry counts in full. A withdrawn one stays in the log and frees no quota, but reports,
volumes and the checks on later entries go as if it had never been logged. So a feature whose
adoption is withdrawn leaves the report and the list of features, frees its name and gives 404.

An approval gets 409, logs nothing and leaves the request open in three cases:

- It gets `bad_volume` if, without that growth, today's volume would be outside its limits.
- It gets `taken` if the entry is a retirement, and another feature took the name later. That one
  counts even if it's retired, unless its adoption is withdrawn. A feature that has given the name
  up counts unless the name is free for this one, as above.
- It gets `has_entries` if the entry is an adoption, and a rehearsal, growth or retirement of the
  feature still counts.

`GET /withdrawals` lists every department's open requests, in the order asked. Each has the ids
`department` and `contract`, the `supplier`, and the `request` and the `entry` as the log shows
them.

## Routes

| Route | Who | Body |
|-|-|-|
| `POST /join`, `POST /login` | anyone | `name`, `password` |
| `GET /healthz` | anyone | |
| `POST /password` | signed in | `password`, `new_password` |
| `POST /logout`, `GET /policy`, `GET /departments` | signed in | |
| `PUT /policy` | office | all six fields, but `min_sample_percent` keeps its value if it's left out |
| `POST /departments` | office | `name` |
| `GET /departments/:id/members` | office | |
| `PUT`, `DELETE /departments/:id/members/:account` | office | |
| `POST /departments/:id/contracts` | member | `supplier`, `notice_days` |
| `POST /contracts/:id/notice` | member | `notice_days` |
| `POST /contracts/:id/upgrades` | member | `at`, `size` |
| `POST /contracts/:id/features` | member | `at`, `name`, `records` |
| `POST /contracts/:id/features/:id/rehearsals` | member | `at`, `direction` (`export`, `import`), `outcome` (`passed`, `failed`), and for a pass `records`, `seconds` |
| `POST /contracts/:id/features/:id/growth` | member | `at`, `records` (added, or deleted if negative) |
| `POST /contracts/:id/features/:id/name` | member | `name` |
| `POST /contracts/:id/features/:id/retirement` | member | `at` |
| `POST /contracts/:id/log/:entry/withdrawal` | member | `note`, which can't be blank |
| `POST /contracts/:id/log/:entry/decision` | office | `outcome` (`approved`, `rejected`) |
| `GET /withdrawals` | office | |
| `GET /departments/:id/contracts`, `GET /contracts/:id` | member, office | |
| `GET /contracts/:id/report`, `…/features`, `…/log` | member, office | |

Joining or logging in returns a `token`, which the other routes take in the header
`Authorization: Bearer TOKEN`. Someone outside a department gets 404 for its records.

`at` is an RFC 3339 time that says when something happened, or when a rehearsal began. Each POST
under `/contracts` adds a log entry, and may have a `note`. Send an `Idempotency-Key` header, so
that a retry within a day isn't counted twice.

A list has `items` and `next`. Ask for the next page with `?from=NEXT`. A page has 50 items, unless
`?limit=` asks for a number from 1 to 200.

## Running the server

The server listens on http://127.0.0.1:8080, unless `HOST` and `PORT` say otherwise. It keeps its
data in `data/`, or in the folder that `DATA` names. All of that is held in memory too, so keep it
under half of `STET_MEMORY`, which by default is the machine's.

To replace the office's account, restart with a new `OFFICE_NAME` and an `OFFICE_PASSWORD`. That
account becomes the only office, and so does a working office account that already has the name. The
others' sessions get 401 and they can never log in again, but their decisions stand.

A new `OFFICE_NAME` without a valid password replaces nobody, so check that the new office can log
in. Naming a member or a replaced office changes nothing, and nor does naming nobody.
`OFFICE_PASSWORD` never changes the password of an account that exists.

## Limits

| What | At most |
|-|-|
| Contracts in a department | 1,000 |
| Features in a contract, counting retired and withdrawn ones | 500 |
| Entries in a contract, counting renames and withdrawn ones. After that it takes only decisions | 100,000 |
| What one account logs in a day, counted as NOTES.md says | 60 MB |
| Retry keys that one account uses in a day | 100,000 |
| Records in a feature | 10^12 |
| Seconds in a rehearsal | 10^9 |
| Days in a notice period or in `max_age_days` | 36,500 |
| A policy's points, or an upgrade's size | 10^6 |
| Bytes in a name | 200 |
| Bytes in a note | 2,000 |

**Room.** On a 256 MB server, one account's flood of any entries leaves other departments room for
that day. But the quotas only slow the data's growth, and a full server refuses every department's
entries, failures included. `/healthz` doesn't show whether entries can be saved.

**Failures that a report doesn't see.** A failure that's refused isn't in the log, so the exit can
stay proven. That happens on a full server, or once an account has used its allowance, so check that
a failure got 201. A feature with a different name starts without the failures, however alike the
names are, and look-alike letters are allowed. So does a second contract, even with the same
supplier.

**The past.** Stored data isn't checked again. Names and entries from an earlier version stay as
they are, with the same reports, even where today's rules would refuse them. The log gives a former
member by id alone.

**Speed.** The report on a full contract takes about half a second. Taking a name that another
feature gave up can hold up other writes for 55 ms, if that feature has filled the contract since.

## What's proved, and what's only tested

`stet prove` checks the proofs, which hold for every input, and `stet test --scripts` runs the
tests. The proofs take the library's word for its store and its sign-in, and say nothing of a
request that panics. They're about what's in the log, so a pass's records and seconds are taken on
trust.

What's proved of every route is also checked on every write. It's proved from an empty store onward,
so an earlier version's entries may break a newer rule. The proofs about the report rely on the
stored volumes and retirements agreeing with the log.

### The report

These are **proved** for any policy, in whatever order things were logged. Here "the log" is its
entries that aren't withdrawn. So a disputed entry counts in full, and a withdrawn one has no part
in a verdict, a drift or a volume, though it can still fill the contract.

- Each feature that the log adopts is in the report once: among the retired if the log retires it,
  and otherwise among the steps. No rehearsal, growth, upgrade or adoption is dropped, counted twice
  or given to another feature.
- An exit is proven just when every feature in use has current evidence for export and import, there
  is at least one, and the contract isn't full.
- No pass counts if that step failed later, or at the same moment. Of two passes at the same moment,
  the one that comes earlier in the log never counts.
- A step's evidence is never a pass that's too small, so neither "proven" nor `fits` rests on one.
- Each step's drift, expiry, duration and reasons are as described above, and the limits on age and
  drift are applied exactly.
- Many small changes of one kind give a step exactly the drift and the verdict of one equal large
  change, unless a rehearsal falls among them. The order of logging them doesn't matter.
- Logging a change never lowers the drift since a pass, unless it's a deletion. Backdated growth
  can still alter which pass is the evidence, and so improve the verdict.
- Leaving fits only if every step has a pass that no failure has overridden, and moving today's
  volumes at those passes' rates ends within the notice period. Those passes may be stale.
- A retired feature's `failed_steps` are just those that would have the reason `failed` if it were
  in use. They include each step that has failed and has had no large enough pass since.

It's **only tested** that the route uses the present time, how it writes its figures as JSON, and in
what order it lists the retired features and their `failed_steps`. So are its counts of disputed and
withdrawn entries. The tests compare every field but `as_of` with a plain model.

### The log

These are **proved** of every route:

- No entry is removed, or changed in anything but its status. Each says when and by whom it was
  logged. None is dated in the future, and no pass is logged before it can have ended.
- A feature's volume is its adoption plus its logged growth, and it's retired just when its log says
  so. Withdrawn entries count for neither.
- A notice period only changes along with an entry that shows the old one and the new. No such entry
  is logged without the change being made.

These are **only tested**:

- A valid request is accepted, and its entry has what was sent, such as a change's size or the
  office's decision. `PUT /policy` sets what was sent, and keeps a `min_sample_percent` that's left
  out.
- A time that has only just passed, by the server's clock, isn't refused as the future.
- The other rules on dates are applied, such as that a retirement can't be dated before its
  feature's rehearsals and growth.
- The log is in the order of logging, even across a restart. Its entries survive crashes, and aren't
  counted twice by a retry with the same key.

### Names

It's **proved** of every route that a feature's name only changes along with an entry that shows the
old one and the new, and that no such entry is logged without the change being made. It's also
proved that no feature, supplier or department is given a name that fails the check for unseen
characters.

It's **proved** that a rename gives the feature the name that was sent. It changes no volume,
rehearsal, growth, upgrade, adoption or retirement, and a step's verdict, drift and duration don't
depend on its feature's name. Like any entry, though, a rename can fill the contract.

The proofs follow a feature by its id and not by its name, so these are **only tested**:

- A feature only takes a name that's free for it, even if the server's clock was set back, and a
  reused name brings back no passes from before a failure.
- The check for unseen characters agrees with Unicode's list.
- A refused name gets the right error, and the report and the list of features show the latest name,
  in the feature's old place.
- Data from before the rules on unseen characters and given-up names still opens.

### Withdrawals

It's **proved** of every route that an entry is withdrawn only after a member's request for that
very entry and the office's approval, which both stay in the log. It then stays withdrawn. Only the
office's decision ends a dispute.

It's **checked on every write**, but not proved, that no entry which still counts, other than a
rename, is about a withdrawn feature.

These are **only tested**:

- A request or a decision gets the right refusal, and a retirement isn't withdrawn while another
  feature has taken the name.
- The checks on names and dates overlook withdrawn entries, and the list of features leaves out the
  withdrawn ones.
- The office's list has just the open requests, in the order asked.

### Access

It's **proved** of every route that only the office changes the policy, the departments and who is a
member. Only a department's members write its records, except for the office's decision and what
follows from it.

It's **proved** that a request can read what's in a department's contracts, features and log only if
it comes from a member or the office. The access check gives anyone else the same 404 as for a
department or a contract that doesn't exist. That proof has three gaps:

- It doesn't cover departments' names and members, or the reply that's kept for a retry.
- The checks on a write can read any record, though they only accept or refuse the write.
- It doesn't cover ids, counts or the log's indexes. Those hold each account's daily total, the
  dates of rehearsals, growth and renames, which entries are disputed or withdrawn, and a hash of
  each former name.

These are **only tested**:

- Members and the office can read a contract.
- Each route checks access before anything that's private could affect its reply, and no list or
  count gives away another department's records. Timing isn't tested.
- A removed member can't read an earlier reply by repeating its request.
- A restart replaces the office as described, and a replaced account gets 401 everywhere.

### Quotas

It's **proved** of every route that no account logs an entry that takes its total for the day over
the allowance. The quotas of contracts, features and entries are **checked on every write**, but not
proved.

It's **only tested** how large the allowance is, how an account's total is added up, and when a
contract counts as full. So is the room that a flood leaves on a 256 MB server, with retry keys or
without. Those tests have the worst floods that were found by hand.

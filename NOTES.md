# Notes

## Open questions about the spec
SPEC.md is a short brief. These are the answers that the program gives today.

- **What is drift?** Points for the changes since a rehearsal: for each percent of growth, each new
  feature and each unit of an upgrade's size. The oversight office sets the weights and the limit.
  The numbers that apply until it does are our own.
- **Should a rehearsal's figures be checked?** They're taken on trust. A pass may claim more records
  than the feature has, which makes growth count for less, or more seconds than have gone by since
  it began. Refusing the first would also refuse a rehearsal on made-up data.
- **Do deletions offset growth?** Yes, or +100 and -40 wouldn't equal +60. So a deletion can make
  stale evidence current again. It never offsets a new feature or an upgrade. It's checked against
  today's volume, and not the volume on its date.
- **How long does leaving take?** The sum of all steps, run one after another and around the clock.
  Working hours, parallel runs and a safety margin aren't counted.
- **Does "proven" include fitting the notice period?** No. The report gives the two answers apart.
- **Can stale evidence show that leaving fits?** Yes, however old or drifted it is. The alternative
  is to say `unknown` until it's repeated.
- **Can a wrong entry be withdrawn?** No, since a department could then hide a failure. Should the
  office be able to?
- **How much may be stored?** Our own quotas are below. They slow the growth of the data, but don't
  keep it within the server's memory, and a full server refuses every department's entries. Anyone
  may make an account, too. Should there be a total for each department, and accounts by invitation?
- **What about a full contract?** From its 500th feature or 100,000th entry on, it's never proven,
  even if nothing was refused. Are those limits high enough?
- **Who checks the office?** Changes of policy aren't in any log that a department can read, and no
  route removes an office's account or resets a password.

## Rules that must always hold
1. An exit is called proven only when every feature in use has current evidence for both export and
   import.
2. Once a rehearsal has failed, no earlier success of that step counts, whichever was logged first,
   even if the feature is retired and its name is used again.
3. Many small changes add up to exactly the same drift as one equal large change.
4. Evidence that is older, or has drifted further, than the office's policy allows is never current.
5. We're never told that leaving fits the notice period if, at today's volume, it doesn't.
6. What we've logged is never lost, edited or counted twice.
7. Only our department's members write its records, only they and the office read them, and only
   the office sets the policy.
8. A feature's volume is its adoption plus its logged growth, and it's retired just when its log
   says so. A notice period never changes without an entry in the log.
9. No entry is dated in the future, no pass is logged before it can have ended, and each entry says
   when and by whom it was logged.
10. No account adds more than 60 MB to the logs in a day, by UTC. An entry counts as its note plus
    500 bytes.
11. Every feature that we ever registered is in the report, either among the steps or among the
    retired, and never in both. Retiring a feature never hides that a step of it stood failed.
12. A pass on too small a sample is never a step's evidence, so neither "proven" nor `fits` ever
    rests on one.

## Other rules
- Where times tie, the cautious reading wins: a failure overrides a pass at the same moment, and a
  change at the moment of a rehearsal counts as drift.
- Of two passes at the same moment, the one logged later counts, so a measurement can be corrected.
  The first stays corrected even if the second is too small.
- `at` can't be before 1970. For a rehearsal, growth or a retirement, it has to be after the
  feature's own `at`.
- A pass whose `at` plus `seconds` is after the present gets 400 for `seconds`, unless anything else
  refuses it. Neither this nor the rule on a retirement's date is applied to what's already stored.
- Upgrades and new features add drift to every step of their contract. Growth only affects its own
  feature.
- The department alone decides what's out of use. A retirement that's dated before a rehearsal or
  growth of its feature gets 400 for `at`. The same moment is allowed.
- A retired feature takes no more entries and has no effect on the verdict, except that its adoption
  still counts as drift. Its name can be used again, for a new feature that starts without evidence.
  That one's `at` can't be before any rehearsal or growth that the contract has under the name.
- Two features in use under one contract can't share a name, whatever its case.
- A new policy or notice period applies at once, to old evidence too.
- The office can't be a member of a department. An account may be a member of several.
- Someone outside a department gets 404 for its records. Nothing but a membership is ever deleted.
- An entry beyond the account's daily allowance gets 429 `daily_allowance`, with a `Retry-After` for
  midnight UTC. A colleague can still log it.
- Limits: 1,000 contracts in a department, 10^12 records in a feature, 10^9 seconds in a rehearsal,
  36,500 days in a period, 10^6 for points and an upgrade's size, 200 bytes in a name and 2,000 in a
  note. Retired features count toward a contract's 500.

# Notes

## Open questions about the spec
None.

## Rules that must always hold
Where a rule speaks of rehearsals, changes or features, it means those that aren't withdrawn.

1. An exit is called proven only when every feature in use has current evidence for both export and
   import.
2. Once a rehearsal has failed, no earlier success of that step counts, whichever was logged first,
   even if the feature is retired or renamed and its name is used again. Reusing a name never brings
   back passes from before a failure under it, whenever that failure was logged.
3. Many small changes add up to exactly the same drift as one equal large change.
4. Evidence that is older, or has drifted further, than the office's policy allows is never current.
5. We're never told that leaving fits the notice period if, at today's volume, it doesn't.
6. What we've logged is never lost, edited or counted twice. A withdrawn entry stays in the log as
   it was written, and only its status changes.
7. Only our department's members write its records, only they and the office read them, and only
   the office sets the policy. The one exception is a decision on a withdrawal, which only the
   office writes.
8. A feature's volume is its adoption plus its logged growth, and it's retired just when its log
   says so. A notice period never changes without an entry in the log.
9. No entry is dated in the future, no pass is logged before it can have ended, and each entry says
   when and by whom it was logged. A moment that has passed is never refused as the future.
10. No account adds more than 60 MB to the logs in a day, by UTC. An entry counts as its note plus
    500 bytes, and a rename also as its two names plus 100 bytes each. Each text counts as JSON
    writes it, so a quotation mark is two bytes.
11. Every feature that we ever registered is in the report, either among the steps or among the
    retired, and never in both. Retiring a feature never hides that a step of it stood failed.
12. A pass on too small a sample is never a step's evidence, so neither "proven" nor `fits` ever
    rests on one.
13. No entry is withdrawn unless our department asked for that very entry and the office approved.
    Approval is final.
14. Every verdict, drift and volume is exactly what it would be had the withdrawn entries never been
    logged, except that a full contract stays full. A disputed entry counts in full.
15. A rename changes no verdict, drift, duration or volume, except that like any entry it can fill
    the contract.
16. A feature's name never changes without an entry in the log that shows the old name and the new.
17. One account's flood of any entries leaves other departments room for that day on a 256 MB
    server.
18. A replaced office account can read and change nothing. Its decisions stand.
19. No new name for a feature, supplier or department has a control character, a line or paragraph
    separator, or a character that Unicode calls default ignorable.

## Other rules
- Drift is points for the changes since a rehearsal, by README.md's formula. The office sets the
  weights and the limit, and the first policy applies until it does.
- A pass's `records` are taken on trust. It may claim more than the feature has, which makes growth
  count for less.
- Deletions offset growth, so one can make stale evidence current again, or a small sample large
  enough if it's dated before the pass. A deletion never offsets a new feature or an upgrade. It's
  checked against today's volume, and not the volume on its date.
- Leaving takes the sum of all steps, run one after another and around the clock. Working hours,
  parallel runs and a safety margin aren't counted.
- "Proven" doesn't include fitting the notice period. The report gives the two answers apart.
- Stale evidence can show that leaving fits, however old or drifted it is.
- A request to withdraw an entry is the department's. It stays open if its author leaves, and only
  the office's decision closes it.
- Withdrawing growth is checked against today's volume alone, or a retired feature's last one.
- A namesake blocks the withdrawal of a retirement if the adoption or rename that gave it the name
  was logged later, whatever its `at`. A feature that has given the name up blocks it unless the
  name is free for the retired feature's adoption, as below.
- A contract that has 100,000 entries takes decisions, but no more requests. A decision counts
  toward the allowance of the office's account, and its other refusals come before that 429.
- Where times tie, the cautious reading wins: a failure overrides a pass at the same moment, and a
  change at the moment of a rehearsal counts as drift.
- Of two passes at the same moment, the one logged later counts, so a measurement can be corrected.
  The first stays corrected even if the second is too small.
- `at` is kept to the microsecond, and `logged_at` to the millisecond.
- `at` can't be before 1970. For a rehearsal, growth or a retirement, it has to be after the
  feature's own `at`.
- A pass whose `at` plus `seconds` is after the present gets 400 for `seconds`, unless anything else
  refuses it. Neither this nor the rule on a retirement's date is applied to what's already stored.
- Upgrades and new features add drift to every step of their contract. Growth only affects its own
  feature.
- The department alone decides what's out of use. A retirement that's dated before a rehearsal or
  growth of its feature gets 400 for `at`. The same moment is allowed.
- A retired feature takes no more entries and has no effect on the verdict, except that its adoption
  still counts as drift. Its name can be used again, for a new feature that starts without evidence.
  That one's `at` can't be before any rehearsal or growth of the retired one.
- A name that a feature gave up is free only for a feature adopted no earlier than that rename, and
  no earlier than any rehearsal or growth logged for the former holder before it. If it gave the
  name up more than once, each rename counts.
- A feature hasn't given up a name if it only changed the case, or has since taken the name back.
- A feature can't be renamed to a name that it couldn't have been adopted with, at its own `at`.
  That gets 409 `taken`. Its own present name is never taken.
- A rename can't be withdrawn, doesn't hold up the withdrawal of its feature's adoption, and its
  date doesn't limit those of the feature's other entries. A retired feature can't be renamed.
- A stored name that isn't legible stays until its feature is renamed. Sending it again gets 400,
  even as the feature's own name. Accounts' names aren't checked.
- Two features in use under one contract can't share a name, whatever its case.
- A new policy or notice period applies at once, to old evidence too.
- The office can't be a member of a department. An account may be a member of several.
- Someone outside a department gets 404 for its records. Nothing but a membership is ever deleted.
- An entry beyond the account's daily allowance gets 429 `daily_allowance`, with a `Retry-After` for
  midnight UTC. A colleague can still log it.
- A 100,001st retry key within a day gets 429 `too_many`, even within the allowance.
- Anyone may make an account, and there's no total for what a department stores.
- From its 500th feature or 100,000th entry on, a contract is never proven, even if nothing was
  refused.
- No history of policies is kept for departments to read, and no route resets a password.
- A replaced office account keeps its name, so nobody can use that again. Its login gets 403
  `shut_out`. A new `OFFICE_NAME` without a valid password adds no account, and so replaces none.
- Limits: 1,000 contracts in a department, 10^12 records in a feature, 10^9 seconds in a rehearsal,
  36,500 days in a period, 10^6 for points and an upgrade's size, 200 bytes in a name and 2,000 in a
  note. Retired and withdrawn features count toward a contract's 500, and withdrawn entries toward
  its 100,000 and their author's allowance.

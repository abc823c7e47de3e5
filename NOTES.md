# Notes

## Open questions about the spec
None.

## Rules that must always hold
Where a rule speaks of rehearsals, changes or features, it means those that aren't withdrawn.

1. An exit is called proven only when every feature in use has current evidence for both export and
   import. Evidence that is older, or has drifted further, than the policy allows is never current.
   A pass on too small a sample is never evidence, so neither "proven" nor `fits` rests on one.
2. Once a rehearsal has failed, no earlier success of that step counts, whichever was logged first.
   Retiring or renaming the feature, and reusing its name, never brings back passes from before a
   failure under that name, whenever the failure was logged.
3. Many small changes add up to exactly the same drift as one equal large change.
4. A report never says that leaving fits the notice period if, at today's volume, it doesn't.
5. Every feature that was ever registered is in the report, either among the steps or among the
   retired, and never in both. Retiring a feature never hides that a step of it stood failed.
6. An entry is never lost, edited or counted twice, and only its status changes. It's withdrawn only
   if its department asked for that very entry and the office approved, and approval is final. Until
   then it counts in full. Afterward every verdict, drift and volume is exactly what it would be had
   the entry never been logged, except that a full contract stays full.
7. A feature's volume is its adoption plus its logged growth, and it's retired just when its log
   says so. A notice period or a feature's name never changes without an entry that shows the old
   one and the new. A rename changes no verdict, drift, duration or volume, except that like any
   entry it can fill the contract.
8. No entry is dated in the future, no pass is logged before it can have ended, and each entry says
   when and by whom it was logged. A moment that has passed is never refused as the future.
9. Only a department's members write its records, and only they and the office read them. Only the
   office sets the policy and writes a decision on a withdrawal. A replaced office account can read
   and change nothing, and its decisions stand.
10. No account adds more than 60 MB to the logs in a day, by UTC, and its flood of any entries
    leaves other departments room for that day on a 256 MB server. An entry counts as its note plus
    500 bytes, and a rename also as its two names plus 100 bytes each. Each text counts as JSON
    writes it, so a quotation mark is two bytes.
11. No new name for a feature, supplier or department has a control character, a line or paragraph
    separator, or a character that Unicode calls default ignorable.

## Other rules

### Evidence
- Where times tie, a failure overrides a pass, and a change counts as drift since the rehearsal. Of
  two passes, the one logged later corrects the other, even if it's too small itself.
- A pass may claim more records than its feature has, which makes growth count for less.
- Deletions offset growth, so one can make stale evidence current again, or a small sample large
  enough if it's dated before the pass. A deletion never offsets a new feature or an upgrade.
- A deletion, or the withdrawal of growth, is checked against today's volume alone, or a retired
  feature's last one, and not against the volume on its date.
- Leaving takes all steps one after another and around the clock. Working hours, parallel runs and a
  safety margin aren't counted. A new notice period applies at once.

### Dates
- `at` is kept to the microsecond, and `logged_at` to the millisecond.
- `at` can't be before 1970. For a rehearsal, growth or a retirement, it has to be after the
  feature's own `at`.
- A pass whose `at` plus `seconds` is after the present gets 400 for `seconds`, unless anything else
  refuses it.

### Names
- A feature gives up a name each time that it's renamed to one that isn't the same, and each such
  rename counts. Which of two features took a name later goes by the order of logging, whatever
  their `at`.
- A rename doesn't hold up the withdrawal of its feature's adoption, and its date doesn't limit
  those of the feature's other entries.
- A stored name that has an unseen character gets 400 if it's sent again, even as the feature's own.
  Accounts' names aren't checked for those.

### Accounts
- The office can't be a member of a department. An account may be a member of several.
- A request to withdraw an entry is the department's, so it stays open if its author leaves.
- A replaced office account keeps its name, so nobody can use that again. Its login gets 403
  `shut_out`.
- Nothing but a membership is ever deleted. No history of policies is kept for departments to read,
  and no route resets a password.

### Quotas
- An entry beyond the account's daily allowance gets 429 `daily_allowance`, with a `Retry-After` for
  midnight UTC. A colleague can still log it. There's no total for what a department stores.
- A withdrawn entry still counts toward its author's allowance. A decision counts toward that of the
  office's account, and its other refusals come before that 429.
- A retry key beyond the day's limit gets 429 `too_many`, even within the allowance.

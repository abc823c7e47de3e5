# Reviews

## 2027-01-07, of commit 5a82b59

One small bug, and no wrong verdict for a given log. Everything below was seen on the built server.
"Mail" is a feature that was adopted 200 days ago with 1,000,000 records, under the first policy.

### Bug: an entry that's dated "now" is often refused as being in the future

- **Input.** Mail passed both ways 20 days ago. A script on the server's own machine reads the clock
  to the microsecond, as Python's `datetime.now(timezone.utc).isoformat()` does. It then at once
  posts a failed export with that `at`, such as `2027-01-07T07:56:18.326512+00:00`.
- **Right answer.** 201, and the exit is no longer proven. That moment had passed before the request
  was sent, and NOTES.md's rule 9 only refuses the future.
- **What it did.** 400, "at: can't be in the future", in 256 of 300 tries. After such a refusal the
  report still said proven and `fits`. A pass that has just ended got 400 for `seconds` in 238 of
  300 tries. An upgrade dated with the `as_of` of the report just received got 400 in 114 of 200.
- **Who meets it.** Only a fast caller. Times in whole milliseconds were accepted in 300 of 300
  tries, and those sent by `curl` in 100 of 100.

### For the owner to decide

Each could hurt a user. README.md or NOTES.md names all but the fourth and fifth. Worst first:

1. **A failure that's logged after a rename misses the name's new holder.** Rename mail, not yet
   rehearsed, to "old". Adopt "mail" again, dated 200 days ago, and pass it both ways 20 days ago.
   Log a failed export of "old", dated 10 days ago, when it was still called mail, and retire it.
   The report says proven and `fits`, with the failure under `retired` as "old". NOTES.md has this
   as an open question, but its rule 2, as worded, rules it out.
2. **A refused failure leaves the exit proven.** On a 256 MB server, one account's 82,749 renames to
   200-byte names, with retry keys, ended in 507 and never met the daily allowance. Another
   department could log 6,010 more entries with long notes. Its failure then got 507, and its report
   still said proven and `fits`. So did the report of an account whose failure got 429
   `daily_allowance`. A full contract is never proven for just this reason.
3. **A rename by mistake can't be fully undone.** Mail passed 20 days ago, and "fiels" was adopted
   100 days ago. Rename mail to "files" by mistake, and straight back. Renaming "fiels" to "files"
   now gets 409 `taken`, and adopting "files", dated 100 days ago, gets 400. Nothing was rehearsed
   while mail had that name, but NOTES.md counts all of its earlier history as under it. The ticket
   refuses to withdraw a rename "since we can rename the feature again".
4. **Data from the first release can still break rule 2.** There, mail's export failed 10 days ago
   and mail was retired. "Mail" was adopted, dated 200 days ago, and passed 20 days ago. Today's
   build opens that data, and says proven and `fits`. It would refuse that adoption now.
5. **A name that only looks the same avoids the rules on names.** After mail has failed and been
   retired, "mail" with a zero-width space (U+200B) can be adopted 200 days back and given the old
   passes. The report says proven, and the failure is only under `retired`. Two such features can be
   in use at once, and a name can be just U+0000 or U+200E.
6. **Three ways to `fits`, which the owner has settled before.** The first two have a day's notice.
   - Passes of 86,400 seconds each give `too_slow`. Corrected to claim ten times the records that
     mail has, they give `fits`.
   - Full passes of 3,600 seconds 20 days ago, and passes of 100,000 records in 36,000 seconds 5
     days ago, give `too_slow`. Growth of one record, dated 10 days ago, makes the later ones too
     small, and gives `fits`.
   - With 90 days' notice, passes that are 3,000 days old give `fits`, though not proven.

### What was tried, and held

- 49,000 random adoptions, rehearsals, changes, retirements, renames and withdrawals in 700
  contracts, with many ties and varied policies. After each, the report's verdict, reasons, drifts,
  durations, names and counts matched a separate model. No two features in use shared a name.
- Odd times (1970, leap seconds, the years 0 and 9999), odd JSON, and names that differ by case,
  `ß`, ligatures or composed accents.
- No account, a stranger, another department and the office on 16 routes. Another contract's ids
  and cursors. Paging past withdrawn features, and through requests while they're decided.
- One key sent 64 times at once, and racing renames, requests and decisions. A kill amid writes,
  with every request then retried: nothing was lost or counted twice.
- A second server on the same data, and a data file cut short. Both refuse to start. Data from the
  first release opens whole, with its retry keys.
- 499 features and 99,989 entries: a report takes 0.4 s, and 100 at once didn't hold up another
  department's write. Floods of notes with retry keys, even notes of control characters, ended in
  429 and left room on a 256 MB server.

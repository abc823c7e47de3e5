# Reviews

## 2027-01-07, of commit 5a82b59

One small bug, and no wrong verdict for a given log. Everything below was seen on the built server.
"Mail" is a feature that was adopted 200 days ago with 1,000,000 records, under the first policy.

### Bug: an entry that's dated "now" is often refused as being in the future

- **Input.** Mail passed both ways 20 days ago. A script on the server's own machine reads the clock
  to the microsecond, as Python's `datetime.now(timezone.utc).isoformat()` does. It then at once
  posts a failed export with that `at`, such as `2027-01-07T07:56:18.326512+00:00`.
- **Right answer.** 201, and the exit is no longer proven. That moment had passed before the request
  was sent, and NOTES.md's rule 9 only refuses the future.
- **What it did.** 400, "at: can't be in the future", in 256 of 300 tries. After such a refusal the
  report still said proven and `fits`. A pass that has just ended got 400 for `seconds` in 238 of
  300 tries. An upgrade dated with the `as_of` of the report just received got 400 in 114 of 200.
- **Who meets it.** Only a fast caller. Times in whole milliseconds were accepted in 300 of 300
  tries, and those sent by `curl` in 100 of 100.

### For the owner to decide

Each could hurt a user. README.md or NOTES.md names all but the fourth and fifth. Worst first:

1. **A failure that's logged after a rename misses the name's new holder.** Rename mail, not yet
   rehearsed, to "old". Adopt "mail" again, dated 200 days ago, and pass it both ways 20 days ago.
   Log a failed export of "old", dated 10 days ago, when it was still called mail, and retire it.
   The report says proven and `fits`, with the failure under `retired` as "old". NOTES.md has this
   as an open question, but its rule 2, as worded, rules it out.
2. **A refused failure leaves the exit proven.** On a 256 MB server, one account's 82,749 renames to
   200-byte names, with retry keys, ended in 507 and never met the daily allowance. Another
   department could log 6,010 more entries with long notes. Its failure then got 507, and its report
   still said proven and `fits`. So did the report of an account whose failure got 429
   `daily_allowance`. A full contract is never proven for just this reason.
3. **A rename by mistake can't be fully undone.** Mail passed 20 days ago, and "fiels" was adopted
   100 days ago. Rename mail to "files" by mistake, and straight back. Renaming "fiels" to "files"
   now gets 409 `taken`, and adopting "files", dated 100 days ago, gets 400. Nothing was rehearsed
   while mail had that name, but NOTES.md counts all of its earlier history as under it. The ticket
   refuses to withdraw a rename "since we can rename the feature again".
4. **Data from the first release can still break rule 2.** There, mail's export failed 10 days ago
   and mail was retired. "Mail" was adopted, dated 200 days ago, and passed 20 days ago. Today's
   build opens that data, and says proven and `fits`. It would refuse that adoption now.
5. **A name that only looks the same avoids the rules on names.** After mail has failed and been
   retired, "mail" with a zero-width space (U+200B) can be adopted 200 days back and given the old
   passes. The report says proven, and the failure is only under `retired`. Two such features can be
   in use at once, and a name can be just U+0000 or U+200E.
6. **Three ways to `fits`, which the owner has settled before.** The first two have a day's notice.
   - Passes of 86,400 seconds each give `too_slow`. Corrected to claim ten times the records that
     mail has, they give `fits`.
   - Full passes of 3,600 seconds 20 days ago, and passes of 100,000 records in 36,000 seconds 5
     days ago, give `too_slow`. Growth of one record, dated 10 days ago, makes the later ones too
     small, and gives `fits`.
   - With 90 days' notice, passes that are 3,000 days old give `fits`, though not proven.

### What was tried, and held

- 49,000 random adoptions, rehearsals, changes, retirements, renames and withdrawals in 700
  contracts, with many ties and varied policies. After each, the report's verdict, reasons, drifts,
  durations, names and counts matched a separate model. No two features in use shared a name.
- Odd times (1970, leap seconds, the years 0 and 9999), odd JSON, and names that differ by case,
  `ß`, ligatures or composed accents.
- No account, a stranger, another department and the office on 16 routes. Another contract's ids
  and cursors. Paging past withdrawn features, and through requests while they're decided.
- One key sent 64 times at once, and racing renames, requests and decisions. A kill amid writes,
  with every request then retried: nothing was lost or counted twice.
- A second server on the same data, and a data file cut short. Both refuse to start. Data from the
  first release opens whole, with its retry keys.
- 499 features and 99,989 entries: a report takes 0.4 s, and 100 at once didn't hold up another
  department's write. Floods of notes with retry keys, even notes of control characters, ended in
  429 and left room on a 256 MB server.

## 2027-01-07, second review, of commit 7a4728e

One rare bug, which takes a clock that's set back. This review looked where the first didn't: at
accounts, upgrades, the data folder, a full server and the clock. The code is unchanged, so the
first one's findings are still open. "Mail" is as above. What moves the clock was seen in a scenario
test, and the rest on the built server.

### Bug: once the clock is set back, a rename can shed a failure

- **Input.** Mail has no rehearsals. Log a failed export, dated a minute ago. Set the server's clock
  back ten minutes, and rename mail to "old". An hour later, adopt "mail" with 1,000 records, dated
  200 days ago. Pass it both ways, dated 20 days ago, and retire "old".
- **Right answer.** 400 for the adoption's `at`, as it gets when the clock is left alone. The
  failure was logged under "mail" before the rename, so NOTES.md's rule 2 applies, and its open
  question doesn't.
- **What it did.** The adoption got 201. The report said proven and `fits`, on passes from before
  the failure, which was only under `retired` as "old".
- **Who meets it.** Hardly anyone. The rename has to come while the clock is behind the failure.

### For the owner to decide

Each could hurt a user. README.md or NOTES.md names the rule behind all but the fifth and sixth.
Worst first:

1. **A second contract with the same supplier sheds every failure.** Mail passed 20 days ago, and
   its export failed 10 days ago. Register "Acme" again in the same department, and log just the
   adoption and the passes. That report says proven and `fits`. The first still shows the failure,
   but the list has two contracts that differ only in their ids, and neither report mentions the
   other. README.md advises registering afresh once a contract is full.
2. **A member alone can turn `too_slow` into `fits`.** With a day's notice, passes of 86,400 seconds
   each give `too_slow`. Either of these then gives proven and `fits`, without the office:
   - A notice period of 36,500 days. The report has the new period, and only the log has the change.
   - A deletion of all 1,000,000 records, after which `exit_seconds` is 0.
3. **Deletions hide turnover.** Growth of 1,000,000 records gives drift 200. A later deletion of as
   many gives drift 0 and proven, though none of the rehearsed records need be left.
4. **A failure can't be logged while a mistaken retirement awaits the office.** Mail passed 20 days
   ago, and is retired by mistake. Its failure gets 409 `retired`, even once the withdrawal has been
   asked for. On approval the exit is proven on the old passes, until someone sends it again.
5. **The log doesn't say who a former member was.** `logged_by` is an id, and only the list of
   present members has names. Once Bo is removed, his entries and his open request have an id that
   the office can't look up, short of making him a member again.
6. **`/healthz` says `ok` while nothing can be saved.** Swap the data folder for a copy, or point
   its link at one, while the server runs. Entries and logins then get 503, while `/healthz` gives
   200 and reports still say proven. Where a write, the swap and a failure followed each other at
   once, the failure even got 201, in 4 of 4 tries, but only the old folder had it. With a pause of
   0.2 s it got 503. Copying older files over the live ones gave 503 in 5 of 6 tries. In the other,
   30 entries got 201, and the next start refused the data as damaged.
7. **A replaced office account keeps its rights.** After a restart with a new `OFFICE_NAME`, the old
   account's session still set the policy. So whoever steals one can't be shut out that way.
8. **500 features can't be taken back.** Beside a proven mail, adopt 499 more, and have the office
   withdraw them all. The contract stays full and unproven, and the only way on is the first item.
9. **A retry after a day counts twice.** A deletion of 300,000 records was sent again with its key.
   After 23 hours and a restart, mail had 700,000 records. After 25 hours it had 400,000.

### What was tried, and held

- Data from the second, third and fourth releases, each after a kill, and one store taken through
  all five. Verdicts, retry keys, open requests and the rules on names carried over. Each older
  release refuses today's data, and leaves it whole.
- A retry key with another body, route or account, and after a refusal, a new password, a logout
  or a member's removal. 100 removals amid that member's writes, and 800 racing changes of notice.
- Joining as "Office" or with a `role`, and a member's name as `OFFICE_NAME`. Nobody gained rights.
- Times a microsecond apart, also across a kill. Evidence expiring during 15,000 reports. A drift
  of 10^20 and a duration of 10^21 seconds, both exact. Names with spaces around them.
- Misspelt fields, odd ids and page sizes, Latin-1, 3,000 departments, and 1,120 racing contracts.
- A 128 MB server filled in three ways, and a data file that can't grow. Logins still worked, and a
  restart lost nothing. With memory full, some large reports got 503 until then.
- 400 reports at once on a nearly full contract, and 300 slow readers, on a 256 MB server. Some of
  those reports got 503 or 500, but another department's failures were all logged within 0.2 s.
- The data folder reached through a link. The server refuses to start on a data file that was
  removed or cut short while in use. README.md's example runs as written.

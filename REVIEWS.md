# Reviews

## 2027-01-08, of 922f0fc

### Bug: a buyer is told that their deal has ended, and it comes back
This is narrow. It needs the clock to be set back before a deadline's effect has been saved. It was seen
in a scene, on the whole server with a simulated clock and disk.

- **Input.** Cy's offer is primary, with a `title` condition of 3 days, and Di's is its backup.
  1. `move_clock(72h)`, and at once Cy posts `drop-condition` for `title`.
  2. `move_clock(-1h)`, and wait two minutes.
  3. Cy and Di read their offers, and Cy posts `drop-condition` again.
- **The right answer.** If step 1 says that the offer has ended, it stays ended and Di's is primary. Rule
  10 in NOTES.md says "Once I've been told that an offer has ended or been promoted, that's never taken
  back". Reads keep that rule through the same change of the clock.
- **What it did.** Step 1 got 409 `ended`, "The offer has ended." In step 3 Cy's offer was `primary` and
  Di's was `backup`. The second drop got 200, and the home became `pending` with Cy.
- With the disk full it needn't be at once. Three seconds after the deadline Cy still got 409 `ended`,
  where a read gets 503. With the clock set back and the disk mended, Cy's offer was `primary` again.

### For the owner to decide
Each of these looks deliberate, and could hurt a user. Each was tried.

1. **A home can be sold without an heir who turns up mid-deal.** Adding them gets `under_contract`, which
   the ticket doesn't list. The listed owners and the agent then closed, and the home was `sold`.
2. **One home can have two primary offers if staff spell its parcel in two ways.** "012-345" and "12-345"
   were both listed, and each took one. And "12-3" gets `already_listed` once "1-23" is listed.
3. **A wrong owner can't be seen or removed.** No route lists a home's owners. Staff added themselves,
   and then rejected an offer. The only cure is to delist, which ends every offer.
4. **One weak backup can block every notice.** With a $500,000 primary and a $490,000 first backup, a
   $900,000 second backup gets `not_next_in_line`. The owners can't reject the weak one, which may wait
   for years.
5. **A buyer can escape a notice with an amendment that the owners signed earlier.** Both owners signed
   one with unchanged terms, and then served a notice. The agent signed 71 hours into its 72, which lifted
   it. The owners have to remember to decline the amendment first.
6. **A backup can default without knowing that it was promoted.** `withdraw` doesn't say which stage the
   agent saw. A backup with no conditions that withdrew just after its promotion ended as `defaulted`.
7. **An amendment that leaves `conditions` out drops them all, for good.** One that gave a lower price and
   no `conditions` took a home from `active_kick_out` to `pending`, once everyone had signed.
8. **A deal is stuck if an owner loses their password.** Staff can't close it or delist the home. The
   other parties can't close or cancel without that owner, so only the buyer can get out.

### What else was tried, with nothing wrong
- README.md's examples. Misspelled, repeated and null fields, amounts at their limits, leap seconds, the
  year 9999, deadlines between milliseconds, odd names, ids and cursors, and a former bidder as an owner.
- Retries after a kill and after a suspension, and a key that another member or another body reused.
- Eight callers acting at random on one home, strangers among them, with the server killed each round
  (12 rounds, about 17,000 writes). There was no 5xx, leak, lost offer or second primary offer.
- A refusal that races an unsaved withdrawal, under simulated faults.
- 20 owners and 500 accepted offers, each with an amendment pending. A page, the comparison, a restart
  and the closing each took under 0.1 s. When 20,000 listings had the same deadline, a read waited 2 s.
- A second server on the same data is refused, and so is a data file cut in half after a clean stop. One
  cut after a kill opens without its later writes, and the store logs only that it removed a torn line.

## 2027-01-08, a second review, of 5b922ac
The code is the same as above. This review looked where that one didn't, and found nothing serious.

### Bug: a listing takes 501 live offers
This is slight, and no harm came of it.

- **Input.** Cy's offer is primary. Then 25 other approved agents each make 20 offers on the home.
- **The right answer.** The last of them gets 409 `too_many_offers`. NOTES.md says that a listing has up to
  "500 live offers", and elsewhere, as in the comparison, the primary offer counts as a live one.
- **What it did.** The last got 201, and the comparison gave 501 offers. The next one was refused.

### For the owner to decide
Each of these looks deliberate or is the library's way, and could hurt a user. Each was tried. Those that
need hours to pass or a full disk were tried in a scene, on the whole server.

1. **A leaked staff password can't be revoked.** After a restart with a new `STAFF_PASSWORD`, the new one
   got 401 and the old one still worked. A second staff account then suspended the first, and got 204. The
   first still logged in, made itself a home's owner, and read a buyer's offer.
2. **An outage can cost the home to a buyer who answered in time.** With the disk full, Cy's
   `drop-condition` got 507, 71 hours into a 72-hour notice. Once the disk was mended he was `kicked_out`,
   and Di was primary. The same happened with the server down for those two hours. Nobody can undo it.
   - `/healthz` answered 200 while the disk was full, and also while every write got 503 because the data
     folder had been replaced.
   - With memory full, `drop-condition`, `take-back`, `sign` and `reject` got 507 with the `idempotency-key`
     that README.md recommends, and 200 without it.
3. **A clock that's briefly fast ends deals for good.** It was a year ahead for five seconds on March 1.
   Once it was right again, Cy's offer read `condition_not_met` with an `ended_at` of April 15, and Di's was
   primary `since` April 15. Rule 10 keeps that from being taken back.
4. **Delisting doesn't shut out a wrong owner.** Staff added Di, an approved agent, by mistake, and then
   delisted the home and listed it again. Di bid on the new listing, and could still read the sellers'
   costs and Cy's terms on the old one. Both were the same on the new one (rule 6).
5. **A backup can force a buyer's hand at no risk.** One that offered $1 more, with a 730-day home sale of
   its own, was grounds for a notice, and could then withdraw. Cy's `drop-condition` just after that got
   200, though the notice had been lifted. When he then withdrew, he had `defaulted`.
6. **An ended offer doesn't show what happened in its deal.** That `defaulted` offer still lists the home
   sale in its terms. Nothing shows that it was dropped, when the offer became primary, or that there was a
   notice, which a dispute over a deposit would turn on.
7. **A retry is only safe for a day, and README.md doesn't say so.** Cy made an offer with a key, and
   withdrew it. The same request 23 hours later got the first offer's id, and 25 hours later made a new offer.
8. **A staff bid from before approvals can still win the home.** After an upgrade, the owners signed one
   and it became primary, though staff know the sellers' costs.

### What else was tried, with nothing wrong
- **Old data,** written by builds of a43b296, 76d5f91, bb76527 and 735762f that were then killed. Every
  list of offers and listings read the same, and sessions and retries still worked. An old notice was lifted,
  a half-confirmed closing finished, and an added owner found the old offers. On going back, each older
  build either read the same or refused to start.
- **A separate model of the replies,** against the whole server: 40 random sales, with about 21,700 calls
  and 284 power cuts that lasted days. It compared refusals, stages, terms, counts of signatures and
  requests, ranks, due dates to the hour, amendments, endings, net proceeds and the status. Deadlines often
  tied. It reached every ending but `delisted`.
- **Accounts:** joining with a `role` or as "Site", a `STAFF_NAME` that a member already has, a token and
  its retry after a logout and a kill, and a login after 25 wrong guesses.
- **Input:** fractional and quoted amounts, lists in place of records, and dates with no zone or no such day.
- **Size:** owners were added to a listing with 15 to 18 already, and up to 20,000 ended offers, in under
  0.4 s. After a kill, their pages gave each offer once, in order. With 100 listings of 20 owners and 500
  offers each, a public page took 0.03 s and a restart 0.9 s. Signing went on beside 32 readers of that page.
- **The data folder** reached through a link, where a second server by the real path is refused, and
  replaced while in use, where writes are refused and none is falsely confirmed. With memory full,
  deadlines, logins and a restart still worked.

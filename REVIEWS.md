# Reviews

## 2027-01-08, of 922f0fc

### Bug: a buyer is told that their deal has ended, and it comes back
This is narrow. It needs the clock to be set back before a deadline's effect has been saved. It was seen
in a scene, on the whole server with a simulated clock and disk.

- **Input.** Cy's offer is primary, with a `title` condition of 3 days, and Di's is its backup.
  1. `move_clock(72h)`, and at once Cy posts `drop-condition` for `title`.
  2. `move_clock(-1h)`, and wait two minutes.
  3. Cy and Di read their offers, and Cy posts `drop-condition` again.
- **The right answer.** If step 1 says that the offer has ended, it stays ended and Di's is primary. Rule
  10 in NOTES.md says "Once I've been told that an offer has ended or been promoted, that's never taken
  back". Reads keep that rule through the same change of the clock.
- **What it did.** Step 1 got 409 `ended`, "The offer has ended." In step 3 Cy's offer was `primary` and
  Di's was `backup`. The second drop got 200, and the home became `pending` with Cy.
- With the disk full it needn't be at once. Three seconds after the deadline Cy still got 409 `ended`,
  where a read gets 503. With the clock set back and the disk mended, Cy's offer was `primary` again.

### For the owner to decide
Each of these looks deliberate, and could hurt a user. Each was tried.

1. **A home can be sold without an heir who turns up mid-deal.** Adding them gets `under_contract`, which
   the ticket doesn't list. The listed owners and the agent then closed, and the home was `sold`.
2. **One home can have two primary offers if staff spell its parcel in two ways.** "012-345" and "12-345"
   were both listed, and each took one. And "12-3" gets `already_listed` once "1-23" is listed.
3. **A wrong owner can't be seen or removed.** No route lists a home's owners. Staff added themselves,
   and then rejected an offer. The only cure is to delist, which ends every offer.
4. **One weak backup can block every notice.** With a $500,000 primary and a $490,000 first backup, a
   $900,000 second backup gets `not_next_in_line`. The owners can't reject the weak one, which may wait
   for years.
5. **A buyer can escape a notice with an amendment that the owners signed earlier.** Both owners signed
   one with unchanged terms, and then served a notice. The agent signed 71 hours into its 72, which lifted
   it. The owners have to remember to decline the amendment first.
6. **A backup can default without knowing that it was promoted.** `withdraw` doesn't say which stage the
   agent saw. A backup with no conditions that withdrew just after its promotion ended as `defaulted`.
7. **An amendment that leaves `conditions` out drops them all, for good.** One that gave a lower price and
   no `conditions` took a home from `active_kick_out` to `pending`, once everyone had signed.
8. **A deal is stuck if an owner loses their password.** Staff can't close it or delist the home. The
   other parties can't close or cancel without that owner, so only the buyer can get out.

### What else was tried, with nothing wrong
- README.md's examples. Misspelled, repeated and null fields, amounts at their limits, leap seconds, the
  year 9999, deadlines between milliseconds, odd names, ids and cursors, and a former bidder as an owner.
- Retries after a kill and after a suspension, and a key that another member or another body reused.
- Eight callers acting at random on one home, strangers among them, with the server killed each round
  (12 rounds, about 17,000 writes). There was no 5xx, leak, lost offer or second primary offer.
- A refusal that races an unsaved withdrawal, under simulated faults.
- 20 owners and 500 accepted offers, each with an amendment pending. A page, the comparison, a restart
  and the closing each took under 0.1 s. When 20,000 listings had the same deadline, a read waited 2 s.
- A second server on the same data is refused, and so is a data file cut in half after a clean stop. One
  cut after a kill opens without its later writes, and the store logs only that it removed a torn line.

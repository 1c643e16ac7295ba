# Notes

## Rules that must always hold
1. My home is never promised to two buyers at once: it has at most one primary offer.
2. No offer is accepted, and no accepted terms change, until every owner and the buyer's agent have
   signed the very same terms.
3. My signature never carries over to a counteroffer. On an amendment that was replaced, was declined
   or has lapsed, it never counts.
4. When a deal fails, the home goes to the earliest-ranked backup that's still in force.
5. My backup keeps its place in line, whatever is amended. One that's accepted later goes behind it.
6. I'm only forced to drop a condition or leave if my agreement allows it, every owner asks for it,
   and the backup that would replace me leaves the sellers more.
7. My deal only ends if I withdraw or miss a deadline, if every owner cancels it once it's overdue, or
   if we all confirm the closing.
8. A withdrawal that names a stage never ends my offer at another.
9. Nobody can consent for me, or take back my request. One that I took back never counts as my consent,
   and I give it up if an amendment of the deal that I signed takes effect.
10. An amendment never brings back a dropped condition, or ends an offer as it takes effect.
11. An amendment of the primary offer that is pending when a notice is served never takes effect.
12. No other buyer sees my terms or my amendments, and no buyer sees the sellers' costs or net proceeds.
13. The public status says what has really been agreed, as of now.
14. Once any reply has told me that an offer has ended or been promoted, that's never taken back.
15. Every new offer comes from someone who is approved at that moment and isn't staff. Only staff change
    who is approved, and doing so changes no offer.
16. Only staff add an owner, and doing so signs nothing for them and ends no offer. No owner is ever
    removed or replaced.
17. Once a staff password has been replaced, neither it nor any token from before works, and nobody
    else's account has changed.

## Other rules

### Members and listings
- An account can't be deleted.
- Any member can be an owner, including staff, and an agent whose offers on the home have all ended.
- Staff see only the offers that they're a party to, as an owner or by a bid from before approvals. But
  `has_live_offer` tells them that a member is still bidding.
- One agent may act for several buyers on a home, and sees each of their offers.
- Approving or suspending answers 204, also when it changes nothing, and 404 if the id is no member's.
  Suspending a staff member answers 204.
- A listing can't be edited, except to add an owner. A home that was delisted or sold can be listed again.

### Offers
- Terms have up to 10 credits, 730 days, 720 hours of notice, $10 billion and 50% for each commission.
- Credits can't exceed the price, a kind of condition appears once, and none may outlast the closing.
- The two commissions are added up and rounded once, with half a cent going up. Net proceeds may be
  negative.
- A retry of an offer that was made before its agent was suspended gets the first reply, and adds nothing.
- A suspended agent's offers hold their places on a home until they end, as when an owner rejects them.
- Offers that are still being negotiated stay open when another is accepted, and keep their signatures.
- Only an offer's latest terms are kept, and those that were first accepted if it has been amended.
- Deposits aren't handled, even when a buyer has `defaulted`.

### Notices and requests
- A backup is stronger only if its net proceeds are strictly higher. Its own conditions don't count.
- A notice never extends a condition. If both run out at once, the ending is `condition_not_met`.
- A buyer on notice is told when it runs out, and nothing about the backup. If it's lifted, they can't
  tell whether a backup withdrew or was amended. A backup is told its rank.
- When a backup's withdrawal or amendment lifts a notice, the owners' requests stand, and can then be
  taken back. The notice doesn't come back by itself: one of them has to ask again.
- A party's request for a notice, a cancellation or a closing stands until they take it back or make a
  different one. The agent sees only who has confirmed the closing, in the order of their ids. So an
  owner who goes from confirming to asking to cancel looks like one who took their confirmation back.
- A take-back with no request standing gets 200 and changes nothing. So does the agent's while a notice
  runs.

### Amendments
- An amendment gets a revision number that the offer has never used.
- An amendment that can no longer be signed stays pending until it's replaced, declined or lapses.
- Amending a deal lifts its notice and clears every request even if the terms are the same, or the
  request was made after its party signed.
- A `backup_until` that has passed gets `deadline_passed` in a primary offer's amendment too, so leave
  it out.

### Deadlines
- A deadline has passed at its very moment. A backup that lapses just as a deal fails isn't promoted.
  A day is 24 hours.
- Only a reply that an unsaved deadline has changed waits for it, or gets 503. That includes a refusal
  that only implies an ending or a promotion, such as `no_such_condition` for a promoted backup, or
  `has_live_offer` in place of `under_contract`. A write that has waited is judged again, as of then.

### The order of refusals
- A body that can't be read gets 400 ahead of any refusal for the listing or the offer that it's about,
  except when it proposes an amendment.
- A well-formed offer gets `not_approved` ahead of any refusal for its listing or its terms, and takes
  none of the home's places or the agent's. It does count as a write on offers.
- A take-back is refused like a closing: `no_such_offer` for a stranger, then `ended`, then `not_primary`.

### Data from earlier versions
- Data from before approvals opens with nobody approved. Its offers go on as a suspended agent's do.
- An upgrade leaves a pending amendment alone, even on a deal that's on notice, since old data doesn't say
  which came first. It can still lift that notice, unless a party declines it. Rule 11 holds for every
  notice served since the upgrade.

# Notes

## Open questions
- **Should the server start if `STAFF_NAME` names staff, and `STAFF_PASSWORD` is missing or too weak?** It
  exits and says why, as it does if the disk won't take the new password. Otherwise an operator could
  think that a leaked password was revoked while it still worked. To start anyway, leave out `STAFF_NAME`.
- **Should an upgrade end an amendment that's pending on a deal already on notice?** Old data doesn't say
  whether it was proposed before the notice or during it, so it stays, and can still lift that notice.
  Rule 20 holds for every notice served since the upgrade. An owner can decline such an amendment.

## Rules that must always hold
1. My home is never promised to two buyers at once: it has at most one primary offer.
2. No offer is accepted until every owner and the buyer's agent have signed the very same terms.
3. My signature never carries over to a counteroffer.
4. When a deal fails, the home goes to the earliest-ranked backup that's still in force.
5. I'm only forced to drop a condition or leave if my agreement allows it, every owner asks for it,
   and the backup that would replace me leaves the sellers more.
6. No other buyer sees my terms, and no buyer sees the sellers' costs or net proceeds.
7. The public status says what has really been agreed, as of now.
8. My deal only ends if I withdraw or miss a deadline, if every owner cancels it once it's overdue, or
   if we all confirm the closing. Nobody can consent for me.
9. My backup keeps its place in line. One that's accepted later goes behind it.
10. Once any reply has told me that an offer has ended or been promoted, that's never taken back. A
    withdrawal that names a stage never ends my offer at another.
11. Every new offer comes from someone who is approved at that moment and isn't staff, and only staff
    change who is approved.
12. Approving or suspending an agent changes no offer.
13. A request that I took back never counts as my consent, and nobody else can take mine back. I give
    it up if an amendment of the deal that I signed takes effect.
14. Accepted terms change only when the agent and every owner have signed the very same amendment. My
    signature on one that was replaced, declined or has lapsed never counts.
15. An amendment never reorders the backups, brings back a dropped condition, or ends an offer as it
    takes effect.
16. Amending shows no buyer another's terms, or the sellers' costs or net proceeds.
17. Only staff add an owner, and no owner is ever removed or replaced.
18. Adding an owner signs nothing for them, and ends no offer.
19. Once a staff password has been replaced, neither it nor any token from before works, and nobody
    else's account has changed.
20. An amendment of the primary offer that is pending when a notice is served never takes effect.

## Other rules
- Staff vouch for a home's owners when they list it or add one, since the service can't check a title.
  Any member can be an owner, including staff.
- An added owner has the same say as the others, and reads all of the listing's offers, even those that
  had ended. An open offer keeps its signatures, and now needs theirs too.
- A member whose offers on a home have all ended may be added as its owner. `has_live_offer` tells staff
  that a member is still bidding. Neither it nor `under_contract` applies to someone who is already an owner.
- Adding an owner with a body that can't be read gets 400 ahead of `not_found`, as on other routes.
- Buyers have no accounts. An agent signs and acts for the buyer.
- The agent or any owner may propose an amendment to a primary offer or a backup, with complete terms.
  It replaces any pending one, and gets a revision number that the offer has never used. Any party may
  decline it. A suspended agent may amend, and it takes none of an agent's 20 offers.
- A pending amendment changes nothing else, and stops no clock. It lapses at its own `sign_by`, or when
  the offer is promoted or ends, or its buyer is served a notice. A take-back doesn't touch it.
- An amended deal's days still count from when it became primary. It keeps the conditions that the new
  terms list and the buyer hasn't dropped. Its notice is lifted and every request is cleared, even if
  the terms are the same, or the request was made after its party signed.
- An amended backup keeps its rank. A notice is lifted if the backup that it names no longer outlasts
  it, or if that one or one ahead of it is no longer stronger. The owners' requests stand, but the
  notice doesn't come back by itself: one of them has to ask again.
- An amendment's refusals come in this order: `no_such_offer`, `ended`, `not_accepted`, a 400 for its
  terms or `no_amendment`, `stale_revision`, `new_condition`, and `already_due` or `no_backup_clause`.
  A signature or a decline whose body can't be read gets 400 first, as on other routes.
- An amendment that can no longer be signed stays pending until it's replaced, declined or lapses.
- A `backup_until` that has passed gets `deadline_passed` in a primary offer's amendment too, so leave
  it out.
- A backup is stronger only if its net proceeds are strictly higher. Its own conditions don't count.
- A backup that isn't stronger stops a notice from any that rank behind it, until it has left the line.
- The public status shows everyone whether the primary offer has any condition left, and whether a
  kick-out clause still applies. It shows no more of the terms.
- A deadline has passed at its very moment. A backup that lapses just as a deal fails isn't promoted.
- A deadline takes effect at its own time even if the server was down, so a promoted backup's days
  count from then. A day is 24 hours.
- Only a reply that an unsaved deadline has changed waits for it, or gets 503. That includes a refusal
  that only implies an ending or a promotion, such as `no_such_condition` for a promoted backup, or
  `has_live_offer` in place of `under_contract`. A write that has waited is judged again, as of then.
- A notice never extends a condition. If both run out at once, the ending is `condition_not_met`.
- A buyer on notice is told when it runs out, and nothing about the backup. If it's lifted, they can't
  tell whether a backup withdrew or was amended. A backup is told its rank.
- Deposits aren't handled, even when a buyer has `defaulted`.
- A withdrawal whose `stage` is null, or whose body has an unknown field, gets 400.
- A party's request for a notice, a cancellation or a closing stands until they take it back or make a
  different one. The agent sees only who has confirmed the closing, in the order of their ids. So an
  owner who goes from confirming to asking to cancel looks like one who took their confirmation back.
- A take-back with no request standing gets 200 and changes nothing. So does the agent's while a notice
  runs. The requests behind a notice stand once it has been lifted, and can then be taken back.
- A take-back is refused like a closing: `no_such_offer` for a stranger, then `ended`, then `not_primary`.
- Offers that are still being negotiated stay open when another is accepted, and keep their signatures.
- Only an offer's latest terms are kept, and those that were first accepted if it has been amended.
- The two commissions are added up and rounded once, with half a cent going up. Net proceeds may be
  negative.
- Credits can't exceed the price, a kind of condition appears once, and none may outlast the closing.
- A well-formed offer gets `not_approved` ahead of any refusal for its listing or its terms, and takes
  none of the home's places or the agent's. It does count as a write on offers.
- Approving or suspending answers 204, also when it changes nothing, and 404 if the id is no member's.
  Suspending a staff member answers 204.
- A retry of an offer that was made before its agent was suspended gets the first reply, and adds nothing.
- Data from before approvals opens with nobody approved, and its offers go on. Those offers, like a
  suspended agent's, hold their places until they end, as when an owner rejects them.
- A listing can't be edited, except to add an owner. It can be delisted and listed again, and so can a
  home that has sold.
- Staff see only the offers that they're a party to, as an owner or by a bid from before approvals.
- One agent may act for several buyers on a home, and sees each of their offers.
- An account can't be deleted, and only a staff account's password can be changed.
- A listing has up to 20 owners and 500 live offers, and one agent may make 20 offers on it in all.
  Terms have up to 10 credits, 730 days, 720 hours of notice, $10 billion and 50% for each commission.
- A member may make 1,000 writes on offers at once, and gets one back every 3.6 seconds. More get 429.

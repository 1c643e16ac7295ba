# Notes

## Open questions
- **May a stronger backup force the first buyer out when a weaker one ranks ahead of it?** The weaker
  one would then get the home, and the sellers could end up with less than they had. So only the
  backup that's next in line can support a notice.
- **What makes a backup "stronger"?** Here it's strictly higher net proceeds. A tie isn't stronger,
  and its own conditions don't count.
- **Is the public status itself a term?** It has to follow the deal, so it shows everyone whether the
  primary offer has any condition left, and whether a kick-out clause still applies. It shows no more.
- **Who vouches for the owners?** The service can't check a title. So only the website's staff list a
  home, and they name its parcel and its owners.
- **Do buyers have accounts?** Not here. An agent signs and acts for the buyer. Any member may be an
  agent, and no license is checked.
- **May accepted terms be amended,** as for a repair credit or more time? Not here. The buyer can only
  drop a condition or withdraw.

## Rules that must always hold
1. My home is never promised to two buyers at once: it has at most one primary offer.
2. No offer is accepted until every owner and the buyer's agent have signed the very same terms.
3. My signature never carries over to a counteroffer.
4. When a deal fails, the home goes to the earliest-ranked backup that's still in force.
5. I'm only forced to drop a condition or leave if my agreement allows it, every owner asks for it,
   and the backup that would replace me leaves the sellers more.
6. No other buyer sees my terms, and no buyer sees the sellers' net proceeds.
7. The public status says what has really been agreed.

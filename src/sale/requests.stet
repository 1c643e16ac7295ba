// The parties' requests for a notice, a cancellation or a closing, which nobody can bring about
// alone.
part of sale

fn Sale.primary_deal(self, id: Str) -> Deal {
  if @primary is some(deal) and deal.offer.id == id { return deal }
  fail Refusal.not_primary
}

// Records a member's consent, and returns whether everyone who's needed has now given theirs.
fn Sale.agree(edit self, member: Str, motion: Motion, needed: [Text]) -> Bool {
  claim result == every party in needed {
    party == member or (old @primary)?.consents.get(party) == motion
  }

  edit deal = @primary else panic("a motion is about the primary offer")
  deal.consent(member, motion)
  deal.has_consent(needed, motion)
}

// A notice that has been served stands, and so do the owners' requests for it.
fn Sale.take_back(edit self, party: Str, id: Str) {
  if @primary_deal(id).notice is not none and @owners.has(party) { fail Refusal.notice_running }
  edit deal = @primary else panic("a motion is about the primary offer")
  deal.take_back(party)
}

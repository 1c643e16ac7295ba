// One buyer's offer: its latest terms, and who has signed them.
import server/store
import ./promises { is_proposed_by, is_signed_by }
import ./refusal { Refusal }
import ./terms { Terms }

// New terms for an accepted offer, which not every party has signed yet.
pub data Amendment { revision: Int, terms: Terms, signers: List<Text> }

// `agent` and `signers` are members' ids. `revision` counts the terms that have been proposed.
pub type Offer {
  pub readonly id: Text,
  pub readonly agent: Text,
  pub readonly buyer: Text,
  pub readonly terms: Terms,
  pub readonly revision: Int,
  pub readonly signers: List<Text>,
  pub readonly amendment: Amendment? = none,
  pub readonly last_amendment: Int = 0,  // its revision, which is kept so that it's never reused
  pub readonly original_terms: Terms? = none,  // as first accepted, once they've been amended
}
  claim if @amendment is some(pending) {
    @revision < pending.revision and pending.revision == @last_amendment
  }

  // Whatever changes the terms starts a new revision, and no signature outlives its revision.
  claim every method except [sign_amendment] {
    (@terms == old @terms and @revision == old @revision)
      or (@revision > old @revision and @signers.size == 1)
  }

  // A new amendment's number is above both of these, so it has never been used.
  claim every method {
    @revision >= old @revision and @last_amendment >= old @last_amendment
  }

pub Offer is store.Row

// Whoever proposes terms signs them by doing so.
pub fn Offer.new(id: Str, agent: Str, buyer: Str, take terms: Terms) -> Offer {
  Offer { id, agent, buyer, terms, revision: 1, signers: [agent] }
}

// A party names the revision that they read, so that they never act on terms that they haven't
// seen.
pub fn Offer.check_revision(self, revision: Int) {
  if revision != @revision { fail Refusal.stale_revision }
}

pub fn Offer.sign(edit self, signer: Str, revision: Int) {
  claim succeeds == (revision == old @revision)
  claim every member: Text {
    @signers.has(member) == ((old @signers).has(member) or (succeeds and member == signer))
  }

  @check_revision(revision)
  @signers.push_unique(signer)
}

pub fn Offer.counter(edit self, proposer: Str, revision: Int, take terms: Terms) {
  require @amendment is none  // Only an accepted offer has one.
  claim succeeds == (revision == old @revision)
  claim if succeeds {
    @terms == old terms and @signers == [proposer] and @revision > revision
  }

  @check_revision(revision)
  @terms = terms
  @revision += 1
  @signers = [proposer]
}

pub fn Offer.is_fully_signed(self, owners: [Text]) -> Bool {
  claim result == every party in owners + [@agent] { @signers.has(party) }

  @signers.has(@agent) and owners.all(owner => @signers.has(owner))
}

pub fn Offer.can_be_backup(self, now: Moment) -> Bool {
  claim if @terms.backup_until is some(until) { result == (until > now) } else { not result }

  @terms.allows_backup(now)
}

// ## Amendments

// Replaces any amendment that's pending. `revision` is that amendment's, or else the offer's.
pub fn Offer.amend(edit self, proposer: Str, revision: Int, take terms: Terms) {
  claim if succeeds { is_proposed_by(proposer, old self, self, old terms) }

  if revision != (@amendment?.revision else @revision) { fail Refusal.stale_revision }
  if terms.conditions.any(it => not @terms.lists(it.kind)) { fail Refusal.new_condition }
  @last_amendment = max(@last_amendment, @revision) + 1
  @amendment = Amendment { revision: @last_amendment, terms, signers: [proposer] }
}

// Returns the pending amendment, if it's the one that the party read.
pub fn Offer.pending(self, revision: Int) -> Amendment {
  amendment = @amendment else fail Refusal.no_amendment
  if revision != amendment.revision { fail Refusal.stale_revision }
  amendment
}

// The last signature puts the amendment into effect.
pub fn Offer.sign_amendment(edit self, signer: Str, revision: Int, owners: [Text]) {
  claim succeeds == ((old @amendment)?.revision == revision)
  claim if succeeds { is_signed_by(signer, old self, self, owners) }

  var amendment = @pending(revision)
  amendment.signers.push_unique(signer)
  if not (amendment.signers.has(@agent) and owners.all(owner => amendment.signers.has(owner))) {
    @amendment = amendment
    return
  }

  if @original_terms is none { @original_terms = @terms }
  @terms = amendment.terms
  @revision = amendment.revision
  @signers = amendment.signers
  @amendment = none
}

pub spec fn Offer.without_amendment(self) -> Offer { Offer { ..self, amendment: none } }

pub fn Offer.discard_amendment(edit self) { @amendment = none }

pub fn Offer.expire_amendment(edit self, now: Moment) {
  if @amendment is some(pending) and pending.terms.sign_by <= now { @amendment = none }
}

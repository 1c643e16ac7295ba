// The sale of one home: the offers being negotiated, the primary offer, and its backups.
//
// Nothing here reads a clock or the store. Callers say who is acting, and when.
import server/store
import ./attempt { Attempt }
import ./deal { Deal, Ending, Motion, Notice }
import ./offer { Offer }
import ./promises {
  accepted_in, adds_no_signature, all_agree, amends_line, asks_only_for, can_be_owner,
  can_force_choice, can_propose, can_sign_amendment, copies, copies_in, is_as_agreed, is_in_force,
  is_last_to_sign, is_party, is_past, is_primary_or_past, is_proposed_by, is_signed_by, is_stronger,
  is_up_to_date, keeps_line, line_at, line_of, may_amend, may_close, moves_without_amending,
  notice_is_agreed, notice_stands, offer_at, only_time_passes, promoted, signs_only_for,
  takes_effect, without_lapsed_amendments, would_go_on,
}
import ./refusal { Refusal }
import ./terms { ConditionKind, SellerCosts, Terms }

pub const max_offers_besides_primary = 500
pub const max_owners = 20

pub data PastOffer { offer: Offer, ending: Ending, at: Moment }

fn PastOffer.new(take offer: Offer, ending: Ending, at: Moment) -> PastOffer {
  offer.discard_amendment()
  PastOffer { offer, ending, at }
}

pub type Outcome = sold | delisted

pub type Sale {
  pub readonly owners: List<Text>,
  pub readonly costs: SellerCosts,
  pub readonly open: List<Offer> = [],
  pub readonly primary: Deal? = none,
  pub readonly backups: List<Offer> = [],   // in rank order, which is the order of acceptance
  pub readonly past: List<PastOffer> = [],  // only those that `take_past` hasn't taken yet
  pub readonly outcome: Outcome? = none,
}
  // The buyer's agent and every owner have signed each accepted offer.
  claim if @primary is some(deal) { deal.offer.is_fully_signed(@owners) }
  claim every backup in @backups { backup.is_fully_signed(@owners) }

  // Owners see every offer and the sellers' costs, so none of them is the agent of a live offer.
  // allow(slow-guard): there are at most 20 owners.
  claim (if @primary is some(deal) { not @owners.has(deal.offer.agent) })
    and (every backup in @backups { not @owners.has(backup.agent) })
    and (every offer in @open { not @owners.has(offer.agent) })

  // No backup is left waiting behind nobody, and a sale that's over has no live offers.
  claim if @primary is none { @backups.is_empty() }
  claim if @outcome is not none { @primary is none and @open.is_empty() }

  // If a notice runs out, there's a backup to take over. It leaves the sellers more, and so does
  // each one ahead of it.
  claim if @primary is some(deal) and deal.notice is some(notice) {
    @backups.first_where(it => it.id == notice.backup or not is_stronger(it, deal.offer, @costs))
        is some(next)
      and is_stronger(next, deal.offer, @costs)
      and is_in_force(next, notice.due)
  }

  claim every method { @costs == old @costs }
  claim every method except [change, make, add_owner] { @owners == old @owners }

  // No offer is lost, or is in two places at once.
  claim every method except [change, make, submit, take_past] {
    every id: Text { copies(self, id) == copies(old self, id) }
  }

  // The primary offer stays as it was signed until it's amended, and can only leave by ending.
  claim every method except [take_past] {
    (old @past).is_prefix_of(@past)
      and if old @primary is some(deal) {
        is_primary_or_past(deal.offer, self)
          or (@primary is some(next) and takes_effect(deal.offer, next.offer))
      }
  }

  // Only a signature on an amendment can amend it.
  claim every method except [take_past, change, make, apply, sign_amendment, update_accepted] {
    if old @primary is some(deal) { is_primary_or_past(deal.offer, self) }
  }

  // Only a request for a notice can serve one.
  claim every method except [change, make, apply, give_notice] {
    if (old @primary)?.notice is none { @primary?.notice is none }
  }

pub Sale is store.Row

pub fn Sale.new(take owners: List<Text>, costs: SellerCosts) -> Sale { Sale { owners, costs } }

pub type Status = active | active_kick_out | contingent | pending | sold | delisted

// This is never stored, so it can't fall behind what has been agreed.
pub fn Sale.status(self) -> Status {
  claim (result is :sold) == (@outcome == :sold)
  claim (result is :active) == (@outcome is none and @primary is none and @backups.is_empty())
  claim (result is :pending) == (@primary is some(deal) and deal.conditions.is_empty())
  claim (result is :active_kick_out)
    == (@primary is some(deal)
      and deal.offer.terms.kick_out is some(clause)
      and deal.conditions.any(it => it.kind == clause.condition))
  claim (result is :delisted) == (@outcome == :delisted)

  match @outcome {
    some(:sold) => :sold
    some(:delisted) => :delisted
    none => {
      deal = @primary else return :active
      if deal.kick_out() is not none { return :active_kick_out }
      if deal.conditions.is_empty() { :pending } else { :contingent }
    }
  }
}

pub type Standing = open | primary(Deal) | backup(rank: Int) | past(Ending, Moment)
pub data Placed { offer: Offer, standing: Standing }

pub fn Sale.find(self, id: Str) -> Placed? {
  // An offer never comes with another buyer's deal, and a backup's rank is its place in the line.
  claim (result is none) == (copies(self, id) == 0)
  claim if result is some(Placed { offer, standing }) {
    offer.id == id and match standing {
      :open => @open.has(offer)
      :primary(deal) => identical(some(deal), @primary) and deal.offer == offer
      :backup(rank) => @backups.get(rank - 1) == offer
      :past(ending, at) => @past.has(PastOffer { offer, ending, at })
    }
  }

  if @primary is some(deal) and deal.offer.id == id {
    return Placed { offer: deal.offer, standing: :primary(deal) }
  }

  if @backups.find_where(offer => offer.id == id) is some(at) {
    return Placed { offer: @backups[at], standing: :backup(at + 1) }
  }

  if @open.first_where(offer => offer.id == id) is some(offer) {
    return Placed { offer, standing: :open }
  }

  @past.first_where(past => past.offer.id == id).map(past => past.placed())
}

// The primary offer, then the backups by rank, and then those being negotiated.
pub fn Sale.live(self) -> List<Placed> {
  var live = List<Placed>()
  if @primary is some(deal) {
    live.push(Placed { offer: deal.offer, standing: :primary(deal) })
  }

  for at, offer in @backups { live.push(Placed { offer, standing: :backup(at + 1) }) }
  for offer in @open { live.push(Placed { offer, standing: :open }) }
  live
}

pub fn PastOffer.placed(self) -> Placed { Placed { offer: @offer, standing: :past(@ending, @at) } }

// Hands over the offers that have ended, so that the sale doesn't grow for ever.
pub fn Sale.take_past(edit self) -> List<PastOffer> { replace(edit @past, []) }

// All that a member can do to a sale. A new offer's `id` has to be unused.
pub type Change =
  | submit(id: Text, buyer: Text, terms: Terms)
  | act(id: Text, action: Action)
  | add_owner(owner: Text)
  | delist

// Applies the deadlines that have passed, and then makes the member's change.
pub fn Sale.change(edit self, now: Moment, member: Str, change: Change) {
  claim keeps_line(old self, self, member, now)
  claim signs_only_for(member, old self, self)
  claim asks_only_for(member, old self, self)
  claim if succeeds { notice_is_agreed(member, old self, self) }
  claim if change is not :act(_, _) { identical(line_of(self), line_at(line_of(old self), now)) }
  claim if change is not :delist { @outcome == old @outcome or @outcome == :sold }
  claim @owners
    == if succeeds and change is :add_owner(owner) and not (old @owners).has(owner) {
      old @owners + [owner]
    } else {
      old @owners
    }

  claim every id: Text {
    is_new = succeeds and change is :submit(new_id, _, _) and new_id == id
    copies(self, id) == copies(old self, id) + (if is_new { 1 } else { 0 })
  }

  // A deal's terms change only by an amendment that hasn't lapsed, and that all the others signed.
  claim if old @primary is some(deal) and not is_primary_or_past(deal.offer, self) {
    @primary is some(next)
      and takes_effect(deal.offer, next.offer)
      and is_last_to_sign(member, offer_at(deal.offer, now), @owners)
  }

  // Sound terms are taken, whatever the other offers' terms and the sellers' costs are.
  claim if change is :submit(_, _, terms)
      and old @outcome is none
      and not @owners.has(member)
      and terms.flaw(now) is none {
    succeeds or @open.size + @backups.size >= max_offers_besides_primary
  }

  // Nobody leaves a deal by withdrawing what they took for a backup or an open offer.
  claim if change is :act(_, :withdraw(some(:open | :backup))) {
    @primary?.offer == line_at(line_of(old self), now).primary?.offer
  }

  claim if change is :add_owner(owner) {
    succeeds == can_be_owner(old self, owner, now)
      and only_time_passes(old self, self, now)
      and adds_no_signature(old self, self)
  }

  @advance(now)
  @make(now, member, change)
}

// The refusal that `change` would give if it applied no deadline.
pub fn Sale.refusal_as_saved(take self, now: Moment, member: Str, change: Change) -> Refusal? {
  @make(now, member, change) catch refusal { return refusal }
  none
}

fn Sale.make(edit self, now: Moment, member: Str, change: Change) {
  claim asks_only_for(member, old self, self)
  claim if succeeds { notice_is_agreed(member, old self, self) }
  claim if change is :act(_, :withdraw(some(:open | :backup))) {
    @primary?.offer == (old @primary)?.offer
  }

  match change {
    :submit(id, buyer, terms) => @submit(now, id, member, buyer, terms)
    :act(id, action) => @apply(now, member, id, action)
    :add_owner(owner) => @add_owner(owner)
    :delist => @delist(now)
  }
}

fn Sale.submit(edit self, now: Moment, id: Str, agent: Str, buyer: Str, terms: Terms) {
  if @outcome is not none { fail Refusal.not_for_sale }
  if @owners.has(agent) { fail Refusal.own_home }
  if @open.size + @backups.size >= max_offers_besides_primary { fail Refusal.too_many_offers }
  if terms.flaw(now) is some(flaw) { fail flaw }
  @open.push(Offer(id, agent, buyer, terms))
}

// An open offer keeps its signatures, and now needs this member's too.
fn Sale.add_owner(edit self, member: Str) {
  if @outcome is not none { fail Refusal.not_for_sale }
  if @owners.has(member) { return }
  if @owners.size >= max_owners { fail Refusal.too_many_owners }

  // An accepted offer would lack their signature, and a bidder would see the other buyers' terms.
  if @primary is not none { fail Refusal.under_contract }
  if @open.any(offer => offer.agent == member) { fail Refusal.has_live_offer }
  @owners.push(member)
}

pub type LiveStage = open | backup | primary

pub type Action =
  | sign(revision: Int)
  | counter(revision: Int, terms: Terms)
  | reject(revision: Int)
  | withdraw(stage: LiveStage?)
  | drop_condition(ConditionKind)
  | give_notice(backup: Text)
  | cancel
  | close
  | take_back
  | amend(revision: Int, terms: Terms)
  | sign_amendment(revision: Int)
  | decline_amendment(revision: Int)

// Everything that a member does to an existing offer comes through here.
fn Sale.apply(edit self, now: Moment, member: Str, id: Str, action: Action) {
  spec was = line_of(old self)
  spec attempt = Attempt { before: old self, now, member, id, action }
  claim if not attempt.is_amending() {
    moves_without_amending(was, old @outcome, self, member, now)
  }

  claim if attempt.is_amending() and succeeds { amends_line(was, self, member, now) }
  claim @outcome == old @outcome or @outcome == :sold
  claim signs_only_for(member, old self, self)

  // A refusal changes nothing. To anyone but its parties, an offer is like one that doesn't exist.
  claim if fails { identical(self, old self) }
  claim if not attempt.is_by_party() { fails Refusal.no_such_offer }
  claim if fails Refusal.ended { attempt.found()?.standing is some(:past(_, _)) }

  // attempt.stet spells these out, by topic.
  claim attempt.negotiates_just_when_allowed(self, succeeds)
  claim attempt.withdraws_just_when_allowed(succeeds)
  claim attempt.ends_deal_only_as_recorded(self)
  claim attempt.ends_deal_when_allowed(self, succeeds)
  claim attempt.amends_just_when_allowed(succeeds)
  claim attempt.amends_as_asked(self, succeeds)
  claim attempt.drops_only_the_named_condition(self)
  claim attempt.serves_notice_when_allowed(self, succeeds)
  claim attempt.serves_notice_only_if_asked(self)
  claim attempt.records_only_what_was_asked(self)
  claim attempt.takes_back_just_when_allowed(self, succeeds)

  Placed { offer, standing } = @live_offer(member, id)
  (is_agent, is_owner) = (member == offer.agent, @owners.has(member))

  match action {
    :sign(revision) => @sign(now, member, id, revision)
    :counter(revision, terms) => @counter(now, member, id, revision, terms)
    :reject(revision) => {
      // Every owner has to sign, so one owner's refusal settles it.
      if not is_owner { fail Refusal.owners_only }
      @reject(now, id, revision)
    }
    :withdraw(stage) => {
      if not is_agent { fail Refusal.agent_only }
      if stage is not none and stage != live_stage(standing) { fail Refusal.stage_changed }
      @withdraw(now, id)
    }
    :drop_condition(kind) => {
      if not is_agent { fail Refusal.agent_only }
      @drop_condition(id, kind)
    }
    :give_notice(backup) => {
      if not is_owner { fail Refusal.owners_only }
      @give_notice(now, member, id, backup)
    }
    :cancel => {
      if not is_owner { fail Refusal.owners_only }
      @cancel(now, member, id)
    }
    :close => @close(now, member, id)
    :take_back => @take_back(member, id)
    :amend(revision, terms) => @amend(now, member, id, revision, terms)
    :sign_amendment(revision) => @sign_amendment(now, member, id, revision)
    :decline_amendment(revision) => @decline_amendment(id, revision)
  }
}

// Returns the offer, if the member is a party to it and it hasn't ended.
fn Sale.live_offer(self, member: Str, id: Str) -> Placed {
  placed = @find(id) else fail Refusal.no_such_offer
  if member != placed.offer.agent and not @owners.has(member) { fail Refusal.no_such_offer }
  if placed.standing is :past(_, _) { fail Refusal.ended }
  placed
}

fn live_stage(standing: Standing) -> LiveStage? {
  match standing {
    :open => :open
    :backup(_) => :backup
    :primary(_) => :primary
    :past(_, _) => none
  }
}

fn Sale.primary_deal(self, id: Str) -> Deal {
  if @primary is some(deal) and deal.offer.id == id { return deal }
  fail Refusal.not_primary
}

// Records a member's consent, and returns whether everyone who's needed has now given theirs.
fn Sale.agree(edit self, member: Str, motion: Motion, needed: [Text]) -> Bool {
  claim result == every party in needed {
    party == member or (old @primary)?.consents.get(party) == motion
  }

  edit deal = @primary else panic("a motion is about the primary offer")
  deal.consent(member, motion)
  deal.has_consent(needed, motion)
}

// A notice that has been served stands, and so do the owners' requests for it.
fn Sale.take_back(edit self, party: Str, id: Str) {
  if @primary_deal(id).notice is not none and @owners.has(party) { fail Refusal.notice_running }
  edit deal = @primary else panic("a motion is about the primary offer")
  deal.take_back(party)
}

// ## Negotiating

fn Sale.open_position(self, id: Str) -> Size {
  @open.find_where(offer => offer.id == id) else fail Refusal.not_open
}

// The last signature accepts the offer.
fn Sale.sign(edit self, now: Moment, signer: Str, id: Str, revision: Int) {
  claim signs_only_for(signer, old self, self)
  claim moves_without_amending(line_of(old self), old @outcome, self, signer, now)

  // The latest terms can always be signed, unless that would make a backup of an unwilling buyer.
  claim if (old @open).first_where(offer => offer.id == id) is some(offer)
      and offer.revision == revision {
    is_last = every party in @owners + [offer.agent] { party == signer or offer.signers.has(party) }
    succeeds == (not is_last or old @primary is none or is_in_force(offer, now))
      and (@open.size < old @open.size) == (succeeds and is_last)
  }

  // An offer that's accepted leaves the negotiations, and goes behind every other accepted offer.
  claim if @open.size == old @open.size {
    identical(line_of(self), line_of(old self))
  } else if old @primary is none {
    @primary is some(deal) and deal.offer.id == id and deal.since == now and @backups.is_empty()
  } else {
    @backups.last() is some(last)
      and last.id == id
      and @backups == old @backups + [last]
      and identical(@primary, old @primary)
  }

  at = @open_position(id)
  var offer = copy @open[at]
  offer.sign(signer, revision)
  if not offer.is_fully_signed(@owners) {
    @open[at] = offer
    return
  }

  if @primary is none {
    @primary = Deal(offer, now)
  } else {
    if not offer.can_be_backup(now) { fail Refusal.no_backup_clause }
    @backups.push(offer)
  }

  _ = @open.remove(at)
}

fn Sale.counter(edit self, now: Moment, proposer: Str, id: Str, revision: Int, take terms: Terms) {
  claim signs_only_for(proposer, old self, self)
  claim succeeds
    == ((old @open).first_where(offer => offer.id == id)?.revision == revision
      and (old terms).flaw(now) is none)

  at = @open_position(id)
  if terms.flaw(now) is some(flaw) { fail flaw }
  @open[at].counter(proposer, revision, terms)
}

fn Sale.reject(edit self, now: Moment, id: Str, revision: Int) {
  at = @open_position(id)
  @open[at].check_revision(revision)
  @past.push(PastOffer(@open.remove(at), :rejected, now))
}

// ## Amending

// Fails if the member can't amend this offer on any terms.
pub fn Sale.check_amendable(self, member: Str, id: Str) {
  _ = @live_offer(member, id)
  _ = @accepted(id)
}

fn Sale.amend(edit self, now: Moment, proposer: Str, id: Str, revision: Int, terms: Terms) {
  spec was = line_of(old self)
  claim succeeds
    == (accepted_in(was, id) is some(offer)
      and terms.flaw(now) is none
      and can_propose(was, offer, revision, terms, now))
  claim if fails { identical(self, old self) }
  claim signs_only_for(proposer, old self, self)
  claim if succeeds and accepted_in(was, id) is some(offer) and is_party(proposer, offer, self) {
    amends_line(was, self, proposer, now)
      and accepted_in(line_of(self), id) is some(next)
      and is_proposed_by(proposer, offer, next, terms)
  }

  var offer = @accepted(id)
  if terms.flaw(now) is some(flaw) { fail flaw }
  offer.amend(proposer, revision, terms)
  @check_deadlines(now, id, terms)
  @update_accepted(offer)
}

fn Sale.sign_amendment(edit self, now: Moment, signer: Str, id: Str, revision: Int) {
  spec was = line_of(old self)
  claim succeeds
    == (accepted_in(was, id) is some(offer) and can_sign_amendment(was, offer, revision, now))
  claim if fails { identical(self, old self) }
  claim signs_only_for(signer, old self, self)
  claim if succeeds and accepted_in(was, id) is some(offer) and is_party(signer, offer, self) {
    amends_line(was, self, signer, now)
      and accepted_in(line_of(self), id) is some(next)
      and is_signed_by(signer, offer, next, @owners)
  }

  var offer = @accepted(id)
  @check_deadlines(now, id, offer.pending(revision).terms)
  offer.sign_amendment(signer, revision, @owners)
  @update_accepted(offer)
}

fn Sale.decline_amendment(edit self, id: Str, revision: Int) {
  spec was = line_of(old self)
  claim succeeds == (accepted_in(was, id)?.amendment?.revision == revision)
  claim if fails { identical(self, old self) }
  claim adds_no_signature(old self, self)
  claim if succeeds and accepted_in(was, id) is some(offer) {
    accepted_in(line_of(self), id) == offer.without_amendment() and every party: Text {
      every now: Moment {
        if is_party(party, offer, self) { amends_line(was, self, party, now) }
      }
    }
  }

  var offer = @accepted(id)
  _ = offer.pending(revision)
  offer.discard_amendment()
  @update_accepted(offer)
}

fn Sale.accepted(self, id: Str) -> Offer {
  if @primary is some(deal) and deal.offer.id == id { return deal.offer }
  @backups.first_where(backup => backup.id == id) else fail Refusal.not_accepted
}

// Refuses terms that would end the offer as they took effect.
fn Sale.check_deadlines(self, now: Moment, id: Str, terms: Terms) {
  claim succeeds == would_go_on(line_of(self), id, terms, now)

  if @primary is some(deal) and deal.offer.id == id {
    if deal.conditions_under(terms).any(it => deal.due(it) <= now) { fail Refusal.already_due }
  } else if not terms.allows_backup(now) {
    fail Refusal.no_backup_clause
  }
}

// Puts the offer back in its own place in the line.
fn Sale.update_accepted(edit self, take offer: Offer) {
  proved require offer.is_fully_signed(@owners)
  proved require accepted_in(line_of(self), offer.id) is some(was)
    and (is_as_agreed(was, offer) or takes_effect(was, offer))
  claim accepted_in(line_of(self), (old offer).id) == old offer
  claim if accepted_in(line_of(old self), (old offer).id) is some(was) {
    every party: Text {
      every now: Moment {
        if may_amend(party, was, old offer, @owners)
            and (is_as_agreed(was, old offer)
              or would_go_on(line_of(old self), was.id, (old offer).terms, now)) {
          amends_line(line_of(old self), self, party, now)
        }
      }
    }
  }

  edit deal = @primary else panic("an accepted offer is primary, or is behind one")
  if deal.offer.id == offer.id { return deal.update(offer) }

  at = @backups.find_where(backup => backup.id == offer.id) else panic("it has been accepted")
  @backups[at] = offer
  if deal.notice is some(notice)
      and flaw_in_notice(notice, deal.offer, @backups, @costs) is not none {
    deal.lift_notice_from(notice.backup)
  }
}

// ## Conditions and notices

fn Sale.drop_condition(edit self, id: Str, kind: ConditionKind) {
  claim if old @primary is some(deal) and deal.offer.id == id {
    @primary?.conditions == deal.conditions.filter(it => it.kind != kind)
  }

  if edit @primary is some(deal) and deal.offer.id == id { return deal.drop_condition(kind) }
  fail Refusal.not_primary
}

// The last owner's consent serves the notice.
fn Sale.give_notice(edit self, now: Moment, owner: Str, id: Str, backup: Str) {
  claim if @owners.has(owner) {
    moves_without_amending(line_of(old self), old @outcome, self, owner, now)
  }

  claim adds_no_signature(old self, self)
  claim @primary?.conditions == (old @primary)?.conditions

  // A new notice has every owner's consent, and gives the buyer all the time that they were
  // promised.
  claim if (old @primary)?.notice is none
      and @primary is some(deal)
      and deal.notice is some(served) {
    @owners.all(each_owner => deal.consents.get(each_owner) == :give_notice(served.backup))
      and deal.offer.terms.kick_out is some(clause)
      and served.due == now + 1h * clause.hours
  }

  claim if old @primary is some(deal)
      and deal.offer.id == id
      and can_force_choice(old self, backup, now)
      and all_agree(@owners, :give_notice(backup), deal, owner) {
    succeeds and @primary?.notice?.backup == backup
  }

  notice = @notice_for(now, id, backup)
  if not @agree(owner, :give_notice(backup), needed: @owners) { return }
  edit deal = @primary else panic("a notice is about the primary offer")
  deal.serve(notice)
}

fn Sale.notice_for(self, now: Moment, id: Str, backup: Str) -> Notice {
  claim succeeds == (@primary?.offer.id == id and can_force_choice(self, backup, now))

  deal = @primary_deal(id)
  clause = deal.kick_out() else fail Refusal.no_kick_out_clause
  if deal.notice is not none { fail Refusal.notice_running }

  notice = Notice { backup, due: now + 1h * clause.hours }
  if flaw_in_notice(notice, deal.offer, @backups, @costs) is some(flaw) { fail flaw }
  notice
}

// Returns why the notice has no grounds, if there's a reason. Its backup has to outlast it and net
// more, and those ahead have to net more too, or the sellers could end up with a worse offer or
// none.
fn flaw_in_notice(
  notice: Notice,
  primary: Offer,
  backups: [Offer],
  costs: SellerCosts,
) -> Refusal? {
  claim (result is none) == notice_stands(notice, primary, backups, costs)

  to_beat = primary.terms.net_cents(costs)
  next = backups.first_where(it => it.id == notice.backup or it.terms.net_cents(costs) <= to_beat)
    else return :not_next_in_line
  if next.id != notice.backup { return :not_next_in_line }
  if next.terms.net_cents(costs) <= to_beat { return :not_stronger }
  if not next.can_be_backup(notice.due) { return :backup_lapses_first }
  none
}

// ## When a deal fails

fn Sale.withdraw(edit self, now: Moment, id: Str) {
  spec was = line_of(old self)
  claim @outcome == old @outcome
  claim if (old self).find(id) is some(placed) {
    moves_without_amending(was, old @outcome, self, placed.offer.agent, now)
  }

  claim if was.primary?.offer.id == id {
    succeeds and identical(line_of(self), promoted(was, now))
  } else if was.backups.find_where(backup => backup.id == id) is some(at) {
    @backups == was.backups.without(at)
  } else {
    @backups == was.backups
  }

  if @primary is some(deal) and deal.offer.id == id {
    return @end_primary(if deal.conditions.is_empty() { :defaulted } else { :withdrawn }, now)
  }

  offer = if @backups.find_where(backup => backup.id == id) is some(at) {
    @backups.remove(at)
  } else {
    @open.remove(@open_position(id))
  }

  if edit @primary is some(deal) { deal.lift_notice_from(id) }
  @past.push(PastOffer(offer, :withdrawn, now))
}

// A late closing doesn't end the deal by itself, since it may only not have been recorded yet.
fn Sale.cancel(edit self, now: Moment, owner: Str, id: Str) {
  claim if @owners.has(owner) {
    moves_without_amending(line_of(old self), old @outcome, self, owner, now)
  }

  if now < @primary_deal(id).closing_due() { fail Refusal.not_overdue }
  if @agree(owner, :cancel, needed: @owners) { @end_primary(:canceled, now) }
}

fn Sale.end_primary(edit self, ending: Ending, at: Moment) {
  claim @primary?.offer
    == (old @backups).first_where(backup => backup.can_be_backup(at))?.without_amendment()
  claim identical(line_of(self), promoted(line_of(old self), at))
  claim adds_no_signature(old self, self)
  claim @past.size > old @past.size
  claim if old @primary is some(deal) { @past.has(PastOffer(deal.offer, ending, at)) }

  expire(edit @backups, edit @past, :promotion, at)
  deal = @primary else panic("there's a primary offer to end")
  @past.push(PastOffer(deal.offer, ending, at))
  @primary = if @backups.is_empty() { none } else { Deal(@backups.remove(0), at) }
}

// ## When the sale is over

// The home is sold once the agent and every owner have confirmed the closing.
fn Sale.close(edit self, now: Moment, party: Str, id: Str) {
  claim if (old @primary)?.offer.agent == party or @owners.has(party) {
    moves_without_amending(line_of(old self), old @outcome, self, party, now)
  }

  claim if old @primary is some(deal)
      and deal.offer.id == id
      and (party == deal.offer.agent or @owners.has(party)) {
    (@outcome is not none) == may_close(deal, @owners, party)
  }

  deal = @primary_deal(id)
  if not deal.conditions.is_empty() { fail Refusal.conditions_left }
  if @agree(party, :close, needed: @owners + [deal.offer.agent]) {
    @finish(:sold, others: :sold_to_another, at: now)
  }
}

fn Sale.delist(edit self, now: Moment) {
  if @outcome is not none { fail Refusal.not_for_sale }
  if @primary is not none { fail Refusal.under_contract }
  @finish(:delisted, others: :delisted, at: now)
}

// Closes the deal, if there is one, and ends every other offer.
fn Sale.finish(edit self, outcome: Outcome, others: Ending, at: Moment) {
  claim @outcome == outcome
  claim if old @primary is some(deal) { @past.has(PastOffer(deal.offer, :closed, at)) }

  if @primary is some(deal) { @past.push(PastOffer(deal.offer, :closed, at)) }

  @past.append((@backups + @open).map(offer => PastOffer(offer, others, at)))
  @open = []
  @backups = []
  @primary = none
  @outcome = outcome
}

// ## Deadlines

// Applies every deadline up to and including `now`. Each takes effect at its own time, so who gets
// the home doesn't depend on how late this is called.
pub fn Sale.advance(edit self, now: Moment) {
  claim is_up_to_date(self, now)
  claim identical(line_of(self), line_at(line_of(old self), now))
  claim @open == (old @open).filter(offer => now < offer.terms.sign_by)
  claim @outcome == old @outcome
  claim adds_no_signature(old self, self)
  claim if old @primary is some(deal) {
    @primary?.offer == offer_at(deal.offer, now) or is_past(deal.offer, self)
  }

  claim terminates

  while @primary?.failure() is some(failure) and failure.at <= now {
    decreases @backups.size + (if @primary is none { 0 } else { 1 })
    invariant adds_no_signature(old self, self)
    invariant if old @primary is some(deal) {
      identical(@primary, old @primary) or is_past(deal.offer, self)
    }

    // Ending one deal at a time leads to the same line as applying every deadline at once.
    invariant identical(line_at(line_of(self), now), line_at(line_of(old self), now))

    @end_primary(failure.ending, failure.at)
  }

  expire(edit @backups, edit @past, :promotion, now)
  expire(edit @open, edit @past, :signatures, now)
  @expire_amendments(now)
}

fn Sale.expire_amendments(edit self, now: Moment) {
  claim identical(line_of(self), without_lapsed_amendments(line_of(old self), now))
  claim adds_no_signature(old self, self)

  if edit @primary is some(deal) { deal.expire_amendment(now) }
  for edit backup in @backups { backup.expire_amendment(now) }
}

// What an offer is waiting for, which settles when it expires.
type Wait = signatures | promotion

fn Wait.deadline(self, offer: Offer) -> Moment? {
  match self {
    :signatures => offer.terms.sign_by
    :promotion => offer.terms.backup_until
  }
}

fn Wait.goes_on(self, offer: Offer, now: Moment) -> Bool {
  @deadline(offer) is some(until) and now < until
}

// Moves each offer whose wait is over to `past`.
fn expire(edit offers: List<Offer>, edit past: List<PastOffer>, wait: Wait, now: Moment) {
  claim offers == match wait {
    :signatures => (old offers).filter(offer => now < offer.terms.sign_by)
    :promotion => (old offers).filter(offer => offer.can_be_backup(now))
  }

  claim (old past).is_prefix_of(past)
  claim every id: Text {
    copies_in(offers, past, id) == copies_in(old offers, old past, id)
  }

  for done, offer in offers {
    invariant every id: Text {
      copies_in(offers[..done].filter(it => wait.goes_on(it, now)), past, id)
        == copies_in(offers[..done], old past, id)
    }

    at = wait.deadline(offer) else panic("a backup's terms say how long it will wait")
    if at <= now { past.push(PastOffer(offer, :expired, at)) }
  }

  offers.retain(offer => wait.goes_on(offer, now))
}

// The first time at which `advance` has something to do.
pub fn Sale.next_deadline(self) -> Moment? {
  claim every now: Moment {
    is_up_to_date(self, now) != (result is some(first) and first <= now)
  }

  var deadlines = @open.map(offer => offer.terms.sign_by)
  deadlines.append(@backups.filter_map(offer => offer.terms.backup_until))
  deadlines.append(@backups.filter_map(offer => offer.amendment?.terms.sign_by))
  if @primary?.offer.amendment is some(pending) { deadlines.push(pending.terms.sign_by) }
  if @primary?.failure() is some(failure) { deadlines.push(failure.at) }
  deadlines.min()
}

// The sale of one home: the offers being negotiated, the primary offer, and its backups.
//
// This file has the type and what's read from it, and the parts in sale/ change it. None of them
// reads a clock or the store. Callers say who is acting, and when.
part sale/changes, sale/actions, sale/negotiating, sale/amending
part sale/requests, sale/notices, sale/endings, sale/deadlines

import server/store
import ./attempt { Attempt }
import ./deal { Deal, Ending, Motion, Notice }
import ./offer { Offer }
import ./promises {
  accepted_in, adds_no_signature, all_agree, amends_line, asks_only_for, can_be_owner,
  can_force_choice, can_propose, can_sign_amendment, copies, copies_in, is_as_agreed, is_in_force,
  is_last_to_sign, is_party, is_past, is_primary_or_past, is_proposed_by, is_signed_by, is_stronger,
  is_up_to_date, keeps_line, line_at, line_of, may_amend, may_close, moves_without_amending,
  notice_is_agreed, notice_stands, offer_at, only_time_passes, promoted, signs_only_for,
  takes_effect, without_lapsed_amendments, would_go_on,
}
import ./refusal { Refusal }
import ./terms { ConditionKind, SellerCosts, Terms }

pub const max_offers_besides_primary = 500
pub const max_owners = 20

pub data PastOffer { offer: Offer, ending: Ending, at: Moment }

fn PastOffer.new(take offer: Offer, ending: Ending, at: Moment) -> PastOffer {
  offer.discard_amendment()
  PastOffer { offer, ending, at }
}

pub type Outcome = sold | delisted

pub type Sale {
  pub readonly owners: List<Text>,
  pub readonly costs: SellerCosts,
  pub readonly open: List<Offer> = [],
  pub readonly primary: Deal? = none,
  pub readonly backups: List<Offer> = [],   // in rank order, which is the order of acceptance
  pub readonly past: List<PastOffer> = [],  // only those that `take_past` hasn't taken yet
  pub readonly outcome: Outcome? = none,
}
  // The buyer's agent and every owner have signed each accepted offer.
  claim if @primary is some(deal) { deal.offer.is_fully_signed(@owners) }
  claim every backup in @backups { backup.is_fully_signed(@owners) }

  // Owners see every offer and the sellers' costs, so none of them is the agent of a live offer.
  // allow(slow-guard): there are at most 20 owners.
  claim (if @primary is some(deal) { not @owners.has(deal.offer.agent) })
    and (every backup in @backups { not @owners.has(backup.agent) })
    and (every offer in @open { not @owners.has(offer.agent) })

  // No backup is left waiting behind nobody, and a sale that's over has no live offers.
  claim if @primary is none { @backups.is_empty() }
  claim if @outcome is not none { @primary is none and @open.is_empty() }

  // If a notice runs out, there's a backup to take over. It leaves the sellers more, and so does
  // each one ahead of it.
  claim if @primary is some(deal) and deal.notice is some(notice) {
    @backups.first_where(it => it.id == notice.backup or not is_stronger(it, deal.offer, @costs))
        is some(next)
      and is_stronger(next, deal.offer, @costs)
      and is_in_force(next, notice.due)
  }

  claim every method { @costs == old @costs }
  claim every method except [change, make, add_owner] { @owners == old @owners }

  // No offer is lost, or is in two places at once.
  claim every method except [change, make, submit, take_past] {
    every id: Text { copies(self, id) == copies(old self, id) }
  }

  // The primary offer stays as it was signed until it's amended, and can only leave by ending.
  claim every method except [take_past] {
    (old @past).is_prefix_of(@past)
      and if old @primary is some(deal) {
        is_primary_or_past(deal.offer, self)
          or (@primary is some(next) and takes_effect(deal.offer, next.offer))
      }
  }

  // Only a signature on an amendment can amend it.
  claim every method except [take_past, change, make, apply, sign_amendment, update_accepted] {
    if old @primary is some(deal) { is_primary_or_past(deal.offer, self) }
  }

  // Only a request for a notice can serve one.
  claim every method except [change, make, apply, give_notice] {
    if (old @primary)?.notice is none { @primary?.notice is none }
  }

pub Sale is store.Row

pub fn Sale.new(take owners: List<Text>, costs: SellerCosts) -> Sale { Sale { owners, costs } }

pub type Status = active | active_kick_out | contingent | pending | sold | delisted

// This is never stored, so it can't fall behind what has been agreed.
pub fn Sale.status(self) -> Status {
  claim (result is :sold) == (@outcome == :sold)
  claim (result is :active) == (@outcome is none and @primary is none and @backups.is_empty())
  claim (result is :pending) == (@primary is some(deal) and deal.conditions.is_empty())
  claim (result is :active_kick_out)
    == (@primary is some(deal)
      and deal.offer.terms.kick_out is some(clause)
      and deal.conditions.any(it => it.kind == clause.condition))
  claim (result is :delisted) == (@outcome == :delisted)

  match @outcome {
    some(:sold) => :sold
    some(:delisted) => :delisted
    none => {
      deal = @primary else return :active
      if deal.kick_out() is not none { return :active_kick_out }
      if deal.conditions.is_empty() { :pending } else { :contingent }
    }
  }
}

pub type Standing = open | primary(Deal) | backup(rank: Int) | past(Ending, Moment)
pub data Placed { offer: Offer, standing: Standing }

pub fn Sale.find(self, id: Str) -> Placed? {
  // An offer never comes with another buyer's deal, and a backup's rank is its place in the line.
  claim (result is none) == (copies(self, id) == 0)
  claim if result is some(Placed { offer, standing }) {
    offer.id == id and match standing {
      :open => @open.has(offer)
      :primary(deal) => identical(some(deal), @primary) and deal.offer == offer
      :backup(rank) => @backups.get(rank - 1) == offer
      :past(ending, at) => @past.has(PastOffer { offer, ending, at })
    }
  }

  if @primary is some(deal) and deal.offer.id == id {
    return Placed { offer: deal.offer, standing: :primary(deal) }
  }

  if @backups.find_where(offer => offer.id == id) is some(at) {
    return Placed { offer: @backups[at], standing: :backup(at + 1) }
  }

  if @open.first_where(offer => offer.id == id) is some(offer) {
    return Placed { offer, standing: :open }
  }

  @past.first_where(past => past.offer.id == id).map(past => past.placed())
}

// The primary offer, then the backups by rank, and then those being negotiated.
pub fn Sale.live(self) -> List<Placed> {
  var live = List<Placed>()
  if @primary is some(deal) {
    live.push(Placed { offer: deal.offer, standing: :primary(deal) })
  }

  for at, offer in @backups { live.push(Placed { offer, standing: :backup(at + 1) }) }
  for offer in @open { live.push(Placed { offer, standing: :open }) }
  live
}

pub fn PastOffer.placed(self) -> Placed { Placed { offer: @offer, standing: :past(@ending, @at) } }

// Hands over the offers that have ended, so that the sale doesn't grow for ever.
pub fn Sale.take_past(edit self) -> List<PastOffer> { replace(edit @past, []) }

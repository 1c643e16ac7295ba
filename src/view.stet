// What the public is shown of a listing, and what a party is shown of an offer.
import json { Json }
import ./deal { Deal, Ending }
import ./sale { Placed, Status }
import ./terms { ConditionKind, SellerCosts, Terms }

pub data ListingView is Json {
  id: Text,
  parcel: Text,
  address: Text,
  asking_cents: Int,
  status: Status,
}

pub type Stage = open | primary | backup | ended

pub data OpenCondition { kind: ConditionKind, due: Moment }

pub data DealView {
  since: Moment,
  open_conditions: List<OpenCondition>,
  notice_due: Moment?,
  closing_due: Moment,
  closing_confirmed_by: List<Text>,
}

// An owner who has asked for a notice, and the backup that they named.
pub data NoticeRequest { owner: Text, backup: Text }

// Only owners get `net_cents`.
pub data AmendmentView {
  revision: Int,
  terms: Terms,
  signed_by: List<Text>,
  net_cents: Int? = none,
}

pub data OfferView is Json {
  id: Text,
  listing: Text,
  agent: Text,
  buyer: Text,
  stage: Stage,
  revision: Int,
  terms: Terms,
  signed_by: List<Text>,
  amendment: AmendmentView?,
  original_terms: Terms?,
  deal: DealView? = none,
  backup_rank: Int? = none,
  ending: Ending? = none,
  ended_at: Moment? = none,

  // Only owners get these.
  net_cents: Int? = none,
  notice_requests: List<NoticeRequest>? = none,
  cancel_requests: List<Text>? = none,
}

pub data Comparison is Json { costs: SellerCosts, offers: List<OfferView> }

pub fn for_agent(listing: Str, placed: Placed) -> OfferView {
  claim result.agent == placed.offer.agent and result.terms == placed.offer.terms

  offer = placed.offer
  open = OfferView {
    id: offer.id,
    listing,
    agent: offer.agent,
    buyer: offer.buyer,
    stage: :open,
    revision: offer.revision,
    terms: offer.terms,
    signed_by: offer.signers,
    amendment: offer.amendment.map(it => AmendmentView {
      revision: it.revision,
      terms: it.terms,
      signed_by: it.signers,
    }),
    original_terms: offer.original_terms,
  }

  match placed.standing {
    :open => open
    :primary(deal) => OfferView { ..open, stage: :primary, deal: deal_view(deal) }
    :backup(rank) => OfferView { ..open, stage: :backup, backup_rank: rank }
    :past(ending, at) => OfferView { ..open, stage: :ended, ending, ended_at: at }
  }
}

pub fn for_owner(listing: Str, placed: Placed, costs: SellerCosts) -> OfferView {
  var shown = for_agent(listing, placed)
  shown.net_cents = placed.offer.terms.net_cents(costs)
  if edit shown.amendment is some(pending) { pending.net_cents = pending.terms.net_cents(costs) }
  if placed.standing is :primary(deal) {
    shown.cancel_requests = deal.consenting(:cancel)
    shown.notice_requests = deal.consents.filter_map((owner, motion) => {
      if motion is :give_notice(backup) { NoticeRequest { owner, backup } } else { none }
    })
  }

  shown
}

fn deal_view(deal: Deal) -> DealView {
  DealView {
    since: deal.since,
    open_conditions: deal.conditions.map(it => OpenCondition { kind: it.kind, due: deal.due(it) }),
    notice_due: deal.notice?.due,
    closing_due: deal.closing_due(),
    closing_confirmed_by: deal.consenting(:close),
  }
}

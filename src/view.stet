// What a party is shown of an offer.
import json { Json }
import ./deal { Deal, Ending }
import ./sale { Placed }
import ./terms { ConditionKind, SellerCosts, Terms }

pub type Stage = open | primary | backup | ended

pub data OpenCondition { kind: ConditionKind, due: Moment }
pub data DealView { since: Moment, open_conditions: List<OpenCondition> }

pub data OfferView is Json {
  id: Text,
  listing: Text,
  agent: Text,
  buyer: Text,
  stage: Stage,
  revision: Int,
  terms: Terms,
  signed_by: List<Text>,
  deal: DealView? = none,
  backup_rank: Int? = none,
  ending: Ending? = none,
  ended_at: Moment? = none,
  net_cents: Int? = none,  // for owners only
}

pub fn for_agent(listing: Str, placed: Placed) -> OfferView {
  offer = placed.offer
  open = OfferView {
    id: offer.id,
    listing,
    agent: offer.agent,
    buyer: offer.buyer,
    stage: :open,
    revision: offer.revision,
    terms: offer.terms,
    signed_by: offer.signers,
  }

  match placed.standing {
    :open => open
    :primary(deal) => OfferView { ..open, stage: :primary, deal: deal_view(deal) }
    :backup(rank) => OfferView { ..open, stage: :backup, backup_rank: rank }
    :past(ending, at) => OfferView { ..open, stage: :ended, ending, ended_at: at }
  }
}

pub fn for_owner(listing: Str, placed: Placed, costs: SellerCosts) -> OfferView {
  OfferView { ..for_agent(listing, placed), net_cents: placed.offer.terms.net_cents(costs) }
}

fn deal_view(deal: Deal) -> DealView {
  DealView {
    since: deal.since,
    open_conditions: deal.conditions.map(it => OpenCondition { kind: it.kind, due: deal.due(it) }),
  }
}

// What a party is shown of an offer.
import json { Json }
import ./sale { Ending, Placed }
import ./terms { SellerCosts, Terms }

pub type Stage = open | primary | backup | ended

pub data OfferView is Json {
  id: Text,
  listing: Text,
  agent: Text,
  buyer: Text,
  stage: Stage,
  revision: Int,
  terms: Terms,
  signed_by: List<Text>,
  backup_rank: Int? = none,
  ending: Ending? = none,
  ended_at: Moment? = none,
  net_cents: Int? = none,  // for owners only
}

pub fn for_agent(listing: Str, placed: Placed) -> OfferView {
  offer = placed.offer
  open = OfferView {
    id: offer.id,
    listing,
    agent: offer.agent,
    buyer: offer.buyer,
    stage: :open,
    revision: offer.revision,
    terms: offer.terms,
    signed_by: offer.signers,
  }

  match placed.standing {
    :open => open
    :primary => OfferView { ..open, stage: :primary }
    :backup(rank) => OfferView { ..open, stage: :backup, backup_rank: rank }
    :past(ending, at) => OfferView { ..open, stage: :ended, ending, ended_at: at }
  }
}

pub fn for_owner(listing: Str, placed: Placed, costs: SellerCosts) -> OfferView {
  OfferView { ..for_agent(listing, placed), net_cents: placed.offer.terms.net_cents(costs) }
}

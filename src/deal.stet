// The primary offer, and what has happened to it since it became primary.
import server/store
import ./offer { Offer }
import ./refusal { Refusal }
import ./terms { Condition, ConditionKind }

// Why an offer is over. `defaulted` is a withdrawal by a primary buyer who had no condition left.
pub type Ending = rejected | expired | withdrawn | defaulted | condition_not_met

pub type Deal {
  pub readonly offer: Offer,
  pub readonly since: Moment,
  pub readonly conditions: List<Condition>,  // those that the buyer hasn't dropped
}

pub Deal is store.Row

pub fn Deal.new(take offer: Offer, since: Moment) -> Deal {
  Deal { conditions: offer.terms.conditions, offer, since }
}

pub fn Deal.due(self, condition: Condition) -> Moment { @since + 24h * condition.days }

pub fn Deal.has_condition(self, kind: ConditionKind) -> Bool {
  @conditions.any(it => it.kind == kind)
}

pub data Failure { at: Moment, ending: Ending }

// When and how the deal will fail if nobody acts.
pub fn Deal.failure(self) -> Failure? {
  @conditions.min_by(it => it.days).map(it => Failure { at: @due(it), ending: :condition_not_met })
}

// The buyer drops a condition when it has been met, or when they'll go ahead without it.
pub fn Deal.drop_condition(edit self, kind: ConditionKind) {
  if not @has_condition(kind) { fail Refusal.no_such_condition }
  @conditions.retain(it => it.kind != kind)
}

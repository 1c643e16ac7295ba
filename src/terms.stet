// What a buyer offers, and what it would leave the sellers.
import json { Json }
import ./money { Cents, Commission, Price }
import ./refusal { Refusal }

pub type Purpose = closing_costs | repairs | rate_buydown | home_warranty | other

// Money that the sellers give back to the buyer at closing.
pub data Credit { purpose: Purpose, cents: Cents }

pub type Credits = List<Credit> where it.size <= 10
pub type ConditionKind = inspection | appraisal | financing | title | home_sale
pub type Days = Int where 1 <= it <= 730
pub type Hours = Int where 1 <= it <= 720

// The buyer has `days` to drop it, from when the offer becomes primary.
pub data Condition { kind: ConditionKind, days: Days }

pub type Conditions = List<Condition> where it.size <= 5

// Lets the sellers give the buyer `hours` to drop this condition, if they get a stronger backup.
pub data KickOut { condition: ConditionKind, hours: Hours }

// An offset can put a time in the year 10000, which a reply couldn't give back as RFC 3339.
pub type Deadline = Moment where it.seconds() < 253_402_300_800, "must be before the year 10000"

pub data Terms {
  price_cents: Price,
  credits: Credits = [],
  buyer_agent_bps: Commission = 0,  // paid by the sellers
  conditions: Conditions = [],
  kick_out: KickOut? = none,
  closing_days: Days,              // from when the offer becomes primary
  sign_by: Deadline,               // An offer that isn't fully signed expires then.
  backup_until: Deadline? = none,  // With none, the offer can't be accepted as a backup.
}

pub Terms is Json

// Returns why these terms can't be proposed, if there's a reason.
pub fn Terms.flaw(self, now: Moment) -> Refusal? {
  kinds = @conditions.map(condition => condition.kind)
  if @credit_cents() > @price_cents { return :credits_exceed_price }
  if kinds.any(kind => kinds.count(other => other == kind) > 1) { return :repeated_condition }
  if @conditions.any(it => it.days > @closing_days) { return :condition_outlasts_closing }
  if @kick_out is some(clause) and not kinds.has(clause.condition) {
    return :kick_out_without_condition
  }

  if @sign_by <= now or (@backup_until is some(until) and until <= now) { return :deadline_passed }
  none
}

pub fn Terms.lists(self, kind: ConditionKind) -> Bool { @conditions.any(it => it.kind == kind) }

pub fn Terms.allows_backup(self, now: Moment) -> Bool {
  @backup_until is some(until) and now < until
}

fn Terms.credit_cents(self) -> Int { @credits.sum(credit => credit.cents) }

// What the sellers pay out of any sale. `fixed_cents` is their mortgage, their fees and the like.
pub data SellerCosts is Json { commission_bps: Commission = 0, fixed_cents: Cents = 0 }

// This is negative if the sellers would have to bring money to the closing.
pub fn Terms.net_cents(self, costs: SellerCosts) -> Int {
  // It's within half a cent of the exact amount.
  spec kept_bps = 10_000 - costs.commission_bps - @buyer_agent_bps
  spec outgoings = @credits.sum(credit => credit.cents) + costs.fixed_cents
  claim -5_000 <= (result + outgoings) * 10_000 - @price_cents * kept_bps < 5_000

  // Rounding each commission by itself could make a higher price net a cent less.
  commissions = (@price_cents * (costs.commission_bps + @buyer_agent_bps) + 5_000) / 10_000
  @price_cents - @credit_cents() - commissions - costs.fixed_cents
}

pub proof fn a_higher_price_never_nets_less(terms: Terms, price_cents: Price, costs: SellerCosts) {
  require price_cents >= terms.price_cents

  claim Terms { ..terms, price_cents }.net_cents(costs) >= terms.net_cents(costs)
}

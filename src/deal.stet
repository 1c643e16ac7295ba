// The primary offer, and what has happened to it since it became primary.
import server/store
import ./offer { Offer }
import ./promises { has_failed, missed_condition }
import ./refusal { Refusal }
import ./terms { Condition, ConditionKind, KickOut, Terms }

// Why an offer is over. `defaulted` is a withdrawal by a primary buyer who had no condition left.
pub type Ending =
  | rejected
  | expired
  | withdrawn
  | defaulted
  | condition_not_met
  | kicked_out
  | canceled
  | closed
  | sold_to_another
  | delisted

// The buyer has to drop the kick-out clause's condition before `due`. `backup` is the stronger
// offer's id.
pub data Notice { backup: Text, due: Moment }

// A step that nobody can take alone.
pub type Motion = give_notice(backup: Text) | cancel | close

pub type Deal {
  pub readonly offer: Offer,
  pub readonly since: Moment,
  pub readonly conditions: List<Condition>,  // those that the buyer hasn't dropped
  pub readonly notice: Notice? = none,
  pub readonly consents: Map<Text, Motion> = Map(),  // each member's latest, by their id
}
  // A buyer is only on notice if they agreed to that, and still have the condition that it's about.
  claim if @notice is not none {
    @offer.terms.kick_out is some(clause) and @conditions.any(it => it.kind == clause.condition)
  }

pub Deal is store.Row

pub fn Deal.new(take offer: Offer, since: Moment) -> Deal {
  // A backup that's promoted inherits nothing from the deal that it replaces.
  claim result.offer == (old offer).without_amendment() and result.since == since
  claim result.conditions == result.offer.terms.conditions
  claim result.notice is none and result.consents.is_empty()

  offer.discard_amendment()
  Deal { conditions: offer.terms.conditions, offer, since }
}

pub fn Deal.due(self, condition: Condition) -> Moment { @since + 24h * condition.days }

pub fn Deal.closing_due(self) -> Moment { @since + 24h * @offer.terms.closing_days }

pub fn Deal.has_condition(self, kind: ConditionKind) -> Bool {
  @conditions.any(it => it.kind == kind)
}

pub data Failure { at: Moment, ending: Ending }

// When and how the deal will fail if nobody acts.
pub fn Deal.failure(self) -> Failure? {
  claim (result is none) == @conditions.is_empty()
  claim if result is some(failure) and @notice is some(notice) { failure.at <= notice.due }

  // It's the first moment at which a deadline has been missed, and it names that deadline.
  claim every now: Moment {
    has_failed(self, now) == (result is some(first) and first.at <= now)
  }

  claim if result is some(Failure { at, ending }) {
    if missed_condition(self, at) { ending is :condition_not_met } else { ending is :kicked_out }
  }

  due = @due(try @conditions.min_by(it => it.days))
  if @notice is some(notice) and notice.due < due {
    return Failure { at: notice.due, ending: :kicked_out }
  }

  Failure { at: due, ending: :condition_not_met }
}

// The buyer drops a condition when it has been met, or when they'll go ahead without it.
pub fn Deal.drop_condition(edit self, kind: ConditionKind) {
  if not @has_condition(kind) { fail Refusal.no_such_condition }
  @conditions.retain(it => it.kind != kind)
  if @offer.terms.kick_out?.condition == kind { @notice = none }
}

// The conditions that the deal would have left on these terms. One that's dropped stays dropped.
pub fn Deal.conditions_under(self, terms: Terms) -> List<Condition> {
  terms.conditions.filter(it => @has_condition(it.kind))
}

// Takes the same offer, after a party has acted on its amendment. If that has taken effect, the
// notice and the requests go, since they were made on other terms.
pub fn Deal.update(edit self, take offer: Offer) {
  proved require offer.revision != @offer.revision or offer.terms == @offer.terms

  if offer.revision != @offer.revision {
    @conditions = @conditions_under(offer.terms)
    @notice = none
    @consents = Map()
  }

  @offer = offer
}

pub spec fn Deal.without_amendment(self) -> Deal {
  Deal { ..self, offer: @offer.without_amendment() }
}

pub fn Deal.expire_amendment(edit self, now: Moment) { @offer.expire_amendment(now) }

// Returns the kick-out clause, for as long as its condition is left.
pub fn Deal.kick_out(self) -> KickOut? {
  clause = try @offer.terms.kick_out
  if @has_condition(clause.condition) { clause } else { none }
}

pub fn Deal.has_consent(self, members: [Text], motion: Motion) -> Bool {
  members.all(member => @consents.get(member) == motion)
}

// These are sorted, since the Map's own order would show the buyer who had first asked for
// something else, such as a notice.
pub fn Deal.consenting(self, motion: Motion) -> List<Text> {
  claim result.is_sorted()
  claim every member: Text { result.has(member) == (@consents.get(member) == motion) }

  @consents.keys().filter(member => @consents.get(member) == motion).sorted()
}

pub fn Deal.consent(edit self, member: Str, take motion: Motion) { @consents[member] = motion }

// The other requests keep their order, which the owners can see.
pub fn Deal.take_back(edit self, member: Str) { @consents.retain((party, _) => party != member) }

// A pending amendment lapses, or signatures from before the notice could lift it.
pub fn Deal.serve(edit self, take notice: Notice) {
  proved require @kick_out() is not none

  @notice = notice
  @offer.discard_amendment()
}

// A notice stands only while the backup behind it does.
pub fn Deal.lift_notice_from(edit self, backup: Str) {
  if @notice?.backup == backup { @notice = none }
}

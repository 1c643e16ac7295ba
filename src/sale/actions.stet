// What a party can do to an existing offer, and which party may do it.
part of sale

pub type LiveStage = open | backup | primary

pub type Action =
  | sign(revision: Int)
  | counter(revision: Int, terms: Terms)
  | reject(revision: Int)
  | withdraw(stage: LiveStage?)
  | drop_condition(ConditionKind)
  | give_notice(backup: Text)
  | cancel
  | close
  | take_back
  | amend(revision: Int, terms: Terms)
  | sign_amendment(revision: Int)
  | decline_amendment(revision: Int)

// Everything that a member does to an existing offer comes through here.
fn Sale.apply(edit self, now: Moment, member: Str, id: Str, action: Action) {
  spec was = line_of(old self)
  spec attempt = Attempt { before: old self, now, member, id, action }
  claim if not attempt.is_amending() {
    moves_without_amending(was, old @outcome, self, member, now)
  }

  claim if attempt.is_amending() and succeeds { amends_line(was, self, member, now) }
  claim @outcome == old @outcome or @outcome == :sold
  claim signs_only_for(member, old self, self)

  // A refusal changes nothing. To anyone but its parties, an offer is like one that doesn't exist.
  claim if fails { identical(self, old self) }
  claim if not attempt.is_by_party() { fails Refusal.no_such_offer }
  claim if fails Refusal.ended { attempt.found()?.standing is some(:past(_, _)) }

  // attempt.stet spells these out, by topic.
  claim attempt.negotiates_just_when_allowed(self, succeeds)
  claim attempt.withdraws_just_when_allowed(succeeds)
  claim attempt.ends_deal_only_as_recorded(self)
  claim attempt.ends_deal_when_allowed(self, succeeds)
  claim attempt.amends_just_when_allowed(succeeds)
  claim attempt.amends_as_asked(self, succeeds)
  claim attempt.drops_only_the_named_condition(self)
  claim attempt.serves_notice_when_allowed(self, succeeds)
  claim attempt.serves_notice_only_if_asked(self)
  claim attempt.records_only_what_was_asked(self)
  claim attempt.takes_back_just_when_allowed(self, succeeds)

  Placed { offer, standing } = @live_offer(member, id)
  (is_agent, is_owner) = (member == offer.agent, @owners.has(member))

  match action {
    :sign(revision) => @sign(now, member, id, revision)
    :counter(revision, terms) => @counter(now, member, id, revision, terms)
    :reject(revision) => {
      // Every owner has to sign, so one owner's refusal settles it.
      if not is_owner { fail Refusal.owners_only }
      @reject(now, id, revision)
    }
    :withdraw(stage) => {
      if not is_agent { fail Refusal.agent_only }
      if stage is not none and stage != live_stage(standing) { fail Refusal.stage_changed }
      @withdraw(now, id)
    }
    :drop_condition(kind) => {
      if not is_agent { fail Refusal.agent_only }
      @drop_condition(id, kind)
    }
    :give_notice(backup) => {
      if not is_owner { fail Refusal.owners_only }
      @give_notice(now, member, id, backup)
    }
    :cancel => {
      if not is_owner { fail Refusal.owners_only }
      @cancel(now, member, id)
    }
    :close => @close(now, member, id)
    :take_back => @take_back(member, id)
    :amend(revision, terms) => @amend(now, member, id, revision, terms)
    :sign_amendment(revision) => @sign_amendment(now, member, id, revision)
    :decline_amendment(revision) => @decline_amendment(id, revision)
  }
}

// Returns the offer, if the member is a party to it and it hasn't ended.
fn Sale.live_offer(self, member: Str, id: Str) -> Placed {
  placed = @find(id) else fail Refusal.no_such_offer
  if member != placed.offer.agent and not @owners.has(member) { fail Refusal.no_such_offer }
  if placed.standing is :past(_, _) { fail Refusal.ended }
  placed
}

fn live_stage(standing: Standing) -> LiveStage? {
  match standing {
    :open => :open
    :backup(_) => :backup
    :primary(_) => :primary
    :past(_, _) => none
  }
}

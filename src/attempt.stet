// What `Sale.apply` promises of each kind of action. Like promises.stet, whose words it uses, none
// of this is built into the server.
import ./deal { Motion }
import ./promises {
  accepted_in, all_agree, can_force_choice, can_propose, can_sign, can_sign_amendment, is_party,
  is_proposed_by, is_signed_by, line_of, may_cancel, may_close, promoted, takes_back,
}
import ./sale { Action, Placed, Sale }

// A member tries an action on the offer with this id. In the rules below, `after` is the sale as
// the attempt left it, and `worked` is false if it was refused.
pub spec data Attempt { before: Sale, now: Moment, member: Text, id: Text, action: Action }

pub spec fn Attempt.found(self) -> Placed? { @before.find(@id) }

pub spec fn Attempt.is_by_party(self) -> Bool {
  @found() is some(placed) and is_party(@member, placed.offer, @before)
}

pub spec fn Attempt.is_amending(self) -> Bool {
  @action is :amend(_, _) | :sign_amendment(_) | :decline_amendment(_)
}

spec fn Attempt.asks_for(self, motion: Motion) -> Bool {
  match motion {
    :give_notice(backup) => @action == :give_notice(backup)
    :cancel => @action is :cancel
    :close => @action is :close
  }
}

// ## Negotiating

// This is all that a party can do to an offer that's being negotiated.
pub spec fn Attempt.negotiates_just_when_allowed(self, after: Sale, worked: Bool) -> Bool {
  if @found() is some(Placed { offer, standing: :open }) and is_party(@member, offer, after) {
    match @action {
      :sign(revision) =>
        worked == (revision == offer.revision and can_sign(@before, offer, @member, @now))
      :counter(revision, terms) => worked
          == (revision == offer.revision and terms.flaw(@now) is none)
        and (not worked or any next in after.open {
          next.id == @id and next.terms == terms and next.signers == [@member]
        })
      :reject(revision) => worked == (revision == offer.revision and after.owners.has(@member))
      :withdraw(stage) => worked == (@member == offer.agent and stage is none | some(:open))
      else => not worked
    }
  }
}

// ## Withdrawing, canceling and closing

// An agent can withdraw a live offer just when it's at the stage that they name, if they name one.
pub spec fn Attempt.withdraws_just_when_allowed(self, worked: Bool) -> Bool {
  if @action is :withdraw(stage) and @found() is some(Placed { offer, standing }) {
    worked
      == (@member == offer.agent and match standing {
        :open => stage is none | some(:open)
        :backup(_) => stage is none | some(:backup)
        :primary(_) => stage is none | some(:primary)
        :past(_, _) => false
      })
  }
}

// Only these three actions end a deal, and its record says which one did.
pub spec fn Attempt.ends_deal_only_as_recorded(self, after: Sale) -> Bool {
  if @before.primary is some(deal)
      and after.primary?.offer != deal.offer
      and after.primary?.offer != deal.offer.without_amendment()
      and not @is_amending() {
    withdraws = @action is :withdraw(_) and @member == deal.offer.agent
    @id == deal.offer.id and any past in after.past {
      past.offer == deal.offer.without_amendment() and past.at == @now and match past.ending {
        :withdrawn => withdraws and not deal.conditions.is_empty()
        :defaulted => withdraws and deal.conditions.is_empty()
        :canceled => @action is :cancel and may_cancel(deal, after.owners, @member, @now)
        :closed => @action is :close and may_close(deal, after.owners, @member)
        else => false
      }
    }
  }
}

pub spec fn Attempt.ends_deal_when_allowed(self, after: Sale, worked: Bool) -> Bool {
  if @before.primary is some(deal) and @id == deal.offer.id {
    promotes = identical(line_of(after), promoted(line_of(@before), @now))
    match @action {
      :withdraw(none | some(:primary)) if @member == deal.offer.agent => worked and promotes
      :cancel if may_cancel(deal, after.owners, @member, @now) => worked and promotes
      :close if may_close(deal, after.owners, @member) => worked and after.outcome == :sold
      else => true
    }
  }
}

// ## Amending

// A party can propose, sign or decline an amendment just when the rules allow it.
pub spec fn Attempt.amends_just_when_allowed(self, worked: Bool) -> Bool {
  was = line_of(@before)
  if accepted_in(was, @id) is some(offer) and is_party(@member, offer, @before) {
    match @action {
      :amend(revision, terms) =>
        worked == (terms.flaw(@now) is none and can_propose(was, offer, revision, terms, @now))
      :sign_amendment(revision) => worked == can_sign_amendment(was, offer, revision, @now)
      :decline_amendment(revision) => worked == (offer.amendment?.revision == revision)
      else => true
    }
  }
}

// Each of the three does just what it says, so only a signature can put an amendment into effect.
pub spec fn Attempt.amends_as_asked(self, after: Sale, worked: Bool) -> Bool {
  if not @is_amending() { return true }
  after.open == @before.open
    and after.past == @before.past
    and if worked {
      accepted_in(line_of(@before), @id) is some(offer)
        and accepted_in(line_of(after), @id) is some(next)
        and match @action {
          :amend(_, terms) => is_proposed_by(@member, offer, next, terms)
          :sign_amendment(_) => is_signed_by(@member, offer, next, after.owners)
          else => next == offer.without_amendment()
        }
    }
}

// ## Conditions and notices

// Apart from amending, a buyer loses only the condition that they name.
pub spec fn Attempt.drops_only_the_named_condition(self, after: Sale) -> Bool {
  if @before.primary is some(deal)
      and after.primary is some(next)
      and after.past.size == @before.past.size
      and not @is_amending() {
    next.conditions == match @action {
      :drop_condition(kind) if @id == deal.offer.id and @member == deal.offer.agent =>
        deal.conditions.filter(it => it.kind != kind)
      else => deal.conditions
    }
  }
}

// The last owner's request serves a notice that's allowed.
pub spec fn Attempt.serves_notice_when_allowed(self, after: Sale, worked: Bool) -> Bool {
  if @before.primary is some(deal)
      and @id == deal.offer.id
      and @action is :give_notice(backup)
      and can_force_choice(@before, backup, @now)
      and all_agree(after.owners, :give_notice(backup), deal, @member) {
    worked and after.primary?.notice?.backup == backup
  }
}

// An owner who does anything else doesn't count as asking for a notice.
pub spec fn Attempt.serves_notice_only_if_asked(self, after: Sale) -> Bool {
  if @before.primary?.notice is none and after.primary?.notice is some(served) {
    @asks_for(:give_notice(served.backup))
  }
}

// ## Requests

// A member is never taken to have asked for anything but what they did.
pub spec fn Attempt.records_only_what_was_asked(self, after: Sale) -> Bool {
  if after.primary is some(deal) and deal.consents.get(@member) is some(motion) {
    @before.primary?.consents.get(@member) == motion or (@id == deal.offer.id and @asks_for(motion))
  }
}

// A deal's agent can always take a request back, and so can an owner unless a notice is running.
pub spec fn Attempt.takes_back_just_when_allowed(self, after: Sale, worked: Bool) -> Bool {
  if @action is not :take_back { return true }
  is_allowed = @before.primary is some(deal)
    and @id == deal.offer.id
    and if after.owners.has(@member) { deal.notice is none } else { @member == deal.offer.agent }
  worked == is_allowed and if worked { takes_back(@member, @before, after) }
}

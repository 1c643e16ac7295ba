// Dropping a condition, and the kick-out notice that can force a buyer to.
part of sale

fn Sale.drop_condition(edit self, id: Str, kind: ConditionKind) {
  claim if old @primary is some(deal) and deal.offer.id == id {
    @primary?.conditions == deal.conditions.filter(it => it.kind != kind)
  }

  if edit @primary is some(deal) and deal.offer.id == id { return deal.drop_condition(kind) }
  fail Refusal.not_primary
}

// The last owner's consent serves the notice.
fn Sale.give_notice(edit self, now: Moment, owner: Str, id: Str, backup: Str) {
  claim if @owners.has(owner) {
    moves_without_amending(line_of(old self), old @outcome, self, owner, now)
  }

  claim adds_no_signature(old self, self)
  claim @primary?.conditions == (old @primary)?.conditions

  // A new notice has every owner's consent, and gives the buyer all the time that they were
  // promised.
  claim if (old @primary)?.notice is none
      and @primary is some(deal)
      and deal.notice is some(served) {
    @owners.all(each_owner => deal.consents.get(each_owner) == :give_notice(served.backup))
      and deal.offer.terms.kick_out is some(clause)
      and served.due == now + 1h * clause.hours
  }

  claim if old @primary is some(deal)
      and deal.offer.id == id
      and can_force_choice(old self, backup, now)
      and all_agree(@owners, :give_notice(backup), deal, owner) {
    succeeds and @primary?.notice?.backup == backup
  }

  notice = @notice_for(now, id, backup)
  if not @agree(owner, :give_notice(backup), needed: @owners) { return }
  edit deal = @primary else panic("a notice is about the primary offer")
  deal.serve(notice)
}

fn Sale.notice_for(self, now: Moment, id: Str, backup: Str) -> Notice {
  claim succeeds == (@primary?.offer.id == id and can_force_choice(self, backup, now))

  deal = @primary_deal(id)
  clause = deal.kick_out() else fail Refusal.no_kick_out_clause
  if deal.notice is not none { fail Refusal.notice_running }

  notice = Notice { backup, due: now + 1h * clause.hours }
  if flaw_in_notice(notice, deal.offer, @backups, @costs) is some(flaw) { fail flaw }
  notice
}

// Returns why the notice has no grounds, if there's a reason. Its backup has to outlast it and net
// more, and those ahead have to net more too, or the sellers could end up with a worse offer or
// none.
fn flaw_in_notice(
  notice: Notice,
  primary: Offer,
  backups: [Offer],
  costs: SellerCosts,
) -> Refusal? {
  claim (result is none) == notice_stands(notice, primary, backups, costs)

  to_beat = primary.terms.net_cents(costs)
  next = backups.first_where(it => it.id == notice.backup or it.terms.net_cents(costs) <= to_beat)
    else return :not_next_in_line
  if next.id != notice.backup { return :not_next_in_line }
  if next.terms.net_cents(costs) <= to_beat { return :not_stronger }
  if not next.can_be_backup(notice.due) { return :backup_lapses_first }
  none
}

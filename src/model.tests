// Compares a Sale with a plain model of README.md's rules, over random negotiations.
//
// The model keeps every offer in one list and lives through each day in turn. A Sale is only told
// the time when someone acts. Deadlines are a few whole days, so that they often tie.
import random
import ./deal { Ending }
import ./sale { Action, LiveStage, Sale, Status }
import ./samples { cash, day, new_sale }
import ./terms { Condition, ConditionKind, Conditions, Credit, KickOut, Terms }

type Stage = open | backup | primary | ended(Ending, day: Int)

data Draft { revision: Int, terms: Terms, signed: Set<Text> }

// An offer's id and its agent's are both its position in the list.
data Entry {
  terms: Terms,
  signed: Set<Text>,
  revision: Int = 1,
  stage: Stage = :open,
  accepted_turn: Int = 0,
  primary_day: Int = 0,
  dropped: List<ConditionKind> = [],
  notice: (Text, Int)? = none,  // the backup's id, and the day that it runs out
  wishes: Map<Text, Action> = Map(),
  draft: Draft? = none,  // the pending amendment
  numbers_used: Int = 1,
  earlier_terms: List<Terms> = [],  // those that amendments have replaced
}

// What an amendment did to a running notice as it took effect.
type Effect = lifted_by_primary | lifted_by_backup | notice_stood

data Model {
  owners: List<Text> = ["ann", "bo"],
  entries: List<Entry> = [],
  today: Int = 0,
  turn: Int = 0,
  is_sold: Bool = false,
  effects: List<Effect> = [],
}

fn Entry.left(self) -> List<Condition> { @terms.conditions.filter(it => not @dropped.has(it.kind)) }
fn Entry.net(self) -> Int { @terms.price_cents - @terms.credits.sum(it => it.cents) }

fn Entry.lasts_past(self, number: Int) -> Bool {
  @terms.backup_until is some(end) and end > day(number)
}

fn Entry.can_be_kicked(self) -> Bool {
  @terms.kick_out is some(clause) and not @dropped.has(clause.condition)
}

// Whether the offer would still be live on this day, if it had these terms.
fn Entry.survives(self, terms: Terms, today: Int) -> Bool {
  amended = Entry { ..self, terms }
  if @stage is :backup { return amended.lasts_past(today) }
  amended.left().all(it => @primary_day + it.days > today)
}

fn Entry.all_wish(edit self, member: Str, action: Action, needed: [Text]) -> Bool {
  @wishes[member] = action
  needed.all(each_one => @wishes.get(each_one) == action)
}

fn Model.primary(self) -> Size? { @entries.find_where(it => it.stage is :primary) }

fn Model.rank(self, at: Int) -> Int {
  @entries.count(it => it.stage is :backup and it.accepted_turn <= @entries[at].accepted_turn)
}

fn Model.next_in_line(self) -> Int? {
  for at, entry in @entries {
    if entry.stage is :backup and @rank(at) == 1 { return at }
  }

  none
}

fn Model.end(edit self, at: Int, ending: Ending) {
  @entries[at].stage = :ended(ending, @today)
  @entries[at].draft = none
  for edit entry in @entries {
    if entry.notice is some((backup, _)) and backup == "{at}" { entry.notice = none }
  }

  if @primary() is none and @next_in_line() is some(next) {
    @entries[next].stage = :primary
    @entries[next].primary_day = @today
    @entries[next].draft = none
  }
}

fn Model.put_into_effect(edit self, at: Int, draft: Draft) {
  edit entry = @entries[at]
  entry.earlier_terms.push(entry.terms)
  entry = Entry {
    ..entry,
    terms: draft.terms,
    revision: draft.revision,
    signed: draft.signed,
    draft: none,
  }

  if entry.notice is not none { @effects.push(:lifted_by_primary) }
  if entry.stage is :primary { entry = Entry { ..entry, notice: none, wishes: Map() } }

  first = @primary() else panic("an accepted offer is primary, or is behind one")
  (backup, last) = @entries[first].notice else return
  if not @can_force_out(@entries[first], backup, last) { @entries[first].notice = none }
  @effects.push(if @entries[first].notice is none { :lifted_by_backup } else { :notice_stood })
}

fn Model.can_force_out(self, entry: Entry, backup: Str, last_day: Int) -> Bool {
  rival = @entries[backup.to_int() else panic("an id is a position")]
  if rival.stage is not :backup or not rival.lasts_past(last_day) { return false }
  heirs = @entries.filter(it => it.stage is :backup and it.accepted_turn <= rival.accepted_turn)
  heirs.all(heir => heir.net() > entry.net())
}

fn Model.next_day(edit self) {
  @today += 1
  for at in 0..@entries.size {
    entry = @entries[at]
    if entry.draft?.terms.sign_by == day(@today) { @entries[at].draft = none }
    if entry.stage is :open and entry.terms.sign_by == day(@today) { @end(at, :expired) }
    if entry.stage is :backup and not entry.lasts_past(@today) { @end(at, :expired) }
  }

  at = @primary() else return
  if @entries[at].left().any(it => @entries[at].primary_day + it.days == @today) {
    @end(at, :condition_not_met)
  } else if @entries[at].notice is some((_, last)) and last == @today {
    @end(at, :kicked_out)
  }
}

// Returns whether the member is now an owner.
fn Model.add_owner(edit self, member: Str) -> Bool {
  if @is_sold { return false }
  if @owners.has(member) { return true }
  if @owners.size == 20 { return false }
  for at, entry in @entries {
    if entry.stage is :primary | :backup { return false }
    if entry.stage is :open and member == "{at}" { return false }
  }

  @owners.push(member)
  true
}

// Returns whether the action is allowed.
fn Model.act(edit self, member: Str, at: Int, action: Action) -> Bool {
  @turn += 1
  (entry, owners) = (@entries[at], @owners)
  (is_agent, is_owner) = (member == "{at}", owners.has(member))
  parties = owners + ["{at}"]
  if not parties.has(member) or entry.stage is :ended(_, _) { return false }

  match (action, entry.stage) {
    (:sign(revision), :open) if revision == entry.revision => {
      if parties.all(party => party == member or entry.signed.has(party)) {
        is_first = @primary() is none
        if not is_first and not entry.lasts_past(@today) { return false }
        stage: Stage = if is_first { :primary } else { :backup }
        @entries[at] = Entry { ..entry, stage, accepted_turn: @turn, primary_day: @today }
      }

      @entries[at].signed.add(member)
    }
    (:counter(revision, terms), :open) if revision == entry.revision => {
      @entries[at] = Entry { terms, signed: Set.of([Text(member)]), revision: revision + 1 }
      @entries[at].numbers_used = revision + 1
    }
    (:reject(revision), :open) if revision == entry.revision and is_owner => @end(at, :rejected)
    (:withdraw(named), stage) if is_agent => {
      if named is some(seen) and "{seen}" != "{stage}" { return false }
      @end(at, if stage is :primary and entry.left().is_empty() { :defaulted } else { :withdrawn })
    }
    (:drop_condition(kind), :primary) if is_agent and entry.left().any(it => it.kind == kind) => {
      @entries[at].dropped.push(kind)
      if entry.terms.kick_out?.condition == kind { @entries[at].notice = none }
    }
    (:give_notice(backup), :primary)
        if is_owner and entry.can_be_kicked() and entry.notice is none => {
      last = @today + (entry.terms.kick_out?.hours else panic("it has a clause")) / 24
      if not @can_force_out(entry, backup, last) { return false }
      if @entries[at].all_wish(member, action, owners) {
        @entries[at].notice = (backup, last)
        @entries[at].draft = none
      }
    }
    (:cancel, :primary) if is_owner and @today >= entry.primary_day + entry.terms.closing_days => {
      if @entries[at].all_wish(member, action, owners) { @end(at, :canceled) }
    }
    (:close, :primary) if entry.left().is_empty() => {
      if not @entries[at].all_wish(member, action, parties) { return true }
      for edit other in @entries {
        if other.stage is not :ended(_, _) { other.stage = :ended(:sold_to_another, @today) }
        other.draft = none
      }

      @entries[at].stage = :ended(:closed, @today)
      @is_sold = true
    }
    (:take_back, :primary) if is_agent or entry.notice is none => {
      _ = @entries[at].wishes.swap_remove(member)
    }
    (:amend(revision, terms), :primary | :backup) => {
      kinds = entry.terms.conditions.map(it => it.kind)
      if revision != (entry.draft?.revision else entry.revision) { return false }
      if not terms.conditions.all(it => kinds.has(it.kind)) { return false }
      if not entry.survives(terms, @today) { return false }

      number = entry.numbers_used + 1
      @entries[at].numbers_used = number
      @entries[at].draft = Draft { revision: number, terms, signed: Set.of([Text(member)]) }
    }
    (:sign_amendment(revision), _) => {
      var draft = entry.draft else return false
      if revision != draft.revision or not entry.survives(draft.terms, @today) { return false }
      draft.signed.add(member)
      @entries[at].draft = draft
      if draft.signed == Set.of(parties) { @put_into_effect(at, draft) }
    }
    (:decline_amendment(revision), _) if revision == entry.draft?.revision => {
      @entries[at].draft = none
    }
    else => return false
  }

  true
}

fn Model.status(self) -> Status {
  if @is_sold { return :sold }
  entry = @entries[@primary() else return :active]
  if entry.left().is_empty() { return :pending }
  if entry.can_be_kicked() { :active_kick_out } else { :contingent }
}

fn expect_same(model: Model, sale: Sale) {
  var current = copy sale
  current.advance(day(model.today))
  expect current.status() == model.status() and current.owners == model.owners
  expect current.live().size + current.past.size == model.entries.size
  expect current.next_deadline().map(it => it > day(model.today)) != false

  for at, entry in model.entries {
    found = current.find("{at}") else panic("an offer was lost")
    expect found.offer.terms == entry.terms and Set.of(found.offer.signers) == entry.signed
    expect found.offer.revision == entry.revision
    expect found.offer.original_terms == entry.earlier_terms.first()
    expect entry.draft == found.offer.amendment.map(it => Draft {
      revision: it.revision,
      terms: it.terms,
      signed: Set.of(it.signers),
    })

    match entry.stage {
      :open => expect found.standing is :open
      :backup => expect found.standing == :backup(model.rank(at))
      :primary => expect found.standing is :primary(deal)
        and deal.conditions == entry.left()
        and deal.consents.keys().sorted() == entry.wishes.keys().sorted()
        and deal.notice?.due == entry.notice.map(((_, last)) => day(last))
      :ended(ending, number) => expect found.standing == :past(ending, day(number))
    }
  }
}

fn random_terms(edit rng: random.Rng, today: Int) -> Terms {
  var terms = Terms {
    price_cents: 100 + rng.below(4),
    closing_days: 4,
    sign_by: day(today + 1 + rng.below(4)),
  }

  terms.credits = [Credit { purpose: :repairs, cents: rng.below(3) }]
  if rng.below(5) > 0 { terms.backup_until = day(today + 1 + rng.below(9)) }
  if rng.below(3) == 0 {
    terms.conditions.push(Condition { kind: :title, days: 1 + rng.below(4) })
  }

  if rng.below(4) > 0 {
    terms.conditions.push(Condition { kind: :home_sale, days: 2 + rng.below(3) })
    if rng.below(4) > 0 {
      terms.kick_out = KickOut { condition: :home_sale, hours: 24 * (1 + rng.below(2)) }
    }
  }

  terms
}

// Mostly lists only the kinds of condition that the offer already does.
fn random_amendment(edit rng: random.Rng, entry: Entry, today: Int) -> Action {
  revision = (entry.draft?.revision else entry.revision) - (if rng.below(8) == 0 { 1 } else { 0 })
  if rng.below(8) == 0 { return :decline_amendment(revision) }
  if rng.below(8) < (if entry.draft is none { 1 } else { 7 }) { return :sign_amendment(revision) }

  var terms = random_terms(edit rng, today)
  if rng.below(5) > 0 {
    terms.conditions.retain(it => entry.terms.lists(it.kind))
    if not terms.lists(:home_sale) { terms.kick_out = none }
  }

  :amend(revision, terms)
}

// Mostly chooses an action that could work, so that a run gets far.
fn random_action(edit rng: random.Rng, model: Model) -> (Int, Action) {
  count = model.entries.size
  recent = count - 1 - rng.below(min(count, 3))
  revision = model.entries[recent].revision - (if rng.below(8) == 0 { 1 } else { 0 })
  is_wild = rng.below(6) == 0
  first = if is_wild { recent } else { model.primary() else recent }
  next = if rng.below(3) == 0 { recent } else { model.next_in_line() else recent }
  amended = if rng.below(2) == 0 { first } else { next }
  match rng.below(34) {
    0..=7 => (recent, :sign(revision))
    8 | 9 => (recent, :counter(revision, random_terms(edit rng, model.today)))
    10 => (recent, :reject(revision))
    11 => ([first, next, recent][rng.below(3)], :withdraw(LiveStage.all.get(rng.below(6))))
    12 | 13 => (first, :drop_condition(if rng.below(2) == 0 { :title } else { :home_sale }))
    14..=16 => (first, :give_notice("{next}"))
    17 | 18 => (first, :cancel)
    19 | 20 => (first, :take_back)
    21 => (first, :close)
    else => (amended, random_amendment(edit rng, model.entries[amended], model.today))
  }
}

fn submit(edit model: Model, edit sale: Sale, terms: Terms) {
  id = "{model.entries.size}"
  sale.change(day(model.today), id, :submit(id, "a buyer", terms))
  model.entries.push(Entry { terms, signed: Set.of([id]) })
}

fn act(edit model: Model, edit sale: Sale, member: Str, at: Int, action: Action) {
  var is_allowed = true
  sale.change(day(model.today), member, :act("{at}", action)) catch _ { is_allowed = false }
  expect is_allowed == model.act(member, at, action)
}

fn add_owner(edit model: Model, edit sale: Sale, member: Str) {
  var is_allowed = true
  sale.change(day(model.today), "site", :add_owner(member)) catch _ { is_allowed = false }
  expect is_allowed == model.add_owner(member)
}

// A run from nothing seldom amends an offer while a notice is running, so some start with one.
fn serve_notice(edit model: Model, edit sale: Sale) {
  owners = model.owners
  conditions: Conditions = [Condition { kind: :home_sale, days: 4 }]
  kick_out = KickOut { condition: :home_sale, hours: 72 }
  for at, terms in [
    Terms { ..cash(100), conditions, kick_out },
    samples.backup(101),
    samples.backup(101),
  ] {
    submit(edit model, edit sale, terms)
    for owner in owners { act(edit model, edit sale, owner, at, :sign(1)) }
  }

  for owner in owners { act(edit model, edit sale, owner, 0, :give_notice("2")) }
}

// Returns the model as it was left.
fn negotiate(seed: u64, starts_on_notice: Bool) -> Model {
  var rng = random.new(seed), model = Model {}, sale = new_sale()
  if starts_on_notice { serve_notice(edit model, edit sale) }
  for _ in 0..120 {
    if model.entries.is_empty() or (rng.below(5) == 0 and not model.is_sold) {
      terms = random_terms(edit rng, model.today)
      submit(edit model, edit sale, terms)
    } else if rng.below(7) == 0 {
      for _ in 0..=rng.below(3) { model.next_day() }
    } else if rng.below(40) == 0 {
      members: List<Text> = ["ann", "col", "{model.entries.size - 1}"]
      add_owner(edit model, edit sale, members[rng.below(3)])
    } else {
      (at, action) = random_action(edit rng, model)
      for member in model.owners + ["{at}", "{at + 1}"] {
        if rng.below(5) > 0 { act(edit model, edit sale, member, at, action) }
      }
    }

    expect_same(model, sale)
  }

  model
}

test "a sale agrees with the model" (seed: u64) { _ = negotiate(seed, each(false, true)) }

test "the random negotiations reach every ending that a party can bring about" {
  var endings = Set<Ending>()
  for seed in 0..200 {
    for entry in negotiate(u64(seed), starts_on_notice: false).entries {
      if entry.stage is :ended(ending, _) { endings.add(ending) }
    }
  }

  expect Ending.all.filter(ending => not endings.has(ending)) == [:delisted]
}

test "the random negotiations reach all that an amendment can do to a notice" {
  var effects = Set<Effect>()
  for seed in 0..200 {
    effects.extend(negotiate(u64(seed), starts_on_notice: true).effects)
  }

  expect effects == Set.of(Effect.all)
}

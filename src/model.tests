// Compares a Sale with a plain model of README.md's rules, over random negotiations.
//
// The model keeps every offer in one list and lives through each day in turn. A Sale is only told
// the time when someone acts. Deadlines are a few whole days, so that they often tie.
import random
import ./deal { Ending }
import ./sale { Action, Sale, Status }
import ./samples { day, new_sale }
import ./terms { Condition, ConditionKind, Credit, KickOut, Terms }

const owners: List<Text> = ["ann", "bo"]

type Stage = open | backup | primary | ended(Ending, day: Int)

// An offer's id and its agent's are both its position in the list.
data Entry {
  terms: Terms,
  signed: Set<Text>,
  revision: Int = 1,
  stage: Stage = :open,
  accepted_turn: Int = 0,
  primary_day: Int = 0,
  dropped: List<ConditionKind> = [],
  notice: (Text, Int)? = none,  // the backup's id, and the day that it runs out
  wishes: Map<Text, Action> = Map(),
}

data Model { entries: List<Entry> = [], today: Int = 0, turn: Int = 0, is_sold: Bool = false }

fn Entry.left(self) -> List<Condition> { @terms.conditions.filter(it => not @dropped.has(it.kind)) }
fn Entry.net(self) -> Int { @terms.price_cents - @terms.credits.sum(it => it.cents) }

fn Entry.lasts_past(self, number: Int) -> Bool {
  @terms.backup_until is some(end) and end > day(number)
}

fn Entry.can_be_kicked(self) -> Bool {
  @terms.kick_out is some(clause) and not @dropped.has(clause.condition)
}

fn Entry.all_wish(edit self, member: Str, action: Action, needed: [Text]) -> Bool {
  @wishes[member] = action
  needed.all(each_one => @wishes.get(each_one) == action)
}

fn Model.primary(self) -> Size? { @entries.find_where(it => it.stage is :primary) }

fn Model.rank(self, at: Int) -> Int {
  @entries.count(it => it.stage is :backup and it.accepted_turn <= @entries[at].accepted_turn)
}

fn Model.next_in_line(self) -> Int? {
  for at, entry in @entries {
    if entry.stage is :backup and @rank(at) == 1 { return at }
  }

  none
}

fn Model.end(edit self, at: Int, ending: Ending) {
  @entries[at].stage = :ended(ending, @today)
  for edit entry in @entries {
    if entry.notice is some((backup, _)) and backup == "{at}" { entry.notice = none }
  }

  if @primary() is none and @next_in_line() is some(next) {
    @entries[next].stage = :primary
    @entries[next].primary_day = @today
  }
}

fn Model.next_day(edit self) {
  @today += 1
  for at in 0..@entries.size {
    entry = @entries[at]
    if entry.stage is :open and entry.terms.sign_by == day(@today) { @end(at, :expired) }
    if entry.stage is :backup and not entry.lasts_past(@today) { @end(at, :expired) }
  }

  at = @primary() else return
  if @entries[at].left().any(it => @entries[at].primary_day + it.days == @today) {
    @end(at, :condition_not_met)
  } else if @entries[at].notice is some((_, last)) and last == @today {
    @end(at, :kicked_out)
  }
}

// Returns whether the action is allowed.
fn Model.act(edit self, member: Str, at: Int, action: Action) -> Bool {
  @turn += 1
  entry = @entries[at]
  (is_agent, is_owner) = (member == "{at}", owners.has(member))
  parties = owners + ["{at}"]
  if not parties.has(member) or entry.stage is :ended(_, _) { return false }

  match (action, entry.stage) {
    (:sign(revision), :open) if revision == entry.revision => {
      if parties.all(party => party == member or entry.signed.has(party)) {
        is_first = @primary() is none
        if not is_first and not entry.lasts_past(@today) { return false }
        stage: Stage = if is_first { :primary } else { :backup }
        @entries[at] = Entry { ..entry, stage, accepted_turn: @turn, primary_day: @today }
      }

      @entries[at].signed.add(member)
    }
    (:counter(revision, terms), :open) if revision == entry.revision => {
      @entries[at] = Entry { terms, signed: Set.of([Text(member)]), revision: revision + 1 }
    }
    (:reject(revision), :open) if revision == entry.revision and is_owner => @end(at, :rejected)
    (:withdraw, stage) if is_agent => {
      @end(at, if stage is :primary and entry.left().is_empty() { :defaulted } else { :withdrawn })
    }
    (:drop_condition(kind), :primary) if is_agent and entry.left().any(it => it.kind == kind) => {
      @entries[at].dropped.push(kind)
      if entry.terms.kick_out?.condition == kind { @entries[at].notice = none }
    }
    (:give_notice(backup), :primary)
        if is_owner and entry.can_be_kicked() and entry.notice is none => {
      rival = @entries[backup.to_int() else panic("an id is a position")]
      last = @today + (entry.terms.kick_out?.hours else panic("it has a clause")) / 24
      if rival.stage is not :backup or not rival.lasts_past(last) { return false }
      heirs = @entries.filter(it => it.stage is :backup and it.accepted_turn <= rival.accepted_turn)
      if heirs.any(heir => heir.net() <= entry.net()) { return false }

      if @entries[at].all_wish(member, action, owners) { @entries[at].notice = (backup, last) }
    }
    (:cancel, :primary) if is_owner and @today >= entry.primary_day + entry.terms.closing_days => {
      if @entries[at].all_wish(member, action, owners) { @end(at, :canceled) }
    }
    (:close, :primary) if entry.left().is_empty() => {
      if not @entries[at].all_wish(member, action, parties) { return true }
      for edit other in @entries {
        if other.stage is not :ended(_, _) { other.stage = :ended(:sold_to_another, @today) }
      }

      @entries[at].stage = :ended(:closed, @today)
      @is_sold = true
    }
    (:take_back, :primary) if is_agent or entry.notice is none => {
      _ = @entries[at].wishes.swap_remove(member)
    }
    else => return false
  }

  true
}

fn Model.status(self) -> Status {
  if @is_sold { return :sold }
  entry = @entries[@primary() else return :active]
  if entry.left().is_empty() { return :pending }
  if entry.can_be_kicked() { :active_kick_out } else { :contingent }
}

fn expect_same(model: Model, sale: Sale) {
  var current = copy sale
  current.advance(day(model.today))
  expect current.status() == model.status()
  expect current.live().size + current.past.size == model.entries.size
  expect current.next_deadline().map(it => it > day(model.today)) != false

  for at, entry in model.entries {
    found = current.find("{at}") else panic("an offer was lost")
    expect found.offer.terms == entry.terms and Set.of(found.offer.signers) == entry.signed
    match entry.stage {
      :open => expect found.standing is :open
      :backup => expect found.standing == :backup(model.rank(at))
      :primary => expect found.standing is :primary(deal)
        and deal.conditions == entry.left()
        and deal.consents.keys().sorted() == entry.wishes.keys().sorted()
        and deal.notice?.due == entry.notice.map(((_, last)) => day(last))
      :ended(ending, number) => expect found.standing == :past(ending, day(number))
    }
  }
}

fn random_terms(edit rng: random.Rng, today: Int) -> Terms {
  var terms = Terms {
    price_cents: 100 + rng.below(4),
    closing_days: 4,
    sign_by: day(today + 1 + rng.below(4)),
  }

  terms.credits = [Credit { purpose: :repairs, cents: rng.below(3) }]
  if rng.below(5) > 0 { terms.backup_until = day(today + 1 + rng.below(9)) }
  if rng.below(3) == 0 {
    terms.conditions.push(Condition { kind: :title, days: 1 + rng.below(4) })
  }

  if rng.below(4) > 0 {
    terms.conditions.push(Condition { kind: :home_sale, days: 2 + rng.below(3) })
    if rng.below(4) > 0 {
      terms.kick_out = KickOut { condition: :home_sale, hours: 24 * (1 + rng.below(2)) }
    }
  }

  terms
}

// Mostly chooses an action that could work, so that a run gets far.
fn random_action(edit rng: random.Rng, model: Model) -> (Int, Action) {
  count = model.entries.size
  recent = count - 1 - rng.below(min(count, 3))
  revision = model.entries[recent].revision - (if rng.below(8) == 0 { 1 } else { 0 })
  is_wild = rng.below(6) == 0
  first = if is_wild { recent } else { model.primary() else recent }
  next = if rng.below(3) == 0 { recent } else { model.next_in_line() else recent }
  match rng.below(22) {
    0..=7 => (recent, :sign(revision))
    8 | 9 => (recent, :counter(revision, random_terms(edit rng, model.today)))
    10 => (recent, :reject(revision))
    11 => (if rng.below(2) == 0 { first } else { next }, :withdraw)
    12 | 13 => (first, :drop_condition(if rng.below(2) == 0 { :title } else { :home_sale }))
    14..=16 => (first, :give_notice("{next}"))
    17 | 18 => (first, :cancel)
    19 | 20 => (first, :take_back)
    else => (first, :close)
  }
}

// Returns the ways in which its offers ended.
fn negotiate(seed: u64) -> List<Ending> {
  var rng = random.new(seed), model = Model {}, sale = new_sale()
  for _ in 0..80 {
    if model.entries.is_empty() or (rng.below(5) == 0 and not model.is_sold) {
      (id, terms) = ("{model.entries.size}", random_terms(edit rng, model.today))
      sale.submit(day(model.today), id, id, "a buyer", terms)
      model.entries.push(Entry { terms, signed: Set.of([id]) })
    } else if rng.below(7) == 0 {
      for _ in 0..=rng.below(3) { model.next_day() }
    } else {
      (at, action) = random_action(edit rng, model)
      for member in owners + ["{at}", "{at + 1}"] {
        if rng.below(5) == 0 { continue }
        var is_allowed = true
        sale.act(day(model.today), member, "{at}", action) catch _ { is_allowed = false }
        expect is_allowed == model.act(member, at, action)
      }
    }

    expect_same(model, sale)
  }

  sale.past.map(past => past.ending)
}

test "a sale agrees with the model" (seed: u64) { _ = negotiate(seed) }

test "the random negotiations reach every ending that a party can bring about" {
  var endings = Set<Ending>()
  for seed in 0..200 { endings.extend(negotiate(u64(seed))) }
  expect Ending.all.filter(ending => not endings.has(ending)) == [:delisted]
}

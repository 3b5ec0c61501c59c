// The ordered list of firewall rules, and the changes that can be made to it. src/effects.stet says
// in plain terms what a change does.
part bundle, effects, independence, other_rules, reach

import json { Json }
import ./shadows { has_no_shadow, is_clear_away_from }
import ./traffic { Packet, Traffic }

pub type Action is Json = allow | block

// A rule is never edited. Its id comes from that of the proposal that added it (`Form.rule_id`).
pub data Rule { id: Text, action: Action, traffic: Traffic }

// The rule that decides what happens to a packet.
pub spec fn first_match(rules: [Rule], packet: Packet) -> Rule? {
  rules.filter(rule => rule.traffic.has(packet)).first()
}

// A place, a move and a removal name a rule by its id, so an id mustn't stand for two.
pub spec fn ids_differ(rules: [Rule]) -> Bool {
  every at in 0..rules.size {
    every earlier in 0..at { rules[earlier].id != rules[at].id }
  }
}

// A place names a neighbor and not a number, so it keeps its meaning while other changes land.
pub type Place is Json = first | last | before(Text) | after(Text)

pub fn Place.neighbor(self) -> Str? {
  match self {
    :before(id) | :after(id) => id
    :first | :last => none
  }
}

spec fn is_at(rules: [Rule], at: Int, place: Place) -> Bool {
  match place {
    :first => at == 0
    :last => at == rules.size - 1
    :before(id) => 0 <= at + 1 < rules.size and rules[at + 1].id == id
    :after(id) => 0 <= at - 1 < rules.size and rules[at - 1].id == id
  }
}

fn Place.position_in(self, rules: [Rule]) -> Int? {
  match self {
    :first => 0
    :last => rules.size
    :before(id) => rules.find_where(rule => rule.id == id)
    :after(id) => (try rules.find_where(rule => rule.id == id)) + 1
  }
}

pub type Step = add(Place) | move(Place) | remove

// A change holds its whole rule, so the record still shows what was approved once the rule is gone.
pub data Change { rule: Rule, step: Step }

pub fn Change.place(self) -> Place? {
  match @step {
    :add(place) | :move(place) => place
    :remove => none
  }
}

// How many rules longer it makes the list.
pub spec fn Change.growth(self) -> Int {
  match @step {
    :add(_) => 1
    :move(_) => 0
    :remove => -1
  }
}

// Returns whether this change may do something else once `other` has landed. It may if the two
// rules share traffic, or if `other` moves or removes the neighbor that gives this one its place.
pub fn Change.depends_on(self, other: Change) -> Bool {
  spec shares_traffic = any packet: Packet {
    @rule.traffic.has(packet) and other.rule.traffic.has(packet)
  }

  spec is_neighbor = match @step {
    :add(place) | :move(place) => place == :before(other.rule.id) or place == :after(other.rule.id)
    :remove => false
  }

  claim result == (shares_traffic or is_neighbor)

  prove if @rule.traffic.overlaps(other.rule.traffic) {
    other.rule.traffic.has(@rule.traffic.shared_with(other.rule.traffic).middle())
  }

  @rule.traffic.overlaps(other.rule.traffic) or @place()?.neighbor() == other.rule.id
}

spec fn Change.finds_its_rules(self, rules: [Rule]) -> Bool {
  has_rule = @step is :add(_) or rules.has(@rule)
  has_neighbor = match @place()?.neighbor() {
    some(id) => any rule in rules { rule.id == id and rule != @rule }
    none => true
  }

  has_rule and has_neighbor
}

// Returns the list with this change made, or none if a rule that it names isn't there. It takes
// the list, so that a run of changes doesn't copy it for each.
pub fn Change.applied_to(self, take rules: List<Rule>) -> List<Rule>? {
  spec was = old rules
  claim if @finds_its_rules(was) { result is not none }
  claim if result is some(changed) { changed == made(self, was) }

  // The other rules stay, in the same order.
  claim if result is some(changed) {
    changed.filter(rule => rule != @rule) == was.filter(rule => rule != @rule)
  }

  claim if result is some(changed) { changed.size == was.size + @growth() }

  claim if result is some(changed) and @place() is some(place) {
    any at in 0..changed.size { changed[at] == @rule and is_at(changed, at, place) }
  }

  // No id comes to stand for two rules, unless an added rule reuses one.
  spec reuses_id = @step is :add(_) and any rule in was { rule.id == @rule.id }
  claim if result is some(changed) and ids_differ(was) and not reuses_id { ids_differ(changed) }

  claim if result is some(changed) {
    every rule in changed { (rule == @rule and @step is :add(_)) or was.has(rule) }
  }

  // No other traffic is affected.
  claim if result is some(changed) {
    every packet: Packet {
      if not @rule.traffic.has(packet) { first_match(changed, packet) == first_match(was, packet) }
    }
  }

  if @step is not :add(_) {
    from = try rules.find(@rule)
    _ = rules.remove(from)
    proof only_adds(rules, was, from, @rule)
  }

  place = @place() else return rules
  to = try place.position_in(rules)
  spec others = rules
  rules.insert(to, @rule)
  proof only_adds(others, rules, to, @rule)
  rules
}

// Putting a rule into a list leaves the other rules, and other traffic, as they were.
proof fn only_adds(shorter: [Rule], longer: [Rule], at: Int, added: Rule) {
  require 0 <= at <= shorter.size and longer == shorter[..at] + [added] + shorter[at..]
  claim longer.filter(rule => rule != added) == shorter.filter(rule => rule != added)
  claim every packet: Packet {
    if not added.traffic.has(packet) { first_match(longer, packet) == first_match(shorter, packet) }
  }
}

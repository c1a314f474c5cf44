// Keeps track of which object is which, while undos change their identifiers.

import ./recording { Report, made_ids }

type Object<Id: Owned> {
  // The identifier that it has now, or had last.
  id: Id,
  // The object whose identifier it was made with.
  predecessor: Int?,
  // Stands in for the identifier that it would have if no undo had changed one. It's its
  // predecessor's alias, or else its own number. A number alone would hide that an identifier was
  // reused, which may be the only sign that the predecessor is gone.
  alias: Int,
}

// An object's number is its position in `objects`.
pub type Identities<Id: Owned + Key> {
  objects: List<Object<Id>> = [],
  // The objects that had each identifier last, ending with the one that it stands for now. The
  // others are gone, but an undo may bring them back. One whose making is undone isn't listed.
  holders: Map<Id, List<Int>> = Map(),
  // The predecessors of the listed objects. If one could have two successors, those might exist
  // together under one alias.
  replaced: Set<Int> = Set(),
  // Objects that had lost their identifier when their making was undone. The call that made one
  // must have deleted it too, so a redo doesn't bring it back.
  short_lived: Set<Int> = Set(),
  // The objects that a report deleted, and that no later one used.
  deleted: Set<Int> = Set(),
  // Whether an undo has ever changed an identifier.
  pub readonly have_changed: Bool = false,
}

// The numbers of a report's objects.
pub data Trace {
  used: List<Int> = [],
  deleted: List<Int> = [],
  made: List<Int> = [],
  // The used objects that had been deleted, and the deleted ones that hadn't. If a call deletes an
  // object of its own, `deleted` may have a long gone one that had the same identifier.
  revived: List<Int> = [],
  newly_deleted: List<Int> = [],
}

pub fn Identities.new() -> Identities<Id> { Identities {} }

pub fn Identities.follow<Id: Owned + Key + Copy, Action: Owned>(
  edit self,
  report: Report<Action, Id>,
) -> Trace {
  used = report.used.map(id => @number_of(id))
  deleted = report.deleted.map(id => @number_of(id))
  revived = used.filter(number => @deleted.swap_remove(number))
  newly_deleted = deleted.filter(number => @deleted.add(number))
  Trace { used, deleted, made: made_ids(report).map(id => @add(id)), revived, newly_deleted }
}

// Each pair has an old identifier and a new one.
pub fn Identities.undo<Id: Owned + Key + Copy>(edit self, undone: Trace, returned: [(Id, Id)]) {
  claim if returned.is_empty() { @has_same_objects(old self) }

  for number in reverse undone.made {
    if not @is_holder(number) { @short_lived.add(number) }
    @release(number)
    if @objects[number].predecessor is some(earlier) { @replaced.swap_remove(earlier) }
  }

  @restore(undone.used)
  for number in undone.newly_deleted { @deleted.swap_remove(number) }
  @deleted.extend(undone.revived)

  // The pairs count all at once, so every object is found before any is changed. An old identifier
  // means what the undone command deleted, even if another object has that identifier by now.
  deleted = Set.of(undone.newly_deleted)
  numbers =
    returned.map(((old_id, _)) => { @latest_among(deleted, old_id) else @number_of(old_id) })

  for at, number in numbers {
    @release(number)
    @objects[number].id = returned[at].1
    @hold(number)
    @have_changed = true
  }
}

pub fn Identities.redo<Id: Owned + Key + Copy>(edit self, redone: Trace) {
  claim @has_same_objects(old self)

  @restore(redone.used)
  for number in redone.revived { @deleted.swap_remove(number) }
  @deleted.extend(redone.newly_deleted)
  for number in redone.made {
    edit numbers = @holders.get_or_insert(@objects[number].id, [])
    numbers.insert(if @short_lived.has(number) { 0 } else { numbers.size }, number)
    if @objects[number].predecessor is some(earlier) { @replaced.add(earlier) }
  }
}

// These objects are there again, so each takes its identifier back from any that has had it since.
fn Identities.restore<Id: Owned + Key + Copy>(edit self, numbers: [Int]) {
  for number in numbers.filter(other => not @is_holder(other)) {
    @release(number)
    @hold(number)
  }
}

fn Identities.holder(self, id: Id) -> Int? { try (try @holders.get(id)).last() }

fn Identities.latest_among(self, numbers: Set<Int>, id: Id) -> Int? {
  try (try @holders.get(id)).last_where(number => numbers.has(number))
}

fn Identities.is_holder(self, number: Int) -> Bool { @holder(@objects[number].id) == number }

fn Identities.number_of<Id: Owned + Key + Copy>(edit self, id: Id) -> Int {
  @holder(id) else @add(id)
}

fn Identities.add<Id: Owned + Key + Copy>(edit self, id: Id) -> Int {
  number = @objects.size
  predecessor = if @holder(id) is some(earlier) and @replaced.add(earlier) {
    some(earlier)
  } else {
    none
  }

  alias = predecessor.map(earlier => @objects[earlier].alias) else number
  @objects.push(Object { id, predecessor, alias })
  @hold(number)
  number
}

fn Identities.hold<Id: Owned + Key + Copy>(edit self, number: Int) {
  @holders.get_or_insert(@objects[number].id, []).push(number)
}

fn Identities.release(edit self, number: Int) {
  edit numbers = @holders[@objects[number].id]
  at = numbers.find_last_where(other => other == number) else panic("its making isn't undone")
  _ = numbers.remove(at)
}

// The same report, with aliases in place of its identifiers.
pub fn Identities.aliased<Id: Owned + Key + Copy, Action: Owned + Copy>(
  self,
  report: Report<Action, Id>,
  numbers: Trace,
) -> Report<Action, Int> {
  var aliases = Map<Id, Int>()
  for at, id in report.used { aliases[id] = @objects[numbers.used[at]].alias }
  for at, id in report.deleted { aliases[id] = @objects[numbers.deleted[at]].alias }
  for at, id in made_ids(report) { aliases[id] = @objects[numbers.made[at]].alias }
  Report {
    operation: report.operation,
    values: report.values,
    used: report.used.map(id => aliases[id]),
    created: report.created.map(id => aliases[id]),
    also_created: report.also_created.map(id => aliases[id]),
    deleted: report.deleted.map(id => aliases[id]),
    only_read: report.only_read.filter(id => aliases.has(id)).map(id => aliases[id]),
    has_other_effects: report.has_other_effects,
  }
}

// An input wasn't made while recording, so its alias is its number.
pub fn Identities.ids_of<Id: Owned + Key + Copy>(self, inputs: [Int]) -> List<Id> {
  inputs.map(number => @objects[number].id)
}

// The positions of the inputs whose identifier now stands for some other object.
pub fn Identities.displaced(self, inputs: [Int]) -> Set<Int> {
  Set.of(List.filled_by(inputs.size, at => at).filter(at => not @is_holder(inputs[at])))
}

// The positions of the inputs whose identifier has passed to another of them.
pub fn Identities.superseded(self, inputs: [Int]) -> Set<Int> {
  positions = Set.of(inputs)
  var superseded = Set<Int>()
  for _, numbers in @holders {
    var sharers = numbers.filter_map(number => positions.position(number))
    _ = sharers.pop()
    superseded.extend(sharers)
  }

  superseded
}

// Whether they agree on each object's identifier and alias.
pub fn Identities.has_same_objects(self, other: Identities<Id>) -> Bool {
  @objects == other.objects and @have_changed == other.have_changed
}

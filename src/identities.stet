// Keeps track of which object is which, while undos change their identifiers.

import ./guides { Guides }
import ./recording { Report, made_ids }

// All that the recorder knows of one object.
type TrackedObject<Id: Owned> {
  // The identifier that it has now, or had last.
  id: Id,
  // The object whose identifier it was made with.
  predecessor: Int?,
  // Stands in for the identifier that it would have if no undo had changed one. It's its
  // predecessor's alias, or else its own number. A number alone would hide that an identifier was
  // reused, which may be the only sign that the predecessor is gone.
  alias: Int,
  // Whether a report made it.
  is_made: Bool,
  // Whether its latest pair came with the undo of a command that neither used nor deleted it.
  was_taken_along: Bool = false,
  // Whether an undo has given it a new identifier.
  is_renumbered: Bool = false,
  // It's in doubt for the reports whose `order` is less than this.
  in_doubt_before: Int = 0,
  presence: Presence = Presence {},
}

// The signs of whether an object is there. They're all that a redo changes about it, or an undo
// with no pairs.
type Presence {
  // A report deleted it, and no later one used it.
  is_deleted: Bool = false,
  // It's the predecessor of an object whose making isn't undone. If it could have two successors,
  // those might exist together under one alias.
  is_replaced: Bool = false,
  // A guide is an object that a call made and deleted again. Its report looks just like that of a
  // call which replaced an earlier object. So this marks each likely guide, and each earlier object
  // that's known only from such a report, until another report or a pair shows that it's there.
  is_unconfirmed: Bool = false,
  // If it got its identifier from an undo, the undone report's `order`.
  placed_by_undo_of: Int? = none,
}

// An object's number is its position in `objects`.
pub type Identities<Id: Owned + Key> {
  objects: List<TrackedObject<Id>> = [],
  // The objects that had each identifier last, ending with the one that it stands for now. The
  // others are gone, but an undo may bring them back. One whose making is undone isn't listed.
  holders: Map<Id, List<Int>> = Map(),
  report_count: Int = 0,
  // Whether an undo has ever changed an identifier.
  pub readonly have_changed: Bool = false,
}

// The numbers of a report's objects.
pub data Trace {
  // How many reports came before it, undone or not. It's -1 for a command from before the
  // recording.
  order: Int = -1,
  used: List<Int> = [],
  deleted: List<Int> = [],
  made: List<Int> = [],
  // The used objects that had been deleted, and the deleted ones that hadn't. If a call deletes an
  // object of its own, `deleted` may have a long gone one that had the same identifier.
  revived: List<Int> = [],
  newly_deleted: List<Int> = [],
  // The deleted objects that may be listed only because a guide had their identifier.
  maybe_deleted: List<Int> = [],
}

pub fn Identities.new() -> Identities<Id> { Identities {} }

pub fn Identities.follow<Id: Owned + Key + Copy, Action: Owned>(
  edit self,
  report: Report<Action, Id>,
) -> Trace {
  used = report.used.map(id => @number_of(id))
  for number in used { @confirm(number) }

  guides = Guides.of(report)
  known_count = @objects.size
  deleted = report.deleted.map(id => @number_of(id))
  var maybe_deleted = List<Int>()
  for at, number in deleted {
    if guides.explain_deletion(report.deleted[at]) {
      maybe_deleted.push(number)
      if number >= known_count { @objects[number].presence.is_unconfirmed = true }
    } else {
      @confirm(number)
    }
  }

  made = made_ids(report).map(id => @add(id, is_made: true))
  for number in made {
    @objects[number].presence.is_unconfirmed = guides.had_last(@objects[number].id)
  }

  revived = used.filter(number => @mark_deleted(number, false))
  newly_deleted = deleted.filter(number => @mark_deleted(number, true))
  order = @report_count
  @report_count += 1
  Trace { order, used, deleted, made, revived, newly_deleted, maybe_deleted }
}

// Each pair has an old identifier and a new one.
pub fn Identities.undo<Id: Owned + Key + Copy>(edit self, undone: Trace, returned: [(Id, Id)]) {
  claim if returned.is_empty() { @has_same_objects(old self) }

  var not_deleted = Set.of(undone.maybe_deleted)
  for number in reverse undone.made {
    is_guide = @is_guide(number)
    if is_guide { @objects[number].presence.is_unconfirmed = true }
    @release(number)
    earlier = @objects[number].predecessor else continue
    @objects[earlier].presence.is_replaced = false
    if not is_guide { not_deleted.swap_remove(earlier) }
  }

  // What it used is there again, so each takes its identifier back from any that has had it since.
  for number in @non_holders(undone.used) { @bring_back(number, @objects[number].id, undone) }
  for number in undone.newly_deleted { @mark_deleted(number, false) }
  for number in undone.revived { @mark_deleted(number, true) }

  // The pairs count all at once, so every object is found before any is changed.
  deleted = Set.of(undone.newly_deleted).difference(not_deleted)
  used = Set.of(undone.used)
  var numbers = returned.map(((old_id, _)) => {
    @deleted_or_used(old_id, deleted, used) else @loser_of(old_id, undone) else @number_of(old_id)
  })

  if undone.order < 0 {
    for at, (old_id, _) in returned { numbers[at] = @set_apart(numbers[at], old_id) }
  }

  for at, number in numbers {
    (old_id, new_id) = returned[at]
    @confirm(number)
    @bring_back(number, new_id, undone)
    if new_id != old_id { @objects[number].is_renumbered = true }
    @objects[number].was_taken_along = not used.has(number) and not deleted.has(number)
    @have_changed = true
  }
}

pub fn Identities.redo<Id: Owned + Key + Copy>(edit self, redone: Trace) {
  claim @has_same_objects(old self)

  for number in @non_holders(redone.used) { @give(number, @objects[number].id) }
  for number in redone.revived { @mark_deleted(number, false) }
  for number in redone.newly_deleted { @mark_deleted(number, true) }
  for number in redone.made {
    if @objects[number].predecessor is some(earlier) {
      @objects[earlier].presence.is_replaced = true
    }

    // A guide doesn't come back, so whatever has its identifier by now keeps it.
    id = @objects[number].id
    if @objects[number].presence.is_unconfirmed
        and @holder(id) is some(other)
        and @may_exist(other) {
      @holders[id].insert(0, number)
    } else {
      @hold(number)
    }
  }
}

// After the undo, this object is there with this identifier.
fn Identities.bring_back<Id: Owned + Key + Copy>(edit self, number: Int, id: Id, undone: Trace) {
  if @holder(id) == number { return }
  @give(number, id)
  @objects[number].presence.placed_by_undo_of = undone.order
}

// The object takes the identifier from any other that has it.
fn Identities.give<Id: Owned + Key + Copy>(edit self, number: Int, id: Id) {
  @release(number)
  @objects[number].id = id
  @hold(number)
}

fn Identities.holder(self, id: Id) -> Int? { try (try @holders.get(id)).last() }

// Which of an undone command's objects an old identifier means. What it surely deleted comes first,
// even if another object has that identifier by now.
fn Identities.deleted_or_used(self, id: Id, deleted: Set<Int>, used: Set<Int>) -> Int? {
  numbers = try @holders.get(id)
  surely_deleted = numbers.last_where(
    number => deleted.has(number) and not @objects[number].presence.is_unconfirmed
  )
  try (surely_deleted else numbers.last_where(number => used.has(number) or deleted.has(number)))
}

// The latest object that lost this identifier to an undo, though no report had shown that it was
// gone. Some command must have taken it along, and that may be the undone one.
fn Identities.loser_of(self, id: Id, undone: Trace) -> Int? {
  numbers = try @holders.get(id)
  holder = try numbers.last()
  for at in reverse 1..numbers.size {
    lost_to = @objects[numbers[at]].presence.placed_by_undo_of else continue
    loser = numbers[at - 1]
    if not @may_exist(loser) { continue }

    // If it was gone before the undone command ran, it can't be the one that's back. An outside
    // object mustn't then be chosen over one of the recording's own, which would become an input.
    was_gone_before = lost_to <= undone.order
    if was_gone_before and @objects[holder].is_made and not @objects[loser].is_made { return none }
    return loser
  }

  none
}

// A command from before the recording may bring back an object that the recorder never saw. If its
// old identifier is one that an undo gave to a known object, the pair could mean either. The known
// one is then in doubt, and stays where it is while a new one stands for whichever has moved.
fn Identities.set_apart<Id: Owned + Key + Copy>(edit self, meant: Int, old_id: Id) -> Int {
  holder = @number_of(old_id)
  if not @objects[holder].is_renumbered { return meant }
  @objects[holder].in_doubt_before = @report_count
  if meant != holder { return meant }

  moved = @add(old_id, is_made: false)
  @objects[moved].is_renumbered = true
  moved
}

pub fn Identities.is_unclear(self, report: Trace) -> Bool {
  report.used.any(number => report.order < @objects[number].in_doubt_before)
}

// Whether an object whose making is being undone turns out not to have outlasted that call. Either
// it has lost its identifier, or the object that it might have replaced went with another command.
fn Identities.is_guide(self, number: Int) -> Bool {
  if not @is_holder(number) { return true }
  object = @objects[number]
  earlier = @objects[object.predecessor else return false]
  @objects[number].presence.is_unconfirmed and earlier.was_taken_along and earlier.id != object.id
}

fn Identities.may_exist(self, number: Int) -> Bool {
  presence = @objects[number].presence
  not (presence.is_deleted or presence.is_replaced or presence.is_unconfirmed)
}

// If a likely guide is there after all, then its call did replace an earlier object.
fn Identities.confirm(edit self, number: Int) {
  if not @objects[number].presence.is_unconfirmed { return }
  @objects[number].presence.is_unconfirmed = false
  earlier = @objects[number].predecessor else return
  @objects[earlier].presence.is_unconfirmed = false
}

// Returns whether that's a change.
fn Identities.mark_deleted(edit self, number: Int, is_deleted: Bool) -> ignorable Bool {
  replace(edit @objects[number].presence.is_deleted, is_deleted) != is_deleted
}

fn Identities.is_holder(self, number: Int) -> Bool { @holder(@objects[number].id) == number }

fn Identities.non_holders(self, numbers: [Int]) -> List<Int> {
  numbers.filter(number => not @is_holder(number))
}

fn Identities.number_of<Id: Owned + Key + Copy>(edit self, id: Id) -> Int {
  @holder(id) else @add(id, is_made: false)
}

fn Identities.add<Id: Owned + Key + Copy>(edit self, id: Id, is_made: Bool) -> Int {
  number = @objects.size
  var object = TrackedObject { id, predecessor: none, alias: number, is_made }
  if is_made and @holder(id) is some(earlier) and not @objects[earlier].presence.is_replaced {
    @objects[earlier].presence.is_replaced = true
    object.predecessor = earlier
    object.alias = @objects[earlier].alias
  }

  @objects.push(object)
  @hold(number)
  number
}

fn Identities.hold<Id: Owned + Key + Copy>(edit self, number: Int) {
  @holders.get_or_insert(@objects[number].id, []).push(number)
}

fn Identities.release(edit self, number: Int) {
  edit numbers = @holders[@objects[number].id]
  at = numbers.find_last_where(other => other == number) else panic("its making isn't undone")
  _ = numbers.remove(at)
  @objects[number].presence.placed_by_undo_of = none
}

// The same report, with aliases in place of its identifiers.
pub fn Identities.aliased<Id: Owned + Key + Copy, Action: Owned + Copy>(
  self,
  report: Report<Action, Id>,
  numbers: Trace,
) -> Report<Action, Int> {
  var aliases = Map<Id, Int>()
  for at, id in report.used { aliases[id] = @objects[numbers.used[at]].alias }
  for at, id in report.deleted { aliases[id] = @objects[numbers.deleted[at]].alias }
  for at, id in made_ids(report) { aliases[id] = @objects[numbers.made[at]].alias }
  Report {
    operation: report.operation,
    values: report.values,
    used: report.used.map(id => aliases[id]),
    created: report.created.map(id => aliases[id]),
    also_created: report.also_created.map(id => aliases[id]),
    deleted: report.deleted.map(id => aliases[id]),
    only_read: report.only_read.filter(id => aliases.has(id)).map(id => aliases[id]),
    has_other_effects: report.has_other_effects,
  }
}

// An input wasn't made while recording, so its alias is its number.
pub fn Identities.ids_of<Id: Owned + Key + Copy>(self, inputs: [Int]) -> List<Id> {
  inputs.map(number => @objects[number].id)
}

// The positions of the inputs whose identifier now stands for some other object.
pub fn Identities.displaced(self, inputs: [Int]) -> Set<Int> {
  Set.of(List.filled_by(inputs.size, at => at).filter(at => not @is_holder(inputs[at])))
}

// The positions of the inputs whose identifier has passed to another of them.
pub fn Identities.superseded(self, inputs: [Int]) -> Set<Int> {
  positions = Set.of(inputs)
  var superseded = Set<Int>()
  for _, numbers in @holders {
    var sharers = numbers.filter_map(number => positions.position(number))
    _ = sharers.pop()
    superseded.extend(sharers)
  }

  superseded
}

// Whether they agree on all but the objects' presence, and so on each identifier and alias.
pub fn Identities.has_same_objects<Id: Owned + Key + Copy>(self, other: Identities<Id>) -> Bool {
  @have_changed == other.have_changed
    and @objects.size == other.objects.size
    and every at, object in @objects {
      object == TrackedObject { ..other.objects[at], presence: object.presence }
    }
}

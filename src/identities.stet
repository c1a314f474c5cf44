// Keeps track of which object is which, while undos change their identifiers.

part aliases, guides, pairs

import ./recording { Recording, Report, made_ids }

// All that the recorder knows of one object.
type TrackedObject<Id: Owned> {
  // The identifier that it has now, or had last.
  id: Id,
  // The object whose identifier it was made with.
  predecessor: Int?,
  // Stands in for the identifier that it would have if no undo had changed one. It's its
  // predecessor's alias, or else its own number. A number alone would hide that an identifier was
  // reused, which may be the only sign that the predecessor is gone.
  alias: Int,
  // Whether a report made it.
  is_made: Bool,
  // Whether its latest pair came with the undo of a command that neither used nor deleted it.
  was_taken_along: Bool = false,
  // Whether an undo has given it a new identifier.
  is_renumbered: Bool = false,
  // It's in doubt for the reports whose `order` is less than this.
  in_doubt_before: Int = 0,
  presence: Presence = Presence {},
}

// The signs of whether an object is there. They're all that a redo changes about it, or an undo
// with no pairs.
type Presence {
  // A report deleted it, and no later one used it.
  is_deleted: Bool = false,
  // It's the predecessor of an object whose making isn't undone. If it could have two successors,
  // those might exist together under one alias.
  is_replaced: Bool = false,
  // It may be a guide, or one that a guide was mistaken for, as guides.stet decides.
  is_unconfirmed: Bool = false,
  // If it got its identifier from an undo, when the undone command ran.
  placed_by_undo_of: Timing? = none,
}

// An object's number is its position in `objects`.
pub type Identities<Id: Owned + Key> {
  objects: List<TrackedObject<Id>> = [],
  // The objects that had each identifier last, ending with the one that it stands for now. The
  // others are gone, but an undo may bring them back. One whose making is undone isn't listed.
  holders: Map<Id, List<Int>> = Map(),
  report_count: Int = 0,
  // Whether an undo has ever come with a pair.
  pub readonly have_changed: Bool = false,
}

// The numbers of a report's objects.
pub data Trace {
  // How many reports came before it, undone or not.
  order: Int,
  used: List<Int> = [],
  deleted: List<Int> = [],
  made: List<Int> = [],
  // The used objects that had been deleted, and the deleted ones that hadn't. If a call deletes an
  // object of its own, `deleted` may have a long gone one that had the same identifier.
  revived: List<Int> = [],
  newly_deleted: List<Int> = [],
  // The deleted objects that may be listed only because a guide had their identifier.
  maybe_deleted: List<Int> = [],
}

pub fn Identities.new() -> Identities<Id> { Identities {} }

pub fn Identities.follow<Id: Owned + Key + Copy, Action: Owned>(
  edit self,
  report: Report<Action, Id>,
) -> Trace {
  used = report.used.map(id => @number_of(id))
  known_count = @objects.size
  deleted = report.deleted.map(id => @number_of(id))
  made = made_ids(report).map(id => @add(id, is_made: true))
  revived = used.filter(number => @mark_deleted(number, false))
  newly_deleted = deleted.filter(number => @mark_deleted(number, true))

  var trace = Trace { order: @report_count, used, deleted, made, revived, newly_deleted }
  trace.maybe_deleted = @follow_guides(report, trace, known_count)
  @report_count += 1
  trace
}

pub fn Identities.undo<Id: Owned + Key + Copy>(edit self, trace: Trace, pairs: [(Id, Id)]) {
  claim if pairs.is_empty() { @has_same_objects(old self) }

  not_deleted = @unmake(trace)
  @restore(trace)
  undone = UndoneCommand {
    timing: :recorded(trace.order),
    used: Set.of(trace.used),
    deleted: Set.of(trace.newly_deleted).difference(not_deleted),
  }

  numbers = @resolve(pairs, undone)
  @renumber(numbers, pairs, undone)
}

// The recorder never saw such a command, so the pairs are all that it has to go by.
pub fn Identities.undo_before_recording<Id: Owned + Key + Copy>(edit self, pairs: [(Id, Id)]) {
  claim if pairs.is_empty() { @has_same_objects(old self) }

  undone = UndoneCommand { timing: :before_recording }
  var numbers = @resolve(pairs, undone)
  for at, (old_id, _) in pairs { numbers[at] = @raise_doubt(numbers[at], old_id) }
  @renumber(numbers, pairs, undone)
}

// Takes back what a command made, and returns the objects that it only seemed to delete.
fn Identities.unmake(edit self, undone: Trace) -> Set<Int> {
  var not_deleted = Set.of(undone.maybe_deleted)
  for number in reverse undone.made {
    @review_guide(number, edit not_deleted)
    @release(number)
    earlier = @objects[number].predecessor else continue
    @objects[earlier].presence.is_replaced = false
  }

  not_deleted
}

// Puts back the objects that a command used or deleted, as they were before it.
fn Identities.restore<Id: Owned + Key + Copy>(edit self, undone: Trace) {
  // What it used is there again, so each takes its identifier back from any that has had it since.
  for number in @non_holders(undone.used) {
    @give_by_undo(number, @objects[number].id, :recorded(undone.order))
  }

  for number in undone.newly_deleted { @mark_deleted(number, false) }
  for number in undone.revived { @mark_deleted(number, true) }
}

pub fn Identities.redo<Id: Owned + Key + Copy>(edit self, redone: Trace) {
  claim @has_same_objects(old self)

  for number in @non_holders(redone.used) { @give(number, @objects[number].id) }
  for number in redone.revived { @mark_deleted(number, false) }
  for number in redone.newly_deleted { @mark_deleted(number, true) }
  for number in redone.made {
    if @objects[number].predecessor is some(earlier) {
      @objects[earlier].presence.is_replaced = true
    }

    if @is_displaced_guide(number) {
      @holders[@objects[number].id].insert(0, number)
    } else {
      @hold(number)
    }
  }
}

// After the undo, this object is there with this identifier.
fn Identities.give_by_undo<Id: Owned + Key + Copy>(edit self, number: Int, id: Id, undone: Timing) {
  if @holder(id) == number { return }
  @give(number, id)
  @objects[number].presence.placed_by_undo_of = undone
}

// The object takes the identifier from any other that has it.
fn Identities.give<Id: Owned + Key + Copy>(edit self, number: Int, id: Id) {
  @release(number)
  @objects[number].id = id
  @hold(number)
}

fn Identities.holder(self, id: Id) -> Int? { try (try @holders.get(id)).last() }

fn Identities.may_exist(self, number: Int) -> Bool {
  presence = @objects[number].presence
  not (presence.is_deleted or presence.is_replaced or presence.is_unconfirmed)
}

// Returns whether that's a change.
fn Identities.mark_deleted(edit self, number: Int, is_deleted: Bool) -> ignorable Bool {
  replace(edit @objects[number].presence.is_deleted, is_deleted) != is_deleted
}

fn Identities.is_holder(self, number: Int) -> Bool { @holder(@objects[number].id) == number }

fn Identities.non_holders(self, numbers: [Int]) -> List<Int> {
  numbers.filter(number => not @is_holder(number))
}

fn Identities.number_of<Id: Owned + Key + Copy>(edit self, id: Id) -> Int {
  @holder(id) else @add(id, is_made: false)
}

fn Identities.add<Id: Owned + Key + Copy>(edit self, id: Id, is_made: Bool) -> Int {
  number = @objects.size
  var object = TrackedObject { id, predecessor: none, alias: number, is_made }
  if is_made and @holder(id) is some(earlier) and not @objects[earlier].presence.is_replaced {
    @objects[earlier].presence.is_replaced = true
    object.predecessor = earlier
    object.alias = @objects[earlier].alias
  }

  @objects.push(object)
  @hold(number)
  number
}

fn Identities.hold<Id: Owned + Key + Copy>(edit self, number: Int) {
  @holders.get_or_insert(@objects[number].id, []).push(number)
}

fn Identities.release(edit self, number: Int) {
  edit numbers = @holders[@objects[number].id]
  at = numbers.find_last_where(other => other == number) else panic("its making isn't undone")
  _ = numbers.remove(at)
  @objects[number].presence.placed_by_undo_of = none
}

// Whether they agree on all but the objects' presence, and so on each identifier and alias.
pub fn Identities.has_same_objects<Id: Owned + Key + Copy>(self, other: Identities<Id>) -> Bool {
  @have_changed == other.have_changed
    and @objects.size == other.objects.size
    and every at, object in @objects {
      object == TrackedObject { ..other.objects[at], presence: object.presence }
    }
}

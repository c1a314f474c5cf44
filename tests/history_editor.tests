// The editor for the random histories, which knows nothing of the recorder. It gives an object any
// free identifier, even when an undo brings it back. It also knows each object by a serial number
// that never changes, and every `object` here is one of those.

import macros { Report }
import random { Rng }
import ./history_limits { may_draw_guide_first, may_rebuild }

// How likely the editor is to do each thing that differs between modes.
pub data Odds {
  // That a command chooses what to delete from all the objects, and not just those that it uses.
  deleting_unused: F64,
  // That a command takes an object along, which its report doesn't list at all.
  taking_along: F64,
  // That an undo rebuilds an object which the command used, in place of changing it back.
  rebuilding: F64,
  // That a redo runs a call again, and so draws its guides again.
  redrawing_guides: F64,
}

// A command that was run while recording, with the objects that existed before and after it.
pub data Command {
  report: Report<Int, Int>,
  taken_along: List<Int>,
  before: List<Int>,
  after: List<Int>,
}

// The objects that it made, apart from its guides.
pub fn Command.made(self) -> List<Int> { @after.filter(object => not @before.has(object)) }

fn Command.guides(self) -> List<Int> { @report.deleted.filter(object => not @before.has(object)) }

// An entry on the undo stack.
pub type Change = command(Command) | delete_before_recording(object: Int)

// The objects that it deleted, and that no report would list in any mode.
pub fn Change.unlisted_deletions(self) -> List<Int> {
  match self {
    :command(command) => command.taken_along
    :delete_before_recording(object) => [object]
  }
}

// An object that an undo brought back or rebuilt.
pub data Return { object: Int, old_id: Int, new_id: Int, is_rebuilt: Bool }

// The objects that weren't made while recording. Each starts with its number as its identifier.
pub const outside_objects: List<Int> = [0, 1, 2, 3]

pub data Editor {
  rng: Rng,
  odds: Odds,
  // Each object's latest identifier.
  ids: List<Int> = outside_objects,
  existing: List<Int> = outside_objects,
  done: List<Change> = [],
  undone: List<Change> = [],
}

pub fn Editor.ids_of(self, objects: [Int]) -> List<Int> { objects.map(object => @ids[object]) }

pub fn Editor.holder(self, id: Int) -> Int? {
  try @existing.first_where(object => @ids[object] == id)
}

pub fn Editor.is_free(self, id: Int) -> Bool { @holder(id) is none }

fn Editor.some_of(edit self, objects: [Int], chance: F64) -> List<Int> {
  objects.filter(_ => @rng.chance(chance))
}

// Chooses the objects for a command or an export.
pub fn Editor.select(edit self) -> List<Int> { @some_of(@existing, 0.4) }

// There are few identifiers to choose from, so they're often reused.
fn Editor.place(edit self, object: Int) {
  free = List.filled_by(@existing.size + 2, id => id).filter(id => @is_free(id))
  @ids[object] = free[@rng.below(free.size)]
  @existing.push(object)
}

fn Editor.create(edit self, count: Int) -> List<Int> {
  objects = List.filled_by(count, at => @ids.size + at)
  @ids.grow_by(count, 0)
  for object in objects { @place(object) }
  objects
}

fn Editor.delete(edit self, objects: [Int]) { @existing.retain(object => not objects.has(object)) }

pub fn Editor.delete_before_recording(edit self, object: Int) {
  @delete([object])
  @done.push(:delete_before_recording(object))
}

// Runs a random command or call. It may only take along objects that are `known`.
pub fn Editor.perform(edit self, action: Int, known: [Int]) -> Command {
  before = copy @existing
  used = @select()
  var report = Report<Int, Int> { operation: :command(action), values: values_of(action), used }
  report.has_other_effects = @rng.chance(0.1)
  report.deleted = @some_of(if @rng.chance(@odds.deleting_unused) { before } else { used }, 0.5)
  survivors = used.filter(object => not report.deleted.has(object))
  report.only_read = @some_of(survivors, 0.6)
  bystanders =
    before.filter(object => not (used + report.deleted).has(object) and known.has(object))
  taken_along = @some_of(bystanders, @odds.taking_along)
  @delete(report.deleted + taken_along)

  is_call = @rng.chance(0.2)
  if is_call and may_draw_guide_first(@done, taken_along) { @draw_guide(edit report) }
  report.created = @create(@rng.below(3))

  // A call may keep an object back, and hand back some that it was given.
  if is_call {
    report.operation = :call("{action}")
    report.also_created.append(@create(if @rng.chance(0.2) { 1 } else { 0 }))
    report.created.append(@some_of(survivors, 0.7))
    @draw_guide(edit report)
  }

  command = Command { report, taken_along, before, after: @existing }
  @done.push(:command(command))
  @undone.clear()
  command
}

pub fn values_of(action: Int) -> Map<Text, Text> { Map.of_pairs([("number", "{action}")]) }

// Half the time, makes an object and deletes it again.
fn Editor.draw_guide(edit self, edit call: Report<Int, Int>) {
  guides = @create(@rng.below(2))
  call.also_created.extend(guides)
  call.deleted.extend(guides)
  @delete(guides)
}

pub fn Editor.undo(edit self) -> List<Return> {
  change = @done.pop() else panic("there's nothing to undo")
  @undone.push(change)
  match change {
    :command(command) => @undo_command(command)
    :delete_before_recording(object) => [@place_again(object, is_rebuilt: false)]
  }
}

fn Editor.undo_command(edit self, command: Command) -> List<Return> {
  deleted = command.report.deleted.filter(object => command.before.has(object))
  chosen = @some_of(command.report.used, @odds.rebuilding)
  rebuilt = chosen.filter(object => may_rebuild(self, object, deleted))
  returning = deleted + command.taken_along + rebuilt
  @existing = command.before.filter(object => not returning.has(object))
  returning.map(object => @place_again(object, is_rebuilt: rebuilt.has(object)))
}

fn Editor.place_again(edit self, object: Int, is_rebuilt: Bool) -> Return {
  old_id = @ids[object]
  @place(object)
  Return { object, old_id, new_id: @ids[object], is_rebuilt }
}

// Returns the command if it had to be run afresh, with new identifiers for what it makes.
pub fn Editor.redo(edit self, may_keep_ids: Bool) -> Command? {
  change = @undone.pop() else panic("there's nothing to redo")
  @done.push(change)
  match change {
    :command(command) => if not @redo_command(command, may_keep_ids) { return command }
    :delete_before_recording(object) => @delete([object])
  }

  none
}

// Returns whether its objects kept their identifiers.
fn Editor.redo_command(edit self, command: Command, may_keep_ids: Bool) -> Bool {
  with_guides = command.made() + command.guides()
  remade = if @rng.chance(@odds.redrawing_guides) { with_guides } else { command.made() }
  @existing.retain(object => command.after.has(object))
  keeps_ids = may_keep_ids and remade.all(object => @is_free(@ids[object]))
  if keeps_ids {
    @existing.extend(remade)
  } else {
    for object in with_guides { @place(object) }
  }

  @delete(command.guides())
  keeps_ids
}

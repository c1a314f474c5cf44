// Records random commands, undos and redos in an editor that gives an object any free identifier,
// even when an undo brings it back. The editor also knows each object by a serial number that never
// changes. The recorder, which only sees identifiers, has to make the macro that those would give.
// It also has exports, which aren't on its undo stack, and deletes from before the recording.

import macros { NotAResult, Operation, Recorder, Recording, Report, SharedInputGone }
import random { Rng }

// A command, the objects that existed before and after it, and those that it deleted without
// listing them at all. All are serial numbers.
data Change {
  report: Report<Int, Int>,
  before: List<Int>,
  after: List<Int>,
  taken_along: List<Int> = [],
  is_before_recording: Bool = false,
}

// `reports` is the list as it was before the undo, which took `removed` out of it.
data Undo {
  reports: List<Report<Int, Int>>,
  removed: List<Report<Int, Int>>,
  has_export_since: Bool = false,
}

type Editor {
  rng: Rng,
  reports_deletions: Bool,
  // Whether it may undo a change by making the object again, and redo a call by running it again.
  rebuilds: Bool,
  // Whether a command may delete objects that its report doesn't list at all.
  takes_along: Bool,
  // Each object's latest identifier, by its serial number.
  ids: List<Int> = [0, 1, 2, 3],
  existing: List<Int> = [0, 1, 2, 3],
  // The objects that were deleted unreported, and whose identifier an undo then gave to another.
  displaced: Set<Int> = Set(),
  // The objects that an undo gave a new identifier, and the commands that use one that's in doubt.
  renumbered: Set<Int> = Set(),
  unclear: List<Operation<Int>> = [],
  // The identifiers that an object in doubt has given up. For all that the reports say, it's still
  // there, so one that comes back from before the recording with such an identifier passes for it.
  vacated: Set<Int> = Set(),
  done: List<Change> = [],
  undone: List<Change> = [],
  recorder: Recorder<Int, Int> = Recorder.new(),
  // The reports that the macro should be made from, and the undos that the recorder can take back.
  expected: List<Report<Int, Int>> = [],
  undos: List<Undo> = [],
}

fn Editor.some_of(edit self, objects: [Int], chance: F64) -> List<Int> {
  objects.filter(_ => @rng.chance(chance))
}

fn Editor.is_free(self, id: Int) -> Bool { not @existing.any(object => @ids[object] == id) }

// There are few identifiers to choose from, so they're often reused.
fn Editor.place(edit self, object: Int) {
  free = List.filled_by(@existing.size + 2, id => id).filter(id => @is_free(id))
  @ids[object] = free[@rng.below(free.size)]
  @existing.push(object)
}

fn Editor.create(edit self, count: Int) -> List<Int> {
  objects = List.filled_by(count, at => @ids.size + at)
  @ids.grow_by(count, 0)
  for object in objects { @place(object) }
  objects
}

fn Editor.ids_of(self, objects: [Int]) -> List<Int> { objects.map(object => @ids[object]) }

// The recorder can't follow an object that it was never told of.
fn Editor.is_known(self, object: Int) -> Bool {
  @expected.any(report => (report.used + report.created).has(object))
}

fn Editor.record(edit self, take report: Report<Int, Int>) {
  if not @reports_deletions { report.deleted.clear() }
  @recorder.record(Report {
    operation: report.operation,
    values: report.values,
    used: @ids_of(report.used),
    created: @ids_of(report.created),
    also_created: @ids_of(report.also_created),
    deleted: @ids_of(report.deleted),
    only_read: @ids_of(report.only_read),
    has_other_effects: report.has_other_effects,
  })

  @unclear.retain(operation => operation != report.operation)
  @expected.push(report)
  @undos.clear()
}

fn values_of(action: Int) -> Map<Text, Text> { Map.of_pairs([("number", "{action}")]) }

fn Editor.perform(edit self, action: Int) {
  before = copy @existing
  used = @some_of(before, 0.4)
  var report = Report<Int, Int> { operation: :command(action), values: values_of(action), used }
  report.has_other_effects = @rng.chance(0.1)
  report.deleted =
    @some_of(if @reports_deletions and @rng.chance(0.2) { before } else { used }, 0.5)
  survivors = used.filter(object => not report.deleted.has(object))
  report.only_read = @some_of(survivors, 0.6)
  bystanders =
    before.filter(object => not (used + report.deleted).has(object) and @is_known(object))
  taken_along = @some_of(bystanders, if @takes_along { 0.3 } else { 0.0 })
  @existing.retain(object => not (report.deleted + taken_along).has(object))
  is_call = @rng.chance(0.2)

  // If an object that was taken along, a guide and a result had one identifier in turn, the report
  // would be just that of a call which replaced the first with the last.
  is_all_listed = taken_along.is_empty() and @done.all(change => change.taken_along.is_empty())
  if is_call and is_all_listed { @draw_guide(edit report) }
  report.created = @create(@rng.below(3))

  // A call may keep an object back, and hand back some that it was given.
  if is_call {
    report.operation = :call("{action}")
    report.also_created.append(@create(if @rng.chance(0.2) { 1 } else { 0 }))
    if not @reports_deletions { report.also_created.extend(report.created) }
    report.created.append(@some_of(survivors, 0.7))
    @draw_guide(edit report)
  }

  @done.push(Change { report, before, after: @existing, taken_along })
  @undone.clear()
  @record(report)
}

// Half the time, makes an object and deletes it again.
fn Editor.draw_guide(edit self, edit call: Report<Int, Int>) {
  guides = @create(@rng.below(2))
  call.also_created.extend(guides)
  call.deleted.extend(guides)
  @existing.retain(object => not guides.has(object))
}

fn Editor.delete_before_recording(edit self, object: Int) {
  before = copy @existing
  @existing.retain(other => other != object)
  report = Report<Int, Int> { operation: :command(-1) }
  @done.push(Change {
    report,
    before,
    after: @existing,
    taken_along: [object],
    is_before_recording: true,
  })
}

fn Editor.export_some(edit self, action: Int) {
  used = @some_of(@existing, 0.4)
  values = values_of(action)
  @expected.push(Report { operation: :command(action), values, used, only_read: used })
  for edit undo in @undos { undo.has_export_since = true }
  @recorder.record_without_undo(:command(action), @ids_of(used), values)
}

// Whether the next undo would bring back an object that was taken along, and README.md says that
// its pair would be taken for another.
fn Editor.would_mislead(self) -> Bool {
  change = @done.last() else return false
  change.taken_along.any(object => {
    @ids_of(change.report.used + change.report.deleted).has(@ids[object])
      or @displaced.any(other => {
        @ids[other] == @ids[object]
          and other != object
          and (is_outside(object) or not is_outside(other))
      })
  })
}

// The objects that these changes deleted without reporting them as deleted.
fn Editor.unreported(self, changes: [Change]) -> List<Int> {
  changes.flat_map(change => {
    change.taken_along + change.report.deleted.filter(_ => not @reports_deletions)
  })
}

fn is_outside(object: Int) -> Bool { object < 4 }

// The recorder isn't told what a redo from before the recording deletes. So if no other object has
// the old identifier, the returning one seems to have it still.
fn Editor.doubt(edit self, others: [Int], old_id: Int, returning: Int) {
  holder = others.first_where(object => @ids[object] == old_id) else returning
  if not @renumbered.has(holder) { return }
  if holder == returning { @vacated.add(old_id) }
  reports = @expected + @undos.flat_map(undo => undo.removed)
  @unclear.append(operations(reports.filter(report => report.used.has(holder))))
}

fn Editor.undo(edit self) {
  change = @done.pop() else return
  var returning = change.report.deleted.filter(object => change.before.has(object))

  // A pair can't tell a rebuilt object from a deleted one that comes back from the same identifier.
  shared_ids = @ids_of(returning)
  returning.extend(change.taken_along)
  for object in @some_of(change.report.used, 0.4) {
    if @rebuilds and not shared_ids.has(@ids[object]) { returning.push(object) }
  }

  var pairs = List<(Int, Int)>()
  @existing = change.before.filter(object => not returning.has(object))
  for object in returning {
    old_id = @ids[object]
    @place(object)
    if @ids[object] != old_id {
      if change.is_before_recording { @doubt(change.after, old_id, object) }
      @renumbered.add(object)
    } else if change.is_before_recording and @vacated.has(old_id) {
      @renumbered.add(object)
    }

    if @ids[object] != old_id or change.after.has(object) { pairs.push((old_id, @ids[object])) }
    @displaced.swap_remove(object)
    @displaced.extend(@unreported(@done).filter(other => @ids[other] == @ids[object]))
  }

  made = change.after.filter(object => not change.before.has(object))
  removed = @expected.filter(report => {
    report.operation == change.report.operation or report.used.any(object => made.has(object))
  })

  @undos.push(Undo { reports: @expected, removed })
  @expected.retain(report => not removed.has(report))
  left_out = @recorder.undo(pairs)
  expect operations(left_out) == operations(removed).filter(one => one != change.report.operation)
  @undone.push(change)
}

// Whether a redo would give one of a call's other objects the identifier of one that was taken
// along. The reports are then just those of a guide, and of an object that's still there.
fn Editor.would_pass_for_guide(self, change: Change) -> Bool {
  gone = @ids_of(@unreported(@done + [change]))
  @reports_deletions
    and change.report.also_created.any(
      object => change.after.has(object) and gone.has(@ids[object])
    )
}

fn Editor.redo(edit self) {
  change = @undone.pop() else return
  all_made = (change.after + change.report.deleted).filter(object => not change.before.has(object))

  // A guide that wasn't reported as deleted can't be told from an object that a redo brings back.
  draws_guides = @rebuilds and (not @reports_deletions or @rng.chance(0.5))
  made = all_made.filter(object => draws_guides or change.after.has(object))
  @existing.retain(object => change.after.has(object))
  has_same_ids = made.all(object => @is_free(@ids[object]))
  if has_same_ids and not @would_pass_for_guide(change) and @undos.pop() is some(undo) {
    @existing.extend(made)
    @expected = if undo.has_export_since { @expected + undo.removed } else { undo.reports }
    @recorder.redo()
  } else {
    for object in all_made { @place(object) }
    @record(change.report)
  }

  @existing.retain(object => change.after.has(object))
  @done.push(change)
}

fn operations(reports: [Report<Int, Int>]) -> List<Operation<Int>> {
  reports.map(report => report.operation)
}

// Whether a command isn't scratch work. Handing back every object keeps `NotAResult` out of the
// way.
fn Editor.stays(self, operation: Operation<Int>) -> Bool {
  reports =
    @expected.map(report => Report { ..report, created: report.also_created + report.created })
  Recording.of("m", reports).macro.steps.any(step => step.operation == operation)
}

fn Editor.check(self) {
  expect @recorder.can_redo() == not @undos.is_empty()
  expect operations(@recorder.kept) == operations(@expected)
  is_unclear = @expected.map(report => @unclear.has(report.operation) and @stays(report.operation))
  if is_unclear.find(true) is some(at) {
    expect @recorder.recording("m") fails found
      and "{found}" == "an undo left it unclear which object step {at + 1} means"
    return
  }

  var expected = Recording.of("m", @expected) catch refusal {
    expect @recorder.recording("m") fails NotAResult(found) and found == refusal
    return
  }

  recording = @recorder.recording("m")

  // Without deletions, only a reused identifier shows that a result is gone.
  lists_all_deletions = @reports_deletions and not @takes_along
  if not lists_all_deletions {
    expected.macro.results.retain(name => recording.macro.results.has(name))
  }

  expect recording.macro == expected.macro
  expect recording.inputs == @ids_of(expected.inputs)

  // The same goes for an input, so one whose identifier is free may have gone unnoticed. So may
  // one that a redo from before the recording deleted.
  for at, input in expected.inputs {
    if @done.any(change => change.is_before_recording and change.taken_along.has(input)) {
      continue
    }

    if lists_all_deletions or not @is_free(@ids[input]) {
      expect recording.gone.has(at) == not @existing.has(input)
    }
  }

  for at, input in expected.inputs {
    if not @existing.has(input) { continue }
    if recording.gone.keys().min() is some(first) {
      expect recording.targets(@ids[input], [99]) fails SharedInputGone { parameter }
        and parameter == "input{first + 1}"
    } else {
      var target = copy recording.inputs
      target[at] = 99
      expect recording.targets(@ids[input], [99]) == [target]
    }
  }
}

fn check_history(
  seed: u64,
  reports_deletions: Bool,
  rebuilds: Bool,
  takes_along: Bool,
  earlier_deletes: Int,
) {
  var editor = Editor { rng: random.new(seed), reports_deletions, rebuilds, takes_along }
  for object in 0..earlier_deletes { editor.delete_before_recording(object) }
  for action in 0..30 {
    match editor.rng.below(12) {
      0..=2 => editor.perform(action)
      3..=6 => if not editor.would_mislead() { editor.undo() }
      7..=9 => editor.redo()
      else => editor.export_some(action)
    }

    editor.check()
  }
}

test "the macro is what the editor kept, as if no identifier had changed" (
  seed: u64,
  reports_deletions: Bool,
  rebuilds: Bool,
  takes_along: Bool,
) {
  for offset in 0..10 {
    check_history(seed +% u64(offset), reports_deletions, rebuilds, takes_along, earlier_deletes: 0)
  }
}

test "after undos from before the recording, it's that macro or a refusal for an object in doubt" (
  seed: u64,
  reports_deletions: Bool,
  rebuilds: Bool,
) {
  for offset in 0..10 {
    check_history(
      seed +% u64(offset),
      reports_deletions,
      rebuilds,
      takes_along: false,
      earlier_deletes: 2,
    )
  }
}

// Records random commands, exports, undos and redos in an editor that reuses identifiers. The
// recorder only sees those, and has to make the macro that the editor's serial numbers would give.
//
// What a mode draws is in `Mode.odds`, what it reports is in `Mode.report_of`, and what it compares
// is in `Mode.compared_results` and `Mode.compares_gone`. What it leaves out is in
// history_limits.tests.

import macros { NotAResult, Recorder, Recording, Report, SharedInputGone }
import random
import ./history_editor { Command, Editor, Odds, outside_objects, values_of }
import ./history_limits { Unreported, known_objects }
import ./history_model { Model, operations }

data Mode {
  // Whether a report lists what its command deleted, apart from what it took along.
  reports_deletions: Bool,
  // Whether the editor may undo a change by making the object again, and redo a call by running it
  // again.
  rebuilds: Bool,
  // Whether a command may delete objects that its report doesn't list at all.
  takes_along: Bool = false,
  // How many objects were deleted before the recording. Undos may bring them back.
  earlier_deletes: Size = 0,
}

fn Mode.odds(self) -> Odds {
  Odds {
    deleting_unused: if @reports_deletions { 0.2 } else { 0.0 },
    taking_along: if @takes_along { 0.3 } else { 0.0 },
    rebuilding: if @rebuilds { 0.4 } else { 0.0 },
    // A guide that wasn't reported as deleted can't be told from an object that a redo brings back.
    redrawing_guides: if not @rebuilds { 0.0 } else if @reports_deletions { 0.5 } else { 1.0 },
  }
}

fn Mode.report_of(self, command: Command) -> Report<Int, Int> {
  var report = copy command.report
  if @reports_deletions { return report }
  report.deleted.clear()

  // A call's result may have the identifier of an input that it deleted. Only `also_created` is
  // left to show that it's new, so that lists all that the call made, in order.
  if report.operation is :call(_) {
    report.also_created.extend(report.created.filter(object => command.made().has(object)))
    report.also_created.sort()
  }

  report
}

// Such a mode has every result compared, and every input that no earlier delete has taken.
fn Mode.lists_all_deletions(self) -> Bool { @reports_deletions and not @takes_along }

// After an unreported deletion, a reused identifier may show the recorder that a result is gone.
// Serial numbers can't show that, so there the recorder may have fewer results than the model.
fn Mode.compared_results(self, expected: [Text], found: [Text]) -> List<Text> {
  expected.filter(name => @lists_all_deletions() or found.has(name))
}

// Whether the recorder has to know if this input is gone. It can't know of a delete from before the
// recording that was redone, nor of any other unreported one while the identifier is free.
fn Mode.compares_gone(self, editor: Editor, input: Int) -> Bool {
  not editor.done.has(:delete_before_recording(input))
    and (@lists_all_deletions() or not editor.is_free(editor.ids[input]))
}

// Has the editor act, and tells both the model and the recorder what it did.
type History {
  mode: Mode,
  editor: Editor,
  unreported: Unreported,
  model: Model = Model {},
  recorder: Recorder<Int, Int> = Recorder.new(),
}

fn History.new(seed: u64, mode: Mode) -> History {
  var editor = Editor { rng: random.new(seed), odds: mode.odds() }
  for object in outside_objects[..mode.earlier_deletes] { editor.delete_before_recording(object) }
  History { mode, editor, unreported: Unreported { reports_deletions: mode.reports_deletions } }
}

fn History.perform(edit self, action: Int) {
  command = @editor.perform(action, known_objects(@model.kept))
  @record(command)
}

fn History.record(edit self, command: Command) {
  report = @mode.report_of(command)
  @model.record(report)
  @recorder.record(Report {
    ..report,
    used: @editor.ids_of(report.used),
    created: @editor.ids_of(report.created),
    also_created: @editor.ids_of(report.also_created),
    deleted: @editor.ids_of(report.deleted),
    only_read: @editor.ids_of(report.only_read),
  })
}

fn History.export_some(edit self, action: Int) {
  used = @editor.select()
  values = values_of(action)
  @model.record_export(Report { operation: :command(action), values, used, only_read: used })
  @recorder.record_without_undo(:command(action), @editor.ids_of(used), values)
}

fn History.undo(edit self) {
  change = @editor.done.last() else return
  if @unreported.undo_would_mislead(@editor, change) { return }

  returns = @editor.undo()
  @unreported.follow_undo(@editor, returns)
  if change is :delete_before_recording(_) {
    for back in returns { @model.raise_doubt(back, @editor.holder(back.old_id)) }
  }

  expected = @model.undo(change, returns)
  paired = returns.filter(back => back.new_id != back.old_id or back.is_rebuilt)
  left_out = @recorder.undo(paired.map(back => (back.old_id, back.new_id)))
  expect operations(left_out) == expected
}

fn History.redo(edit self) {
  change = @editor.undone.last() else return
  may_keep_ids = @model.can_redo() and not @unreported.redo_would_pass_for_guide(@editor, change)
  if @editor.redo(may_keep_ids) is some(run_afresh) {
    @record(run_afresh)
  } else {
    @model.redo()
    @recorder.redo()
  }
}

fn History.check(self) {
  expect @recorder.can_redo() == @model.can_redo()
  expect operations(@recorder.kept) == operations(@model.kept)
  if @model.first_unclear_step() is some(at) {
    expect @recorder.recording("m") fails found
      and "{found}" == "an undo left it unclear which object step {at + 1} means"
    return
  }

  var expected = Recording.of("m", @model.kept) catch refusal {
    expect @recorder.recording("m") fails NotAResult(found) and found == refusal
    return
  }

  recording = @recorder.recording("m")
  expected.macro.results = @mode.compared_results(expected.macro.results, recording.macro.results)
  expect recording.macro == expected.macro
  expect recording.inputs == @editor.ids_of(expected.inputs)
  for at, input in expected.inputs {
    exists = @editor.existing.has(input)
    if @mode.compares_gone(@editor, input) { expect recording.gone.has(at) == not exists }
    if exists { check_targets(recording, at) }
  }
}

// Replaces the input at this position, which isn't gone.
fn check_targets(recording: Recording<Int, Int>, at: Int) {
  if recording.gone.keys().min() is some(first) {
    expect recording.targets(recording.inputs[at], [99]) fails SharedInputGone { parameter }
      and parameter == "input{first + 1}"
  } else {
    var target = copy recording.inputs
    target[at] = 99
    expect recording.targets(recording.inputs[at], [99]) == [target]
  }
}

fn check_history(seed: u64, mode: Mode) {
  var history = History.new(seed, mode)
  for action in 0..30 {
    match history.editor.rng.below(12) {
      0..=2 => history.perform(action)
      3..=6 => history.undo()
      7..=9 => history.redo()
      else => history.export_some(action)
    }

    history.check()
  }
}

test "the macro is what the editor kept, as if no identifier had changed" (
  seed: u64,
  reports_deletions: Bool,
  rebuilds: Bool,
  takes_along: Bool,
) {
  mode = Mode { reports_deletions, rebuilds, takes_along }
  for offset in 0..10 { check_history(seed +% u64(offset), mode) }
}

test "after undos from before the recording, it's that macro or a refusal for an object in doubt" (
  seed: u64,
  reports_deletions: Bool,
  rebuilds: Bool,
) {
  mode = Mode { reports_deletions, rebuilds, earlier_deletes: 2 }
  for offset in 0..10 { check_history(seed +% u64(offset), mode) }
}

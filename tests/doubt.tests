// Undos of commands from before the recording, which can put an object in doubt.

import macros { NotAResult, Recorder, Report, UnclearObject }
import ./reports { center, command, deletion, recorded, steps_of }

// Says why there's no macro, if there isn't.
fn refusal(recorder: Recorder<Text, Int>) -> Text? {
  _ = recorder.recording("m") catch error { return "{error}" }
  none
}

fn unclear_at(step: Int) -> Text { "an undo left it unclear which object step {step} means" }

// Deletes the valve, which is 2, and brings it back as 1.
fn renumber_valve(edit recorder: Recorder<Text, Int>) {
  recorder.record(deletion([2]))
  recorder.undo([(2, 1)])
}

test "an export is refused if an undo from before the recording may have meant its object" {
  var recorder = recorded([])
  recorder.record_without_undo(:command("export"), [2])
  renumber_valve(edit recorder)
  recorder.undo([(1, 2)])
  recorder.record(command("fill", [1]))
  expect refusal(recorder) == unclear_at(1)
}

test "so is an undone step on that object, but only if it's redone" {
  var recorder = recorded([command("fill", [2])])
  renumber_valve(edit recorder)
  recorder.undo()
  recorder.undo([(1, 2)])

  var redone = copy recorder
  redone.redo()
  redone.redo()
  redone.record(command("bold", [1]))
  expect refusal(redone) == unclear_at(1)

  recorder.record(command("bold", [1]))
  recording = recorder.recording("m")
  expect steps_of(recorder) == "bold input1"
    and recording.inputs == [1]
    and recording.gone.is_empty()
}

test "there's no doubt about an object that no earlier undo gave a new identifier" {
  var recorder = recorded([])
  recorder.record_without_undo(:command("export"), [2])
  if each(false, true) { recorder.undo([(2, 2)]) }
  recorder.undo([(2, 5)])
  recorder.record(command("fill", [5]))
  expect steps_of(recorder) == "export input1, fill input1"
    and recorder.recording("m").inputs == [5]
}

test "the refusal names the first step that came before that undo and uses the object" {
  var recorder = recorded([command("move", [8]), command("fill", [2]), command("bold", [2])])
  renumber_valve(edit recorder)
  for _ in 0..3 { recorder.undo() }
  recorder.undo([(1, 2)])
  recorder.record_without_undo(:command("export"), [1, 2])
  for _ in 0..4 { recorder.redo() }
  expect recorder.recording("m") fails UnclearObject { step: 2 }

  // The user can undo those steps, and go on.
  for _ in 0..2 { recorder.undo() }
  expect steps_of(recorder) == "export input1 input2, move input3"
  expect recorder.recording("m").inputs == [1, 2, 8]
}

test "scratch work on an object that's in doubt is dropped, with no refusal" {
  var recorder = recorded([Report { ..command("duplicate", [2], [9]), only_read: [2] }])
  renumber_valve(edit recorder)
  recorder.undo()
  recorder.undo([(1, 2)])
  recorder.redo()
  recorder.redo()
  expect refusal(recorder) == unclear_at(1)

  recorder.record(deletion([9]))
  expect steps_of(recorder) == ""
}

test "either identifier of an unclear pair can be put in doubt again" {
  var recorder = recorded([])
  renumber_valve(edit recorder)
  recorder.undo([(1, 2)])
  id = each(1, 2)
  recorder.record_without_undo(:command("export"), [id])
  expect refusal(recorder) is none

  recorder.undo([(id, 3)])
  expect refusal(recorder) == unclear_at(1)
}

test "an object isn't in doubt over an identifier that it has given up" {
  var recorder = recorded([])
  recorder.record_without_undo(:command("export"), [2])
  renumber_valve(edit recorder)
  recorder.redo()
  recorder.undo([(1, 4)])
  recorder.undo([(1, 2)])
  expect recorder.recording("m").inputs == [4]
}

test "a redo doesn't give a guide the identifier of an object that's in doubt" {
  var recorder = recorded([center(5, guide: 1)])
  renumber_valve(edit recorder)
  recorder.undo()
  recorder.undo([(1, 2)])
  recorder.redo()
  recorder.redo()
  recorder.record(command("fill", [1]))
  expect steps_of(recorder) == "center input1, fill input2"
}

test "an object in doubt is refused ahead of an earlier step's that wasn't handed back" {
  tag = Report<Text, Int> { operation: :call("tag"), used: [5], created: [10], also_created: [11] }
  var recorder = recorded([tag, command("bold", [11])])
  recorder.record_without_undo(:command("export"), [2])
  expect recorder.recording("m") fails NotAResult { step: 1, callee: some("tag") }

  renumber_valve(edit recorder)
  for _ in 0..2 { recorder.undo() }
  recorder.undo([(1, 2)])
  for _ in 0..3 { recorder.redo() }
  expect refusal(recorder) == unclear_at(3)
}

// Undos that bring back an object whose deletion was never reported.

import macros { Recorder, Report }
import ./reports { command, deletion, recorded, steps_of }

// A delete that takes other objects along, and lists at most the one that it used.
fn deletion_with_others(object: Int, is_listed: Bool) -> Report<Text, Int> {
  if is_listed { deletion([object]) } else { command("delete", [object]) }
}

// The valve is 2. Its label was 1, and went with it. The tank was 3, and has come back as 1.
fn after_losing_label(is_listed: Bool) -> Recorder<Text, Int> {
  var recorder = recorded([command("label", [2], [1])])
  for object in [2, 3] { recorder.record(deletion_with_others(object, is_listed)) }
  recorder.undo([(3, 1)])
  recorder
}

test "a label that was deleted unreported is still the macro's own when it comes back" {
  var recorder = after_losing_label(is_listed: each(false, true))
  recorder.undo([(1, 3)])
  recorder.record(command("bold", [3]))
  expect steps_of(recorder) == "label input1, bold object1"
    and recorder.recording("m").inputs == [2]

  recorder.record(command("fill", [1]))
  recording = recorder.recording("m")
  expect recording.inputs == [2, 1] and recording.gone.is_empty()
}

test "a pair means the tank if the undone command used or deleted it, and the label can wait" {
  var recorder = after_losing_label(is_listed: each(false, true))
  recorder.record(each(command("fill", [1]), Report { ..command("clear", [9]), deleted: [1] }))
  recorder.undo([(1, 7)])
  recorder.undo([(1, 3)])
  recorder.record(command("align", [3, 7]))
  expect steps_of(recorder) == "label input1, align object1 input2"
  expect recorder.recording("m").inputs == [2, 7]
}

// This is the limit that README.md gives.
test "a pair means the label even if the undone command took the tank along" {
  var recorder = after_losing_label(is_listed: false)
  recorder.record(command("delete", [9]))
  recorder.undo([(1, 7)])
  recorder.record(command("fill", [7]))
  expect steps_of(recorder) == "label input1, delete input1, fill object1"
}

test "but it never means an outside object that was gone already, in place of the macro's own" {
  // The note is 1, and goes with the valve. The box takes its identifier, and goes with the pump.
  var recorder = recorded([command("move", [1]), command("box", [4], [3]), command("delete", [2])])
  recorder.record(command("delete", [4]))
  recorder.undo([(3, 1)])
  if each(false, true) { recorder.redo() } else { recorder.record(command("delete", [4])) }
  recorder.undo([(1, 7)])
  recorder.undo([(1, 8)])
  recorder.record(command("align", [7, 8]))
  expect steps_of(recorder) == "move input1, box input2, align object1 input1"
  expect recorder.recording("m").inputs == [8, 4]
}

// Undos and redos around commands that aren't on the undo stack, such as exports.

import macros { NothingToRedo, Report }
import ./reports { command, recorded, steps_of }

test "an undo passes over an export, and a redo restores the order" {
  var recorder = recorded([command("box", [1], [10]), command("fill", [10])])
  recorder.record_without_undo(:command("export"), [10])
  expect recorder.undo().is_empty()
  expect steps_of(recorder) == "box input1, export object1"

  recorder.redo()
  expect steps_of(recorder) == "box input1, fill object1, export object1"
}

test "an export doesn't prevent a redo, which then goes at the end" {
  var recorder = recorded([command("box", [1], [10]), command("fill", [10])])
  recorder.undo()
  recorder.record_without_undo(:command("export"), [10])
  recorder.redo()
  expect steps_of(recorder) == "box input1, export object1, fill object1"
}

test "an export is left out along with the command that made its object" {
  var recorder = recorded([command("fill", [1]), command("box", [1], [10])])
  recorder.record_without_undo(:command("export"), [10])
  recorder.record_without_undo(:command("export"), [1])
  [left_out] = recorder.undo() else panic("one export should be left out")
  expect left_out.operation == :command("export") and left_out.used == [10]
  expect steps_of(recorder) == "fill input1, export input1"
    and recorder.recording("m").inputs == [1]

  recorder.redo()
  expect steps_of(recorder) == "fill input1, box input1, export object1, export input1"
}

test "undoing a call leaves out exports of all that it made, but not of what it only handed back" {
  tag = Report<Text, Int> {
    operation: :call("tag"),
    used: [1],
    created: [1, 10],
    also_created: [11],
  }

  var recorder = recorded([tag])
  for object in [10, 1, 11] { recorder.record_without_undo(:command("export"), [object]) }
  expect recorder.undo().map(report => report.used) == [[10], [11]]
  expect steps_of(recorder) == "export input1" and recorder.recording("m").inputs == [1]
}

test "an undo passes over an export to a command from before the recording" {
  var recorder = recorded([command("fill", [1])])
  recorder.record_without_undo(:command("export"), [1])
  recorder.undo()
  expect recorder.undo([(1, 7)]).is_empty()
  recorder.record_without_undo(:command("print"), [7])
  recorder.redo()
  expect steps_of(recorder) == "export input1, print input1"

  recorder.redo()
  expect steps_of(recorder) == "export input1, print input1, fill input1"
  expect recorder.recording("m").inputs == [7] and not recorder.can_redo()
}

test "recording a command again, in place of a redo, doesn't bring its export back" {
  var recorder = recorded([command("box", [1], [2])])
  recorder.record_without_undo(:command("export"), [2])
  expect recorder.undo().map(report => report.operation) == [:command("export")]

  recorder.record(command("box", [1], [2]))
  expect steps_of(recorder) == "box input1"
  expect recorder.redo() fails NothingToRedo {}
}

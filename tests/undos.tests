// Recordings in which an undo brings objects back under new identifiers.

import macros { Host, Library, Replay, Report, SharedInputGone }
import ./hosts { Journal }
import ./reports { command, deletion, pass_on, recorded, steps_of }

test "a box that comes back under a new identifier is still the macro's own" {
  var recorder = recorded([command("box", [1], [10]), deletion([10])])
  recorder.undo([(10, 20)])
  recorder.record(command("fill", [20]))
  recording = recorder.recording("m")
  expect steps_of(recorder) == "box input1, fill object1"
  expect recording.inputs == [1] and recording.macro.results == ["object1"]

  var journal = Journal { next_id: 50 }
  var replay = Replay.new(Library.of([recording.macro]), "m", recording.targets(1, [2]))
  _ = journal.run_replay(edit replay)
  expect journal.commands == ["box 2", "fill 50"]

  recorder.undo()
  recorder.undo()
  expect steps_of(recorder) == "" and recorder.recording("m").inputs.is_empty()
}

test "two objects may trade identifiers" {
  var recorder =
    recorded([command("box", [1], [10]), command("label", [10], [11]), deletion([10, 11])])
  recorder.undo([(10, 11), (11, 10)])
  recorder.record(command("bold", [10]))
  expect steps_of(recorder) == "box input1, label object1, bold object2"
  expect recorder.recording("m").macro.results == ["object1", "object2"]
}

test "an input may come back under the identifier of scratch work" {
  circle = Report { ..command("circle", [1], [10]), only_read: [1] }
  var recorder = recorded([command("move", [1, 5]), circle, deletion([10]), deletion([5])])
  recorder.undo([(5, 10)])
  recorder.record(command("lock", [10]))
  recording = recorder.recording("m")
  expect steps_of(recorder) == "move input1 input2, lock input2"
  expect recording.inputs == [1, 10] and recording.targets(1, [2, 3]) == [[2, 10], [3, 10]]

  // This time, 10 is the circle, since that's what came back. The layer keeps its identifier.
  recorder.undo()
  recorder.undo([(10, 30)])
  recorder.record(command("align", [30, 10]))
  expect steps_of(recorder) == "move input1 input2, circle input1, align object1 input2"
  expect recorder.recording("m").inputs == [1, 10]
}

test "an object keeps its new identifier when a call that only handed it back is undone" {
  var recorder = recorded([command("box", [1], [10]), pass_on(10), deletion([10])])
  recorder.undo([(10, 20)])
  recorder.undo()
  recorder.record(command("fill", [20]))
  expect steps_of(recorder) == "box input1, fill object1"
}

test "a target doesn't take the place of a deleted input that had the same identifier" {
  var recorder = recorded([command("move", [6]), deletion([5]), deletion([6])])
  recorder.undo([(6, 5)])
  recording = recorder.recording("m")
  expect steps_of(recorder) == "move input1, delete input2"
  expect recording.inputs == [5, 5]
  expect recording.gone.keys() == [1] and recording.superseded.keys() == [1]
  expect recorder.kept.map(report => report.used) == [[6], [5]]
  expect recording.targets(5, [8]) fails SharedInputGone { parameter: "input2" }
}

test "undoing a command from before the recording may change an input's identifier" {
  var recorder = recorded([command("move", [5])])
  recorder.undo()
  recorder.undo([(5, 9)])
  recorder.redo()
  recorder.redo()
  recorder.record(command("lock", [9]))
  expect steps_of(recorder) == "move input1, lock input1" and recorder.recording("m").inputs == [9]
}

test "an identifier that an object has given up may be reused while that object exists" {
  var recorder = recorded([deletion([10]), command("box", [1], [10]), deletion([10])])
  recorder.undo([(10, 20)])
  recorder.record(command("dot", [1], [10]))
  recorder.record(command("align", [20, 10]))
  expect steps_of(recorder) == "delete input1, box input2, dot input2, align object1 object2"
}

test "an object that a call deleted comes back, though the call reused its identifier" {
  call = Report<Text, Int> { operation: :call("relabel"), used: [1], deleted: [10], created: [10] }
  var recorder = recorded([command("label", [1], [10]), call, deletion([1, 10])])
  recorder.undo([(1, 10), (10, 20)])
  recorder.undo([(10, 30)])
  recorder.record(command("align", [30, 10]))
  expect steps_of(recorder) == "label input1, align object1 input1"
}

test "a result that's in also_created too is one object, and gives up its old identifier" {
  call = Report<Text, Int> { operation: :call("tag"), used: [1], created: [10], also_created: [10] }
  var recorder = recorded([call, deletion([10])])
  recorder.undo([(10, 20)])
  recorder.undo([(1, 10)])
  recorder.redo()
  recorder.record(command("align", [20, 10]))
  expect steps_of(recorder) == "tag input1, align object1 input1"
}

// Targets from a recording in which an input was deleted or replaced.

import macros { Library, NotAnInput, Recorder, Replay, Report, SharedInputGone }
import ./reports { command, deletion, pass_on, recorded }

test "a deleted input can be replaced, but not shared" {
  recording = recorded([deletion([5]), command("box", [1], [each(5, 10)])]).recording("m")
  expect recording.inputs == [5, 1]
  expect recording.targets(1, [2]) fails SharedInputGone { parameter: "input1" }
  expect recording.targets(5, [7]) == [[7, 1]]
  expect recording.targets(3, [2]) fails NotAnInput {}

  // A target that's written by hand is taken at its word.
  expect Replay<Text, Int>.new(Library.of([recording.macro]), "m", [[5, 2]]) succeeds
}

test "the refusal names the first shared parameter that's gone" {
  recording = recorded([command("move", [4, 1, 5, 6]), deletion([6, 5, 4])]).recording("m")
  expect recording.targets(4, [2]) fails SharedInputGone { parameter: "input3" }
}

test "an input is gone once a new object has had its identifier" {
  replacement = each(
    command("dot", [], [5]),
    command("replace", [5], [5]),
    Report { ..pass_on(5), used: [] },
    Report { ..pass_on(5), deleted: [5] },
    Report { ..pass_on(5), also_created: [5] },
  )

  last = each(command("fill", [5]), deletion([5]))
  recording = recorded([command("move", [1, 5]), replacement, last]).recording("m")
  expect recording.targets(1, [2]) fails SharedInputGone { parameter: "input2" }
}

test "an input is gone if an undo gave its identifier to another object" {
  var recorder = recorded([command("use up", [5]), command("box", [1], [10]), deletion([10, 3])])
  recorder.undo([(each(10, 3), 5)])
  expect recorder.recording("m").targets(1, [2]) fails SharedInputGone { parameter: "input1" }
}

test "an input that an undo brought back can be shared, until a redo" {
  var recorder =
    recorded([command("move", [1, 5]), each(deletion([5]), command("replace", [5], [5]))])
  id = each(5, 9)
  if id == 5 { recorder.undo() } else { recorder.undo([(5, id)]) }
  expect recorder.recording("m").targets(1, [2]) == [[2, id]]

  recorder.redo()
  expect recorder.recording("m").targets(1, [2]) fails SharedInputGone { parameter: "input2" }
}

test "a deleted input is back if a later command changes it, but not if one only reads it" {
  var recorder = recorded([deletion([5]), Report { ..command("align", [1, 5]), only_read: [5] }])
  expect recorder.recording("m").targets(1, [2]) fails SharedInputGone { parameter: "input1" }

  recorder.record(command("restore", [5]))
  expect recorder.recording("m").targets(1, [2]) == [[5, 2]]
}

test "an input that a call only handed back can be shared, until it's deleted" {
  var recorder = recorded([pass_on(5), command("move", [1, 5])])
  if each(false, true) {
    recorder.record(deletion([3]))
    recorder.undo([(3, 4)])
  }

  expect recorder.recording("m").targets(1, [2]) == [[5, 2]]

  recorder.record(deletion([5]))
  expect recorder.recording("m").targets(1, [2]) fails SharedInputGone { parameter: "input1" }
}

// Undos and redos around a call that made an object and deleted it again.

import macros { Report }
import ./reports { center, command, deletion, recorded, steps_of }

test "redoing a call doesn't bring back an object that it made and deleted" {
  call = Report<Text, Int> {
    operation: :call("tidy"),
    used: [1],
    also_created: [12],
    deleted: [12],
  }

  var recorder = recorded([command("box", [1], [10]), call, deletion([10])])
  recorder.undo([(10, 12)])
  recorder.undo()
  recorder.redo()
  recorder.record(command("fill", [12]))
  expect steps_of(recorder) == "box input1, tidy input1, fill object1"
}

test "an object that a call deleted isn't mistaken for a long gone one" {
  call = Report<Text, Int> {
    operation: :call("tidy"),
    used: [10],
    also_created: [12],
    deleted: [10, 12],
  }

  var recorder = recorded([deletion([12]), command("box", [1], [10]), call])
  recorder.undo([(10, 12)])
  recorder.redo()
  recorder.undo([(12, 20)])
  recorder.record(command("fill", [20]))
  expect steps_of(recorder) == "delete input1, box input2, fill object1"
}

test "a call that deletes an object of its own hasn't deleted the one that had its identifier" {
  call = Report<Text, Int> { operation: :call("tidy"), used: [3], also_created: [2], deleted: [2] }
  var recorder = recorded([deletion([2]), call])
  recorder.undo([(3, 4)])
  recorder.undo([(2, 3)])
  recorder.redo()
  recorder.redo()

  // The deleted input had 3 last, but it's the other one that moves both times.
  recorder.undo([(4, 3)])
  recorder.redo()
  recorder.undo([(3, 9)])
  recorder.record(command("fill", [9]))
  expect steps_of(recorder) == "delete input1, fill input2"
  expect recorder.recording("m").inputs == [3, 9]
}

test "a box that briefly has the identifier of a call's guide is still the macro's own" {
  var recorder = recorded([command("box", [1], [2]), center(2, guide: 3), command("fill", [2])])
  recorder.undo([(2, 3)])
  recorder.undo([(3, 2)])
  recorder.record(command("bold", [2]))
  recording = recorder.recording("m")
  expect steps_of(recorder) == "box input1, bold object1"
  expect recording.inputs == [1] and recording.macro.results == ["object1"]
}

test "a redo doesn't give the guide an identifier that another object has by then" {
  var recorder = recorded([command("box", [1], [2]), center(2, guide: 3)])
  (object, name) = each((2, "object1"), (1, "input1"))
  recorder.undo([(object, 3)])
  recorder.redo()
  recorder.record(command("bold", [3]))
  expect steps_of(recorder) == "box input1, center object1, bold {name}"
  expect recorder.recording("m").gone.is_empty()
}

test "a guide's deletion isn't taken for that of an earlier object with its identifier" {
  earlier = each<List<Report<Text, Int>>>(
    [center(1, guide: 3)],
    [command("label", [5], [3]), command("delete", [5])],
  )

  var recorder = recorded([command("box", [1], [2])].list() + earlier)
  recorder.record(center(2, guide: 3))
  recorder.record(command("fill", [2]))
  recorder.undo([(2, 3)])
  recorder.undo([(3, 2)])
  recorder.record(command("bold", [2]))
  expect steps_of(recorder).ends_with(", bold object1")
}

test "a call whose other object is still there did replace an earlier one" {
  relabel = Report { ..center(1, guide: 10), operation: :call("relabel") }
  var recorder = recorded([command("label", [1], [10]), relabel, deletion([1, 10])])
  recorder.undo([(1, 10), (10, 20)])
  recorder.undo([(10, 30)])
  recorder.record(command("align", [30, 10]))
  expect steps_of(recorder) == "label input1, align object1 input1"
}

test "a call whose guide had the label's identifier isn't taken to have deleted the label" {
  var recorder = recorded([command("label", [2], [1]), command("delete", [2]), center(4, guide: 1)])
  recorder.undo()
  recorder.undo([(1, 3)])
  recorder.redo()
  recorder.redo()
  recorder.record(command("fill", [4]))
  recorder.undo([(4, 3)])
  recorder.record_without_undo(:command("export"), [3])
  recorder.undo([(3, 5)])
  expect recorder.recording("m").inputs == [2, 5]
}

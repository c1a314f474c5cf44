// Recordings in which an undo does more than take back the latest report.

import macros { Host, Library, Recorder, Replay, Report, SharedInputGone, UnclearObject }
import ./hosts { Journal }
import ./reports { command, deletion, pass_on, recorded }

// The macro's steps, as in "box input1, fill object1".
fn steps(recorder: Recorder<Text, Int>) -> Text {
  recorder.recording("m").macro.steps
    .map(step => match step.operation {
      :command(name) | :call(name) => "{name} {step.used.join(" ")}"
    })
    .join(", ")
}

test "a box that comes back under a new identifier is still the macro's own" {
  var recorder = recorded([command("box", [1], [10]), deletion([10])])
  recorder.undo([(10, 20)])
  recorder.record(command("fill", [20]))
  recording = recorder.recording("m")
  expect steps(recorder) == "box input1, fill object1"
  expect recording.inputs == [1] and recording.macro.results == ["object1"]

  var journal = Journal { next_id: 50 }
  var replay = Replay.new(Library.of([recording.macro]), "m", recording.targets(1, [2]))
  _ = journal.run_replay(edit replay)
  expect journal.commands == ["box 2", "fill 50"]

  recorder.undo()
  recorder.undo()
  expect steps(recorder) == "" and recorder.recording("m").inputs.is_empty()
}

test "two objects may trade identifiers" {
  var recorder =
    recorded([command("box", [1], [10]), command("label", [10], [11]), deletion([10, 11])])
  recorder.undo([(10, 11), (11, 10)])
  recorder.record(command("bold", [10]))
  expect steps(recorder) == "box input1, label object1, bold object2"
  expect recorder.recording("m").macro.results == ["object1", "object2"]
}

test "an input may come back under the identifier of scratch work" {
  circle = Report { ..command("circle", [1], [10]), only_read: [1] }
  var recorder = recorded([command("move", [1, 5]), circle, deletion([10]), deletion([5])])
  recorder.undo([(5, 10)])
  recorder.record(command("lock", [10]))
  recording = recorder.recording("m")
  expect steps(recorder) == "move input1 input2, lock input2"
  expect recording.inputs == [1, 10] and recording.targets(1, [2, 3]) == [[2, 10], [3, 10]]

  // This time, 10 is the circle, since that's what came back. The layer keeps its identifier.
  recorder.undo()
  recorder.undo([(10, 30)])
  recorder.record(command("align", [30, 10]))
  expect steps(recorder) == "move input1 input2, circle input1, align object1 input2"
  expect recorder.recording("m").inputs == [1, 10]
}

test "an object keeps its new identifier when a call that only handed it back is undone" {
  var recorder = recorded([command("box", [1], [10]), pass_on(10), deletion([10])])
  recorder.undo([(10, 20)])
  recorder.undo()
  recorder.record(command("fill", [20]))
  expect steps(recorder) == "box input1, fill object1"
}

test "a target doesn't take the place of a deleted input that had the same identifier" {
  var recorder = recorded([command("move", [6]), deletion([5]), deletion([6])])
  recorder.undo([(6, 5)])
  recording = recorder.recording("m")
  expect steps(recorder) == "move input1, delete input2"
  expect recording.inputs == [5, 5]
  expect recording.targets(5, [8]) fails SharedInputGone { parameter: "input2" }
}

test "undoing a command from before the recording may change an input's identifier" {
  var recorder = recorded([command("move", [5])])
  recorder.undo()
  recorder.undo([(5, 9)])
  recorder.redo()
  recorder.redo()
  recorder.record(command("lock", [9]))
  expect steps(recorder) == "move input1, lock input1" and recorder.recording("m").inputs == [9]
}

test "an identifier that an object has given up may be reused while that object exists" {
  var recorder = recorded([deletion([10]), command("box", [1], [10]), deletion([10])])
  recorder.undo([(10, 20)])
  recorder.record(command("dot", [1], [10]))
  recorder.record(command("align", [20, 10]))
  expect steps(recorder) == "delete input1, box input2, dot input2, align object1 object2"
}

test "an object that a call deleted comes back, though the call reused its identifier" {
  call = Report<Text, Int> { operation: :call("relabel"), used: [1], deleted: [10], created: [10] }
  var recorder = recorded([command("label", [1], [10]), call, deletion([1, 10])])
  recorder.undo([(1, 10), (10, 20)])
  recorder.undo([(10, 30)])
  recorder.record(command("align", [30, 10]))
  expect steps(recorder) == "label input1, align object1 input1"
}

test "redoing a call doesn't bring back an object that it made and deleted" {
  call = Report<Text, Int> {
    operation: :call("tidy"),
    used: [1],
    also_created: [12],
    deleted: [12],
  }

  var recorder = recorded([command("box", [1], [10]), call, deletion([10])])
  recorder.undo([(10, 12)])
  recorder.undo()
  recorder.redo()
  recorder.record(command("fill", [12]))
  expect steps(recorder) == "box input1, tidy input1, fill object1"
}

test "an object that a call deleted isn't mistaken for a long gone one" {
  call = Report<Text, Int> {
    operation: :call("tidy"),
    used: [10],
    also_created: [12],
    deleted: [10, 12],
  }

  var recorder = recorded([deletion([12]), command("box", [1], [10]), call])
  recorder.undo([(10, 12)])
  recorder.redo()
  recorder.undo([(12, 20)])
  recorder.record(command("fill", [20]))
  expect steps(recorder) == "delete input1, box input2, fill object1"
}

test "a call that deletes an object of its own hasn't deleted the one that had its identifier" {
  call = Report<Text, Int> { operation: :call("tidy"), used: [3], also_created: [2], deleted: [2] }
  var recorder = recorded([deletion([2]), call])
  recorder.undo([(3, 4)])
  recorder.undo([(2, 3)])
  recorder.redo()
  recorder.redo()

  // The deleted input had 3 last, but it's the other one that moves both times.
  recorder.undo([(4, 3)])
  recorder.redo()
  recorder.undo([(3, 9)])
  recorder.record(command("fill", [9]))
  expect steps(recorder) == "delete input1, fill input2"
  expect recorder.recording("m").inputs == [3, 9]
}

test "a result that's in also_created too is one object, and gives up its old identifier" {
  call = Report<Text, Int> { operation: :call("tag"), used: [1], created: [10], also_created: [10] }
  var recorder = recorded([call, deletion([10])])
  recorder.undo([(10, 20)])
  recorder.undo([(1, 10)])
  recorder.redo()
  recorder.record(command("align", [20, 10]))
  expect steps(recorder) == "tag input1, align object1 input1"
}

test "an undo passes over an export, and a redo restores the order" {
  var recorder = recorded([command("box", [1], [10]), command("fill", [10])])
  recorder.record_without_undo(:command("export"), [10])
  expect recorder.undo().is_empty()
  expect steps(recorder) == "box input1, export object1"

  recorder.redo()
  expect steps(recorder) == "box input1, fill object1, export object1"
}

test "an export doesn't prevent a redo, which then goes at the end" {
  var recorder = recorded([command("box", [1], [10]), command("fill", [10])])
  recorder.undo()
  recorder.record_without_undo(:command("export"), [10])
  recorder.redo()
  expect steps(recorder) == "box input1, export object1, fill object1"
}

test "an export is left out along with the command that made its object" {
  var recorder = recorded([command("fill", [1]), command("box", [1], [10])])
  recorder.record_without_undo(:command("export"), [10])
  recorder.record_without_undo(:command("export"), [1])
  [left_out] = recorder.undo() else panic("one export should be left out")
  expect left_out.operation == :command("export") and left_out.used == [10]
  expect steps(recorder) == "fill input1, export input1" and recorder.recording("m").inputs == [1]

  recorder.redo()
  expect steps(recorder) == "fill input1, box input1, export object1, export input1"
}

test "undoing a call leaves out exports of all that it made, but not of what it only handed back" {
  tag = Report<Text, Int> {
    operation: :call("tag"),
    used: [1],
    created: [1, 10],
    also_created: [11],
  }

  var recorder = recorded([tag])
  for object in [10, 1, 11] { recorder.record_without_undo(:command("export"), [object]) }
  expect recorder.undo().map(report => report.used) == [[10], [11]]
  expect steps(recorder) == "export input1" and recorder.recording("m").inputs == [1]
}

test "an undo passes over an export to a command from before the recording" {
  var recorder = recorded([command("fill", [1])])
  recorder.record_without_undo(:command("export"), [1])
  recorder.undo()
  expect recorder.undo([(1, 7)]).is_empty()
  recorder.record_without_undo(:command("print"), [7])
  recorder.redo()
  expect steps(recorder) == "export input1, print input1"

  recorder.redo()
  expect steps(recorder) == "export input1, print input1, fill input1"
  expect recorder.recording("m").inputs == [7] and not recorder.can_redo()
}

// A run of a macro that draws a guide, aligns the shape to it and deletes the guide.
fn center(shape: Int, guide: Int) -> Report<Text, Int> {
  Report { operation: :call("center"), used: [shape], also_created: [guide], deleted: [guide] }
}

test "a box that briefly has the identifier of a call's guide is still the macro's own" {
  var recorder = recorded([command("box", [1], [2]), center(2, guide: 3), command("fill", [2])])
  recorder.undo([(2, 3)])
  recorder.undo([(3, 2)])
  recorder.record(command("bold", [2]))
  recording = recorder.recording("m")
  expect steps(recorder) == "box input1, bold object1"
  expect recording.inputs == [1] and recording.macro.results == ["object1"]
}

test "a redo doesn't give the guide an identifier that another object has by then" {
  var recorder = recorded([command("box", [1], [2]), center(2, guide: 3)])
  (object, name) = each((2, "object1"), (1, "input1"))
  recorder.undo([(object, 3)])
  recorder.redo()
  recorder.record(command("bold", [3]))
  expect steps(recorder) == "box input1, center object1, bold {name}"
  expect recorder.recording("m").gone.is_empty()
}

test "a guide's deletion isn't taken for that of an earlier object with its identifier" {
  earlier = each<List<Report<Text, Int>>>(
    [center(1, guide: 3)],
    [command("label", [5], [3]), command("delete", [5])],
  )

  var recorder = recorded([command("box", [1], [2])].list() + earlier)
  recorder.record(center(2, guide: 3))
  recorder.record(command("fill", [2]))
  recorder.undo([(2, 3)])
  recorder.undo([(3, 2)])
  recorder.record(command("bold", [2]))
  expect steps(recorder).ends_with(", bold object1")
}

test "a call whose other object is still there did replace an earlier one" {
  relabel = Report { ..center(1, guide: 10), operation: :call("relabel") }
  var recorder = recorded([command("label", [1], [10]), relabel, deletion([1, 10])])
  recorder.undo([(1, 10), (10, 20)])
  recorder.undo([(10, 30)])
  recorder.record(command("align", [30, 10]))
  expect steps(recorder) == "label input1, align object1 input1"
}

// A delete that takes other objects along, and lists at most the one that it used.
fn deletion_with_others(object: Int, is_listed: Bool) -> Report<Text, Int> {
  if is_listed { deletion([object]) } else { command("delete", [object]) }
}

// The valve is 2. Its label was 1, and went with it. The tank was 3, and has come back as 1.
fn after_losing_label(is_listed: Bool) -> Recorder<Text, Int> {
  var recorder = recorded([command("label", [2], [1])])
  for object in [2, 3] { recorder.record(deletion_with_others(object, is_listed)) }
  recorder.undo([(3, 1)])
  recorder
}

test "a label that was deleted unreported is still the macro's own when it comes back" {
  var recorder = after_losing_label(is_listed: each(false, true))
  recorder.undo([(1, 3)])
  recorder.record(command("bold", [3]))
  expect steps(recorder) == "label input1, bold object1" and recorder.recording("m").inputs == [2]

  recorder.record(command("fill", [1]))
  recording = recorder.recording("m")
  expect recording.inputs == [2, 1] and recording.gone.is_empty()
}

test "a pair means the tank if the undone command used or deleted it, and the label can wait" {
  var recorder = after_losing_label(is_listed: each(false, true))
  recorder.record(each(command("fill", [1]), Report { ..command("clear", [9]), deleted: [1] }))
  recorder.undo([(1, 7)])
  recorder.undo([(1, 3)])
  recorder.record(command("align", [3, 7]))
  expect steps(recorder) == "label input1, align object1 input2"
  expect recorder.recording("m").inputs == [2, 7]
}

// This is the limit that README.md gives.
test "a pair means the label even if the undone command took the tank along" {
  var recorder = after_losing_label(is_listed: false)
  recorder.record(command("delete", [9]))
  recorder.undo([(1, 7)])
  recorder.record(command("fill", [7]))
  expect steps(recorder) == "label input1, delete input1, fill object1"
}

test "but it never means an outside object that was gone already, in place of the macro's own" {
  // The note is 1, and goes with the valve. The box takes its identifier, and goes with the pump.
  var recorder = recorded([command("move", [1]), command("box", [4], [3]), command("delete", [2])])
  recorder.record(command("delete", [4]))
  recorder.undo([(3, 1)])
  if each(false, true) { recorder.redo() } else { recorder.record(command("delete", [4])) }
  recorder.undo([(1, 7)])
  recorder.undo([(1, 8)])
  recorder.record(command("align", [7, 8]))
  expect steps(recorder) == "move input1, box input2, align object1 input1"
  expect recorder.recording("m").inputs == [8, 4]
}

test "a call whose guide had the label's identifier isn't taken to have deleted the label" {
  var recorder = recorded([command("label", [2], [1]), command("delete", [2]), center(4, guide: 1)])
  recorder.undo()
  recorder.undo([(1, 3)])
  recorder.redo()
  recorder.redo()
  recorder.record(command("fill", [4]))
  recorder.undo([(4, 3)])
  recorder.record_without_undo(:command("export"), [3])
  recorder.undo([(3, 5)])
  expect recorder.recording("m").inputs == [2, 5]
}

// Says why there's no macro, if there isn't.
fn refusal(recorder: Recorder<Text, Int>) -> Text? {
  _ = recorder.recording("m") catch error { return "{error}" }
  none
}

fn unclear_at(step: Int) -> Text { "an undo left it unclear which object step {step} means" }

// Deletes the valve, which is 2, and brings it back as 1.
fn renumber_valve(edit recorder: Recorder<Text, Int>) {
  recorder.record(deletion([2]))
  recorder.undo([(2, 1)])
}

test "an export is refused if an undo from before the recording may have meant its object" {
  var recorder = recorded([])
  recorder.record_without_undo(:command("export"), [2])
  renumber_valve(edit recorder)
  recorder.undo([(1, 2)])
  recorder.record(command("fill", [1]))
  expect refusal(recorder) == unclear_at(1)
}

test "so is an undone step on that object, but only if it's redone" {
  var recorder = recorded([command("fill", [2])])
  renumber_valve(edit recorder)
  recorder.undo()
  recorder.undo([(1, 2)])

  var redone = copy recorder
  redone.redo()
  redone.redo()
  redone.record(command("bold", [1]))
  expect refusal(redone) == unclear_at(1)

  recorder.record(command("bold", [1]))
  recording = recorder.recording("m")
  expect steps(recorder) == "bold input1" and recording.inputs == [1] and recording.gone.is_empty()
}

test "there's no doubt about an object that no earlier undo gave a new identifier" {
  var recorder = recorded([])
  recorder.record_without_undo(:command("export"), [2])
  if each(false, true) { recorder.undo([(2, 2)]) }
  recorder.undo([(2, 5)])
  recorder.record(command("fill", [5]))
  expect steps(recorder) == "export input1, fill input1" and recorder.recording("m").inputs == [5]
}

test "the refusal names the first step that came before that undo and uses the object" {
  var recorder = recorded([command("move", [8]), command("fill", [2]), command("bold", [2])])
  renumber_valve(edit recorder)
  for _ in 0..3 { recorder.undo() }
  recorder.undo([(1, 2)])
  recorder.record_without_undo(:command("export"), [1, 2])
  for _ in 0..4 { recorder.redo() }
  expect recorder.recording("m") fails UnclearObject { step: 2 }

  // The user can undo those steps, and go on.
  for _ in 0..2 { recorder.undo() }
  expect steps(recorder) == "export input1 input2, move input3"
  expect recorder.recording("m").inputs == [1, 2, 8]
}

test "scratch work on an object that's in doubt is dropped, with no refusal" {
  var recorder = recorded([Report { ..command("duplicate", [2], [9]), only_read: [2] }])
  renumber_valve(edit recorder)
  recorder.undo()
  recorder.undo([(1, 2)])
  recorder.redo()
  recorder.redo()
  expect refusal(recorder) == unclear_at(1)

  recorder.record(deletion([9]))
  expect steps(recorder) == ""
}

test "either identifier of an unclear pair can be put in doubt again" {
  var recorder = recorded([])
  renumber_valve(edit recorder)
  recorder.undo([(1, 2)])
  id = each(1, 2)
  recorder.record_without_undo(:command("export"), [id])
  expect refusal(recorder) is none

  recorder.undo([(id, 3)])
  expect refusal(recorder) == unclear_at(1)
}

test "an object isn't in doubt over an identifier that it has given up" {
  var recorder = recorded([])
  recorder.record_without_undo(:command("export"), [2])
  renumber_valve(edit recorder)
  recorder.redo()
  recorder.undo([(1, 4)])
  recorder.undo([(1, 2)])
  expect recorder.recording("m").inputs == [4]
}

test "a redo doesn't give a guide the identifier of an object that's in doubt" {
  var recorder = recorded([center(5, guide: 1)])
  renumber_valve(edit recorder)
  recorder.undo()
  recorder.undo([(1, 2)])
  recorder.redo()
  recorder.redo()
  recorder.record(command("fill", [1]))
  expect steps(recorder) == "center input1, fill input2"
}

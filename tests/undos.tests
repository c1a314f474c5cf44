// Recordings in which an undo does more than take back the latest report.

import macros { Host, Library, Recorder, Replay, Report }

fn command(action: Str, used: [Int], created: [Int] = []) -> Report<Text, Int> {
  Report { operation: :command(action), used, created }
}

fn deletion(deleted: [Int]) -> Report<Text, Int> {
  Report { ..command("delete", deleted), deleted }
}

fn recorded(reports: [Report<Text, Int>]) -> Recorder<Text, Int> {
  var recorder = Recorder<Text, Int>.new()
  for report in reports { recorder.record(report) }
  recorder
}

// A host has no way to pass the pairs on yet.
fn undo_with(edit recorder: Recorder<Text, Int>, _returned: [(Int, Int)]) { recorder.undo() }

// The macro's steps, as in "box input1, fill object1".
fn steps(recorder: Recorder<Text, Int>) -> Text {
  recorder.recording("m").macro.steps
    .map(step => match step.operation {
      :command(name) | :call(name) => "{name} {step.used.join(" ")}"
    })
    .join(", ")
}

type Journal { commands: List<Text> = [] }

Journal is Host {
  Action = Text
  Id = Int

  fn begin(edit self) {}
  fn commit(edit self) {}
  fn roll_back(edit self) { panic("nothing fails here") }

  fn apply(edit self, action: Text, used: [Int]) -> List<Int> {
    @commands.push("{action} {used[0]}")
    if action == "box" { [50] } else { [] }
  }
}

test "a box that comes back under a new identifier is still the macro's own" {
  var recorder = recorded([command("box", [1], [10]), deletion([10])])
  undo_with(edit recorder, [(10, 20)])
  recorder.record(command("fill", [20]))
  recording = recorder.recording("m")
  expect steps(recorder) == "box input1, fill object1"
  expect recording.inputs == [1] and recording.macro.results == ["object1"]

  var journal = Journal {}
  _ = journal.run_replay(Replay.new(Library.of([recording.macro]), "m", recording.targets(1, [2])))
  expect journal.commands == ["box 2", "fill 50"]

  recorder.undo()
  recorder.undo()
  expect steps(recorder) == "" and recorder.recording("m").inputs.is_empty()
}

test "two objects may trade identifiers" {
  var recorder =
    recorded([command("box", [1], [10]), command("label", [10], [11]), deletion([10, 11])])
  undo_with(edit recorder, [(10, 11), (11, 10)])
  recorder.record(command("bold", [10]))
  expect steps(recorder) == "box input1, label object1, bold object2"
  expect recorder.recording("m").macro.results == ["object1", "object2"]
}

test "an input may come back under the identifier of scratch work" {
  circle = Report { ..command("circle", [1], [10]), only_read: [1] }
  var recorder = recorded([command("move", [1, 5]), circle, deletion([10]), deletion([5])])
  undo_with(edit recorder, [(5, 10)])
  recorder.record(command("lock", [10]))
  recording = recorder.recording("m")
  expect steps(recorder) == "move input1 input2, lock input2"
  expect recording.inputs == [1, 10] and recording.targets(1, [2, 3]) == [[2, 10], [3, 10]]

  // This time, 10 is the circle, since that's what came back. The layer keeps its identifier.
  recorder.undo()
  undo_with(edit recorder, [(10, 30)])
  recorder.record(command("align", [30, 10]))
  expect steps(recorder) == "move input1 input2, circle input1, align object1 input2"
  expect recorder.recording("m").inputs == [1, 10]
}

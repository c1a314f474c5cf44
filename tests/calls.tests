// Recordings in which the user runs a macro that doesn't hand back all that it creates.

import macros { Host, Library, Macro, NotAResult, Recorder, Replay, Report, Step }
import ./hosts { Journal }
import ./reports { command, deletion, pass_on, recorded, step }

fn tag() -> Macro<Text> {
  steps = [step("box", ["shape"], ["box"]), step("label", ["shape"], ["label"])]
  Macro { name: "tag", parameters: ["shape"], steps, results: ["box"] }
}

// The user runs tag on shape 1, and it makes box 10 and label 11.
fn run_tag() -> Report<Text, Int> {
  Report { operation: :call("tag"), used: [1], created: [10], also_created: [11] }
}

fn call_tag() -> Step<Text> {
  Step { operation: :call("tag"), used: ["input1"], created: ["object1"] }
}

test "using the label is refused, and the user can undo that and go on" {
  var recorder = recorded([run_tag(), command("bold", [11])])
  expect recorder.recording("m") fails NotAResult { step: 1, callee: some("tag") }

  recorder.undo()
  recorder.record(command("fill", [10]))
  recording = recorder.recording("m")
  expect recording.macro.steps == [call_tag(), step("fill", ["object1"])]
  expect recording.inputs == [1]

  var journal = Journal { next_id: 20 }
  library = Library.of([tag(), recording.macro])
  var replay = Replay.new(library, "m", recording.targets(1, [2]))
  outcomes = journal.run_replay(edit replay)
  expect journal.commands == ["box 2", "label 2", "fill 20"]
  expect outcomes == [:applied([20])]
}

test "only reading the label is refused too" {
  recorder = recorded([run_tag(), Report { ..command("align", [5, 11]), only_read: [11] }])
  expect recorder.recording("m") fails NotAResult { step: 1, callee: some("tag") }
}

test "scratch work that read the label is dropped, with no refusal" {
  duplicate = Report { ..command("duplicate", [11], [12]), only_read: [11] }
  recording = recorded([run_tag(), duplicate, deletion([12])]).recording("m")
  expect recording.macro.steps == [call_tag()] and recording.inputs == [1]
}

test "the label may be deleted along with the box" {
  recording = recorded([run_tag(), deletion([10], along: [11])]).recording("m")
  expect recording.macro.steps == [call_tag(), step("delete", ["object1"])]
  expect recording.inputs == [1] and recording.macro.results.is_empty()
}

test "an undone call has no hold on its label's identifier" {
  var recorder = recorded([run_tag()])
  recorder.undo()
  recorder.record(command("circle", [1], [11]))
  recorder.record(command("fill", [11]))
  recording = recorder.recording("m")
  expect recording.macro.steps
    == [step("circle", ["input1"], ["object1"]), step("fill", ["object1"])]
  expect recording.inputs == [1]
}

test "the label isn't taken for the outside object that had its identifier" {
  recorder = recorded([deletion([11]), run_tag(), command("bold", [11])])
  expect recorder.recording("m") fails NotAResult { step: 2, callee: some("tag") }
}

test "the label isn't scratch work, since a replay would still make it" {
  expect recorded([run_tag(), deletion([11])]).recording("m") fails NotAResult { step: 1, .. }
  recorder = recorded([run_tag(), command("bold", [11]), deletion([10], along: [11])])
  expect recorder.recording("m") fails NotAResult { step: 1, .. }
}

test "a refusal counts scratch steps, and names the first use and the macro that made the object" {
  frame = Report<Text, Int> { operation: :call("frame"), used: [11] }
  reports = [command("dot", [], [9]), deletion([9]), run_tag(), frame, command("bold", [11])]
  expect recorded(reports).recording("m") fails NotAResult { step: 3, callee: some("tag") }
}

test "a result may be listed among the other objects too" {
  recorder = recorded([Report { ..run_tag(), also_created: [10, 11] }, command("fill", [10])])
  expect recorder.recording("m").macro.steps == [call_tag(), step("fill", ["object1"])]
}

test "a label that isn't reported is taken for an outside object" {
  recorder = recorded([Report { ..run_tag(), also_created: [] }, command("bold", [11])])
  expect recorder.recording("m").inputs == [1, 11]
}

test "an object that a call hands straight back isn't a result once it's deleted" {
  macro = recorded([command("dot", [], [5]), pass_on(5), deletion([5])]).recording("m").macro
  expect macro.steps.map(kept => kept.used) == [[], ["object1"], ["object2"]]
  expect macro.results.is_empty()
}

test "an object that a call hands straight back is only one result" {
  expect recorded([command("dot", [], [5]), pass_on(5)]).recording("m").macro.results == ["object2"]
}

test "an object that a call hands back twice isn't a result once it's deleted" {
  twice = Report { ..run_tag(), created: [10, 10] }
  expect recorded([twice, deletion([10])]).recording("m").macro.results.is_empty()
}

test "scratch work is dropped even if a call borrows its identifier for a while" {
  duplicate = Report { ..command("duplicate", [2], [12]), only_read: [2] }
  tag_with_guide = Report { ..run_tag(), also_created: [11, 12], deleted: [12] }
  recording = recorded([duplicate, deletion([12]), tag_with_guide]).recording("m")
  expect recording.inputs == [1]
  expect recording.macro.steps == [call_tag()]
}

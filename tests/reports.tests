// Reports, steps and recorders for the other tests. An action is a word, such as "box".

import macros { Recorder, Report, Step }

pub fn command(action: Str, used: [Int], created: [Int] = []) -> Report<Text, Int> {
  Report { operation: :command(action), used, created }
}

// A delete of the `used` objects. It lists those in `along` as deleted too, but doesn't use them.
pub fn deletion(used: [Int], along: [Int] = []) -> Report<Text, Int> {
  Report { ..command("delete", used), deleted: used + along }
}

// A call that hands back the object that it was given.
pub fn pass_on(object: Int) -> Report<Text, Int> {
  Report { operation: :call("pass on"), used: [object], created: [object] }
}

// A run of a macro that draws a guide, aligns the shape to it and deletes the guide.
pub fn center(shape: Int, guide: Int) -> Report<Text, Int> {
  Report { operation: :call("center"), used: [shape], also_created: [guide], deleted: [guide] }
}

pub fn step(action: Str, used: [Text], created: [Text] = []) -> Step<Text> {
  Step { operation: :command(action), used, created }
}

pub fn recorded(reports: [Report<Text, Int>]) -> Recorder<Text, Int> {
  var recorder = Recorder<Text, Int>.new()
  for report in reports { recorder.record(report) }
  recorder
}

// The macro's steps, as in "box input1, fill object1".
pub fn steps_of(recorder: Recorder<Text, Int>) -> Text {
  recorder.recording("m").macro.steps
    .map(step => match step.operation {
      :command(name) | :call(name) => "{name} {step.used.join(" ")}"
    })
    .join(", ")
}

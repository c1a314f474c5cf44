import system { FakeLog, FakeStdout }

test "the undone step is left out, and the locked valve leaves nothing behind until its retry" {
  var stdout = FakeStdout.new()
  code = with Console = edit stdout, Log = FakeLog.new() { main() }
  expect code == 0

  printed = stdout.out.utf8_lossy()
  expect not printed.contains("red")

  // There are 45 objects before the replay, and each finished valve adds three.
  expect printed.lines().last_items(16) == [
    "valve 13 was rolled back: step 1 of warning: step 8 of labeled box: it's locked",
    "39 valves are done. The last two have:",
    "  #156 box around #40, padded by 8, cream, radius 4",
    `  #157 label "Close V-39", bold, on top of #156, amber`,
    "  #158 group of #40 #156 #157, in #0",
    "  #159 box around #41, padded by 8, cream, radius 4",
    `  #160 label "Close V-40", bold, on top of #159, amber`,
    "  #161 group of #41 #159 #160, in #0",
    "Unlocking valve 13, and retrying.",
    "40 valves are done. The last two have:",
    "  #159 box around #41, padded by 8, cream, radius 4",
    `  #160 label "Close V-40", bold, on top of #159, amber`,
    "  #161 group of #41 #159 #160, in #0",
    "  #162 box around #14, padded by 8, cream, radius 4",
    `  #163 label "Close V-13", bold, on top of #162, amber`,
    "  #164 group of #14 #162 #163, in #0",
  ]
}

// Makes a box, a label and a group, and hands back only the group.
fn warning_macro() -> Macro<Action> {
  Macro {
    name: "warning",
    parameters: ["shape"],
    steps: [
      Step { operation: :command(:draw_box), used: ["shape"], created: ["box"] },
      Step { operation: :command(:add_label), used: ["shape"], created: ["label"] },
      Step { operation: :command(:group), used: ["shape", "box", "label"], created: ["group"] },
    ],
    results: ["group"],
  }
}

// Records running the macro on a tank and padding the new label, and repeats that on three valves.
fn pad_warnings(edit canvas: Canvas, warning: Macro<Action>) {
  valves = List.filled_by(3, _ => canvas.add("valve"))
  tank = canvas.add("tank")
  var library = Library.of([warning]), recorder = Recorder<Action, Int>.new()

  var on_tank = Replay.new(library, "warning", [[tank]])
  outcomes = canvas.run_replay(edit on_tank)
  :applied(created) = outcomes[0] else panic("nothing is locked")
  (box, label, group) = (tank + 1, tank + 2, tank + 3)
  also_created = [box, label, group].filter(id => not created.has(id))
  recorder.record(Report { operation: :call("warning"), used: [tank], created, also_created })
  _ = perform(edit canvas, edit recorder, :pad(2), [label])

  recording = recorder.recording("padded")
  library.define(recording.macro)
  var replay = Replay.new(library, "padded", recording.targets(tank, valves))
  _ = canvas.run_replay(edit replay)
}

fn Canvas.labels(self) -> List<Text> {
  @objects.map(object => object.description).filter(text => text.starts_with("label"))
}

test "a replay leaves alone the label that a macro made during the recording" {
  var canvas = Canvas {}
  expect pad_warnings(edit canvas, warning_macro()) fails macros.NotAResult {
    step: 1,
    callee: some("warning"),
  }

  expect canvas.labels() == [`label "tank", padded by 2`]
}

test "once the macro hands back its label, each valve's own label is padded" {
  var canvas = Canvas {}
  pad_warnings(edit canvas, Macro { ..warning_macro(), results: ["label", "group"] })
  expect canvas.labels()
    == ["tank", "valve", "valve", "valve"].map(shape => "label \"{shape}\", padded by 2")
}

fn report(action: Str, used: [Int], created: [Int]) -> Report<Text, Int> {
  Report { operation: :command(action), used, created }
}

fn step(action: Str, used: [Text], created: [Text]) -> Step<Text> {
  Step { operation: :command(action), used, created }
}

test "outside objects become parameters, and created ones are reconnected" {
  recording = Recording.of("m", [
    report("box", [7], [20]),
    report("label", [20, 3], [21, 22]),
    report("align", [22, 7, 7], []),
  ])

  expect recording.inputs == [7, 3]
  expect recording.macro == Macro {
    name: "m",
    parameters: ["input1", "input2"],
    steps: [
      step("box", ["input1"], ["object1"]),
      step("label", ["object1", "input2"], ["object2", "object3"]),
      step("align", ["object3", "input1", "input1"], []),
    ],
    results: ["object1", "object2", "object3"],
  }
}

test "a reused identifier stands for the newest object" {
  recording = Recording.of("m", [report("replace", [1], [1]), report("paint", [1], [])])
  expect recording.macro.steps
    == [step("replace", ["input1"], ["object1"]), step("paint", ["object1"], [])]
}

test "a macro that the user ran is recorded as a call" {
  call = Report<Text, Int> { operation: :call("frame"), used: [1], created: [2] }
  expect Recording.of("m", [call]).macro.steps
    == [Step { operation: :call("frame"), used: ["input1"], created: ["object1"] }]
}

type FewIds = Int where 0 <= it <= 4

test "whatever is reported, the macro is well wired" (reports: List<Report<Bool, FewIds>>) {
  recording = Recording.of("m", reports)
  expect recording.macro.check_wiring() succeeds
  expect recording.inputs.size == recording.macro.parameters.size
}

test "targets replace one input and keep the others" {
  recording = Recording.of("m", [report("box", [3, 7], [20])])
  expect recording.targets(7, [8, 9]) == [[3, 8], [3, 9]]
  expect recording.targets(20, [8]) fails NotAnInput {}
}

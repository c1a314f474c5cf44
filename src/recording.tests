fn report(action: Str, used: [Int], created: [Int]) -> Report<Text, Int> {
  Report { operation: :command(action), used, created }
}

fn step(action: Str, used: [Text], created: [Text]) -> Step<Text> {
  Step { operation: :command(action), used, created }
}

test "outside objects become parameters, and created ones are reconnected" {
  recording = Recording.of("m", [
    report("box", [7], [20]),
    report("label", [20, 3], [21, 22]),
    report("align", [22, 7, 7], []),
  ])

  expect recording.inputs == [7, 3]
  expect recording.macro == Macro {
    name: "m",
    parameters: ["input1", "input2"],
    steps: [
      step("box", ["input1"], ["object1"]),
      step("label", ["object1", "input2"], ["object2", "object3"]),
      step("align", ["object3", "input1", "input1"], []),
    ],
    results: ["object1", "object2", "object3"],
  }
}

test "a reused identifier stands for the newest object" {
  recording = Recording.of("m", [report("replace", [1], [1]), report("paint", [1], [])])
  expect recording.macro.steps
    == [step("replace", ["input1"], ["object1"]), step("paint", ["object1"], [])]
}

test "a macro that the user ran is recorded as a call" {
  call = Report<Text, Int> { operation: :call("frame"), used: [1], created: [2] }
  expect Recording.of("m", [call]).macro.steps
    == [Step { operation: :call("frame"), used: ["input1"], created: ["object1"] }]
}

type FewIds = Int where 0 <= it <= 4

test "whatever is reported, the macro is well wired" (reports: List<Report<Bool, FewIds>>) {
  recording = Recording.of("m", reports)
  expect recording.macro.check_wiring() succeeds
  expect recording.inputs.size == recording.macro.parameters.size

  // An input was used before anything with its identifier had been created.
  for input in recording.inputs {
    first_use = reports.find_where(each_report => each_report.used.has(input)) else panic("unused")
    expect not reports[..first_use].any(earlier => earlier.created.has(input))
  }
}

test "targets replace one input and keep the others" {
  recording = Recording.of("m", [report("box", [3, 7], [20])])
  expect recording.targets(7, [8, 9]) == [[3, 8], [3, 9]]
  expect recording.targets(20, [8]) fails NotAnInput {}
}

fn deletion(deleted: [Int]) -> Report<Text, Int> {
  Report { operation: :command("delete"), used: deleted[..1], deleted }
}

fn kept_actions(reports: [Report<Text, Int>]) -> Text {
  Recording.of("m", reports).macro.steps
    .map(kept => match kept.operation {
      :command(action) | :call(action) => action
    })
    .join(" ")
}

test "scratch work is left out, and so are the inputs that only it read" {
  recording = Recording.of("m", [
    Report { ..report("duplicate", [2], [10]), only_read: [2] },
    report("label", [10], [11]),
    report("box", [1], [12]),
    deletion([10, 11]),
  ])

  expect recording.inputs == [1] and recording.macro.results == ["object1"]
  expect recording.macro.steps == [step("box", ["input1"], ["object1"])]
}

test "a temporary object that affected another is kept, but isn't a result" {
  reports = [
    report("ruler", [], [10]),
    Report { ..report("guide", [10], [11]), only_read: [10] },
    report("move", [11], []),
    Report { ..report("align", [1, 11], []), only_read: [11] },
    deletion([11]),
    deletion([10]),
  ]

  expect kept_actions(reports) == "ruler guide move align delete delete"
  expect Recording.of("m", reports).macro.results.is_empty()
}

test "a step is assumed to change what it uses" {
  expect kept_actions([report("split", [1], [10]), deletion([10])]) == "split delete"
}

test "a step with effects that can't be followed is kept" {
  effect = each(
    Report { ..report("export", [10], []), has_other_effects: true },
    Report { ..report("export", [10], []), only_read: [10] },
    Report<Text, Int> { operation: :call("export"), used: [10] },
  )

  expect kept_actions([report("box", [], [10]), effect, deletion([10])]) == "box export delete"
}

test "deleting an outside object is kept, even if it only went along with another" {
  expect kept_actions([deletion([1])]) == "delete"
  reports = [report("box", [], [10]), deletion([10, 1])]
  expect kept_actions(reports) == "box delete" and Recording.of("m", reports).inputs.is_empty()
}

test "an object that's brought back isn't scratch work, or an input" {
  reports = [report("box", [], [10]), deletion([10]), report("restore", [10], [])]
  expect kept_actions(reports) == "box delete restore"
  expect Recording.of("m", reports).inputs.is_empty()
}

test "a new object doesn't rescue the scratch work that had its identifier" {
  expect kept_actions([report("box", [], [10]), deletion([10]), report("dot", [], [10])]) == "dot"
}

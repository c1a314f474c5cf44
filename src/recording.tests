import /tests/reports { command, deletion, step }

test "outside objects become parameters, and created ones are reconnected" {
  recording = Recording.of("m", [
    command("box", [7], [20]),
    command("label", [20, 3], [21, 22]),
    command("align", [22, 7, 7]),
  ])

  expect recording.inputs == [7, 3]
  expect recording.macro == Macro {
    name: "m",
    parameters: ["input1", "input2"],
    steps: [
      step("box", ["input1"], ["object1"]),
      step("label", ["object1", "input2"], ["object2", "object3"]),
      step("align", ["object3", "input1", "input1"]),
    ],
    results: ["object1", "object2", "object3"],
  }
}

test "a reused identifier stands for the newest object" {
  recording = Recording.of("m", [command("replace", [1], [1]), command("paint", [1])])
  expect recording.macro.steps
    == [step("replace", ["input1"], ["object1"]), step("paint", ["object1"])]
}

test "a macro that the user ran is recorded as a call" {
  call = Report<Text, Int> { operation: :call("frame"), used: [1], created: [2] }
  expect Recording.of("m", [call]).macro.steps
    == [Step { operation: :call("frame"), used: ["input1"], created: ["object1"] }]
}

type FewIds = Int where 0 <= it <= 4

// The same reports, as if each step had handed back all that it created.
fn handing_back_all<Action: Owned + Copy>(
  reports: [Report<Action, FewIds>],
) -> List<Report<Action, FewIds>> {
  reports.map(one => Report { ..one, created: one.also_created + one.created, also_created: [] })
}

test "whatever is reported, the macro is well wired" (drawn: List<Report<Bool, FewIds>>) {
  reports = handing_back_all(drawn)
  recording = Recording.of("m", reports)
  expect recording.macro.check_wiring() succeeds
  expect recording.inputs.size == recording.macro.parameters.size

  // An input was used before anything with its identifier had been created.
  for input in recording.inputs {
    first_use = reports.find_where(each_report => each_report.used.has(input)) else panic("unused")
    expect not reports[..first_use].any(earlier => earlier.created.has(input))
  }
}

// Names each created object after the place where it's created.
fn with_plain_names(macro: Macro<Text>) -> Macro<Text> {
  var renamed = copy macro
  for at, maker in macro.steps {
    for place, name in maker.created { _ = renamed.rename_object(name, "{at}.{place}") }
  }

  renamed
}

fn refusal_of(reports: [Report<Text, FewIds>]) -> NotAResult? {
  _ = Recording.of("m", reports) catch refusal { return refusal }
  none
}

test "an object that isn't handed back is refused at its first use, or else changes nothing" (
  drawn: List<Report<Text, FewIds>>,
) {
  // Each step is named after its report's position.
  var reports = copy drawn
  for at, edit one in reports {
    one.operation = if one.operation is :call(_) { :call("{at}") } else { :command("{at}") }
  }

  var expected = Recording.of("m", handing_back_all(reports)), withheld = Map<Text, Text?>()
  for edit kept in expected.macro.steps {
    at = reports.find_where(one => one.operation == kept.operation) else panic("not reported")
    if kept.used.first_where(name => withheld.has(name)) is some(name) {
      refusal = NotAResult { step: at, callee: withheld[name] }
      expect refusal_of(reports) == refusal
      return
    }

    for _ in reports[at].also_created {
      withheld[kept.created.remove(0)] = if kept.operation is :call(callee) { callee } else { none }
    }
  }

  expected.macro.results.retain(name => not withheld.has(name))
  recording = Recording.of("m", reports)
  expect recording.macro.check_wiring() succeeds
  expect recording.inputs == expected.inputs
  expect with_plain_names(recording.macro) == with_plain_names(expected.macro)
}

test "targets replace one input and keep the others" {
  recording = Recording.of("m", [command("box", [3, 7], [20])])
  expect recording.targets(7, [8, 9]) == [[3, 8], [3, 9]]
  expect recording.targets(20, [8]) fails NotAnInput {}
}

fn kept_actions(reports: [Report<Text, Int>]) -> Text {
  Recording.of("m", reports).macro.steps
    .map(kept => match kept.operation {
      :command(action) | :call(action) => action
    })
    .join(" ")
}

test "scratch work is left out, and so are the inputs that only it read" {
  recording = Recording.of("m", [
    Report { ..command("duplicate", [2], [10]), only_read: [2] },
    command("label", [10], [11]),
    command("box", [1], [12]),
    deletion([10], along: [11]),
  ])

  expect recording.inputs == [1] and recording.macro.results == ["object1"]
  expect recording.macro.steps == [step("box", ["input1"], ["object1"])]
}

test "a temporary object that affected another is kept, but isn't a result" {
  reports = [
    command("ruler", [], [10]),
    Report { ..command("guide", [10], [11]), only_read: [10] },
    command("move", [11]),
    Report { ..command("align", [1, 11]), only_read: [11] },
    deletion([11]),
    deletion([10]),
  ]

  expect kept_actions(reports) == "ruler guide move align delete delete"
  expect Recording.of("m", reports).macro.results.is_empty()
}

test "a step is assumed to change what it uses" {
  expect kept_actions([command("split", [1], [10]), deletion([10])]) == "split delete"
}

test "a step with effects that can't be followed is kept" {
  effect = each(
    Report { ..command("export", [10]), has_other_effects: true },
    Report { ..command("export", [10]), only_read: [10] },
    Report<Text, Int> { operation: :call("export"), used: [10] },
  )

  expect kept_actions([command("box", [], [10]), effect, deletion([10])]) == "box export delete"
}

test "deleting an outside object is kept, even if it only went along with another" {
  expect kept_actions([deletion([1])]) == "delete"
  reports = [command("box", [], [10]), deletion([10], along: [1])]
  expect kept_actions(reports) == "box delete" and Recording.of("m", reports).inputs.is_empty()
}

test "an object that's brought back isn't scratch work, or an input" {
  reports = [command("box", [], [10]), deletion([10]), command("restore", [10])]
  expect kept_actions(reports) == "box delete restore"
  expect Recording.of("m", reports).inputs.is_empty()
}

test "a new object doesn't rescue the scratch work that had its identifier" {
  expect kept_actions([command("box", [], [10]), deletion([10]), command("dot", [], [10])]) == "dot"
}

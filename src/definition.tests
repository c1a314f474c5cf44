import json

fn labeled_box() -> Macro<Text> {
  Macro {
    name: "labeled box",
    parameters: ["shape"],
    steps: [
      Step { operation: :command("box"), used: ["shape"], created: ["box"] },
      Step { operation: :call("label"), used: ["box"], created: ["label"] },
      Step { operation: :command("align"), used: ["label", "shape"] },
    ],
    results: ["box"],
  }
}

test "a macro is well wired if each object exists before it's used" {
  expect labeled_box().check_wiring() succeeds
  expect Macro<Text> { name: "empty" }.check_wiring() succeeds
}

test "a step can't use what it or a later step creates" {
  var macro = labeled_box()
  macro.steps.swap(1, 2)
  expect macro.check_wiring() fails :used_before_created(1, "label")

  macro = labeled_box()
  macro.steps[0].used.push("box")
  expect macro.check_wiring() fails :used_before_created(0, "box")
}

test "a result has to exist" {
  expect Macro { ..labeled_box(), results: ["lid"] }.check_wiring() fails :unknown_result("lid")
}

test "two objects can't share a name" {
  var macro = labeled_box()
  macro.parameters.push(each("shape", "label"))
  expect macro.check_wiring() fails :duplicate_name(_)
}

test "a macro is saved as JSON that a person can edit" {
  saved = `{"name":"m","parameters":["a"],"steps":[{"operation":{"call":"n"},"used":["a"]}]}`
  expect json.decode<Macro<Text>>(saved).steps == [Step { operation: :call("n"), used: ["a"] }]
  expect json.decode<Macro<Text>>(json.encode(labeled_box())) == labeled_box()
}

test "strict decoding catches a misspelled field, and reads what was saved" {
  misspelled =
    each(`{"name":"m","step":[]}`, `{"name":"m","steps":[{"operation":{"call":"n"},"use":["a"]}]}`)
  expect json.decode<Macro<Text>>(misspelled) succeeds
  expect json.decode_strict<Macro<Text>>(misspelled) fails _
  expect json.decode_strict<Macro<Text>>(json.encode(labeled_box())) == labeled_box()
}

test "an object is renamed everywhere" {
  var macro = labeled_box()
  expect macro.rename_object("box", "frame") and macro.rename_object("shape", "photo")
  expect macro.parameters == ["photo"] and macro.results == ["frame"]
  expect macro.steps.map(step => step.used) == [["photo"], ["frame"], ["label", "photo"]]
  expect macro.steps.map(step => step.created) == [["frame"], ["label"], []]
}

test "a rename can't merge two objects" {
  var macro = labeled_box()
  expect macro.rename_object("box", each("shape", "label")) fails :duplicate_name(_)
  expect macro.rename_object("box", "box") and not macro.rename_object("lid", "top")
  expect macro == labeled_box()
}

test "removing a step removes just what depends on it" {
  var macro = labeled_box()
  macro.steps.push(Step { operation: :command("paint"), used: ["shape"] })
  (position, removed, results) =
    each<(Size, List<Int>, List<Text>)>((0, [0, 1, 2], []), (1, [1, 2], ["box"]), (2, [2], ["box"]))

  expect macro.remove_with_dependents(position) == removed
  expect macro.steps.size == 4 - removed.size and macro.results == results
  expect macro.steps.last()?.operation == :command("paint")
  expect macro.check_wiring() succeeds
}

fn box() -> Step<Text> {
  Step { operation: :command("box"), used: ["s"], created: ["b"] }
}

fn fill() -> Step<Text> { Step { operation: :command("fill"), used: ["b"] } }

fn boxing(take steps: List<Step<Text>>) -> Macro<Text> {
  Macro { name: "m", parameters: ["s"], steps, results: ["b"] }
}

test "either copy of a pasted step can be removed by itself" {
  var macro = boxing([box(), box(), fill()])
  position = each<Size>(1, 0)
  expect macro.remove_with_dependents(position) == [position]
  expect macro == boxing([box(), fill()])
}

test "a later copy supplies the result, but not the steps before it" {
  var macro = boxing([box(), fill(), box()])
  expect macro.remove_with_dependents(0) == [0, 1]
  expect macro == boxing([box()])
}

// Its parameter and its setting have the same name.
fn captioned(default: Str = "Pump") -> Macro<Text> {
  values = Map<Text, Value>.of_pairs([("text", :setting("caption")), ("tip", :fixed("caption"))])
  Macro {
    name: "m",
    parameters: ["caption"],
    settings: Map.of_pairs([("caption", default)]),
    steps: [Step { operation: :command("label"), used: ["caption"], values }],
  }
}

test "a value can't refer to a setting that its macro lacks, even if an object has that name" {
  expect captioned().check_wiring() succeeds
  expect Macro { ..captioned(), settings: Map() }.check_wiring() fails :unknown_setting(
    0,
    "caption",
  )
}

test "renaming an object and removing a step leave the settings alone" {
  var macro = captioned()
  expect macro.rename_object("caption", "shape") and macro.steps[0].used == ["shape"]
  expect macro.settings == captioned().settings
  expect macro.steps[0].values == captioned().steps[0].values

  expect macro.remove_with_dependents(0) == [0]
  expect macro.settings == captioned().settings
}

test "values and settings survive JSON" (drawn: Text) {
  for default in [drawn, "", "a \"quote\",\na newline and é"] {
    var macro = captioned(default)
    macro.steps[0].values[default] = :fixed(default)
    expect json.decode_strict<Macro<Text>>(json.encode(macro)) == macro
  }
}

test "values and settings are JSON objects, in which a name can't come twice" {
  saved = json.encode(captioned())
  expect saved.contains(`"settings":{"caption":"Pump"}`)
  expect saved.contains(`"values":{"text":{"setting":"caption"},"tip":{"fixed":"caption"}}`)

  (from, to) = each((`"tip"`, `"text"`), (`"Pump"`, `"Pump","caption":"Valve"`))
  expect json.decode_strict<Macro<Text>>(saved.replace(from, to)) fails _
}

test "a macro that was saved before there were settings still loads strictly" {
  saved = `{"name":"m","parameters":["s"],"steps":[{"operation":{"command":"box"},`
    + `"used":["s"],"created":["b"]}],"results":["b"]}`
  macro = json.decode_strict<Macro<Text>>(saved)
  expect macro == boxing([box()]) and macro.settings.is_empty()
}

// Macros whose commands carry values, from the recording to the replay.

import macros { Host, HostError, Library, Macro, Recorder, Replay, Report, Step, Target, Value }
import ./hosts { Journal }

fn texts(take pairs: List<(Text, Text)>) -> Map<Text, Text> { Map.of_pairs(pairs) }

fn commands_of(take replay: Replay<Text, Int>) -> List<Text> {
  var journal = Journal {}
  _ = journal.run_replay(edit replay)
  journal.commands
}

fn replayed(macro: Macro<Text>) -> List<Text> {
  commands_of(Replay.new(Library.of([macro]), macro.name, [[2]]))
}

// A box, a label and an export, after a fill was undone.
fn pump_recorder() -> Recorder<Text, Int> {
  var recorder = Recorder<Text, Int>.new()
  values = texts([("text", "Pump"), ("tip", "Pump")])
  recorder.record(Report { operation: :command("box"), used: [1], created: [10] })
  recorder.record(Report { operation: :command("label"), values, used: [10], created: [11] })
  recorder.record(Report {
    operation: :command("fill"),
    values: texts([("color", "red")]),
    used: [10],
  })

  recorder.record_without_undo(:command("export"), [10], texts([("file", "pump.png")]))
  recorder.undo()
  recorder
}

fn pump() -> Macro<Text> { pump_recorder().recording("m").macro }

test "a replay hands out the values that were recorded" {
  expect replayed(pump()) == ["box 2", "label 100 text=Pump tip=Pump", "export 100 file=pump.png"]

  var recorder = pump_recorder()
  recorder.redo()
  expect replayed(recorder.recording("m").macro)
    == ["box 2", "label 100 text=Pump tip=Pump", "fill 100 color=red", "export 100 file=pump.png"]
}

type PlainHost { requests: List<Text> = [] }

PlainHost is Host {
  Action = Text
  Id = Int

  fn begin(edit self) {}
  fn commit(edit self) { @requests.push("commit") }
  fn roll_back(edit self) { @requests.push("roll back") }

  fn apply(edit self, action: Text, _used: [Int]) -> List<Int> {
    @requests.push(action)
    [100]
  }
}

test "a host that takes no values doesn't run a command without them" {
  var host = PlainHost {}
  var replay = Replay.new(Library.of([pump()]), "m", [[2]])
  expect host.run_replay(edit replay) is [:failed(failure)]
    and "{failure}" == "step 2 of m: this host takes no values"
  expect host.requests == ["box", "roll back"]
}

fn pump_with_settings() -> Macro<Text> {
  var macro = pump()
  macro.make_setting(1, "text", "caption")
  macro.make_setting(2, "file", "path")
  macro
}

test "a value becomes its setting's default, and an equal one stays fixed" {
  macro = pump_with_settings()
  expect macro.settings == texts([("caption", "Pump"), ("path", "pump.png")])
  expect macro.steps[1].values.values() == [:setting("caption"), :fixed("Pump")]
  expect replayed(macro) == replayed(pump())
}

test "a setting needs a fixed value, which equals any default that it has" {
  var macro = pump_with_settings()
  expect macro.make_setting(1, "tip", "path") fails :different_default("path")
  expect macro.make_setting(1, "text", each("other", "caption")) fails :no_fixed_value(1, "text")
  expect macro.make_setting(0, "tip", "other") fails :no_fixed_value(0, "tip")
  expect macro.make_setting(3, "tip", "other") fails :no_fixed_value(3, "tip")
  expect macro == pump_with_settings()
}

test "removing a setting fixes every value that had joined it" {
  var macro = pump_with_settings()
  macro.make_setting(1, "tip", "caption")
  expect macro.remove_setting("caption") and macro.remove_setting("path")
  expect macro == pump()
  expect not macro.remove_setting("path") and macro == pump()
}

fn target(object: Int, take settings: List<(Text, Text)> = []) -> Target<Int> {
  Target { objects: [object], settings: texts(settings) }
}

fn start(take targets: List<Target<Int>>) -> Replay<Text, Int> {
  Replay.with_settings(Library.of([pump_with_settings()]), "m", targets)
}

test "each target gets its own values, even after one that fails" {
  valve = target(2, [("caption", "Valve"), ("path", "valve.png")])
  var journal = Journal { failing: each<Text?>(none, "export 100 file=valve.png") }
  var replay = start([valve, target(3), target(4, [("caption", "")])])
  outcomes = journal.run_replay(edit replay)
  expect outcomes.map(outcome => outcome is :applied(_)) == [journal.failing is none, true, true]
  expect journal.commands.chunks(3).map(commands => commands.join(", ")) == [
    "box 2, label 100 text=Valve tip=Pump, export 100 file=valve.png",
    "box 3, label 102 text=Pump tip=Pump, export 102 file=pump.png",
    "box 4, label 104 text= tip=Pump, export 104 file=pump.png",
  ]
}

test "a replay doesn't start if a target gives a setting that the macro lacks" {
  targets: List<Target<Int>> = [
    target(2, [("caption", "Valve")]),
    target(3),
    target(4, [("path", "a.png"), ("captoin", "")]),
    target(5, [("text", "Tank")]),
  ]

  expect start(targets) fails :unknown_setting(2, "captoin")
}

test "a target's setting goes to every value that has joined it" {
  var macro = pump_with_settings()
  macro.make_setting(1, "tip", "caption")
  replay = Replay.with_settings(Library.of([macro]), "m", [target(2, [("caption", "Valve")])])
  expect commands_of(replay)[1] == "label 100 text=Valve tip=Valve"
}

test "a target that's made from a recording may give any text" (text: Text) {
  settings = texts([("path", text)])
  targets =
    pump_recorder().recording("m").targets(1, [2]).map(objects => Target { objects, settings })
  expect commands_of(start(targets))[2] == "export 100 file={text}"
}

fn tag(default: Str = "Tag") -> Macro<Text> {
  values = Map<Text, Value>.of_pairs([("text", :setting("caption"))])
  Macro {
    name: "tag",
    parameters: ["shape"],
    settings: texts([("caption", default)]),
    steps: [Step { operation: :command("label"), used: ["shape"], created: ["label"], values }],
  }
}

fn trio() -> Macro<Text> {
  var steps = List.filled(3, Step<Text> { operation: :call("tag"), used: ["shape"] })
  steps[0].values["caption"] = :setting("caption")
  steps[1].values["caption"] = :fixed("caption")
  Macro { name: "trio", parameters: ["shape"], settings: texts([("caption", "Mine")]), steps }
}

fn labels_of(take replay: Replay<Text, Int>) -> List<Text> {
  commands_of(replay).map(command => copy command.trim_prefix("label 2 text="))
}

fn labels(library: Library<Text>, name: Str, take settings: List<(Text, Text)> = []) -> List<Text> {
  labels_of(Replay.with_settings(library, name, [target(2, settings)]))
}

test "a called macro gets what its call passes, or else its own default" {
  library = Library.of([tag(), trio()])
  expect labels(library, "trio", [("caption", "A")]) == ["A", "caption", "Tag"]
  expect labels(library, "trio") == ["Mine", "caption", "Tag"]
}

test "a new default reaches the callers, but not a replay that has started" {
  var library = Library.of([tag(), trio()])
  started = Replay<Text, Int>.new(library, "trio", [[2]])
  library.define(tag("New"))
  expect labels(library, "trio") == ["Mine", "caption", "New"]
  expect labels_of(started) == ["Mine", "caption", "Tag"]
}

test "a call can't pass a setting that its macro lacks, whichever of the two is saved" {
  var bare = tag()
  expect bare.remove_setting("caption")

  var library = Library.of([tag(), trio()])
  expect library.define(bare) fails :missing_setting("trio", 0, "tag", "caption")
  expect library.macros() == [tag(), trio()]

  library = Library.of([bare])
  expect library.define(trio()) fails :missing_setting("trio", 0, "tag", "caption")
  expect library.macros() == [bare]
  expect Library.of([trio(), bare]) fails :missing_setting("trio", 0, "tag", "caption")
}

test "a called macro's settings can be added to and reordered, and aren't its caller's" {
  var library = Library.of([tag(), trio()])
  for names in [["size", "caption"], ["caption", "size"]] {
    library.define(Macro { ..tag(), settings: Map.of(names, name => (name, "Tag")) })
    expect labels(library, "trio", [("caption", "A")]) == ["A", "caption", "Tag"]
    expect labels(library, "trio", [("size", "9")]) fails :unknown_setting(0, "size")
  }
}

test "a value may join a setting that a caller passes, and then gets what's passed" {
  var macro = tag()
  macro.steps[0].values["tip"] = :fixed("Tag")
  var library = Library.of([macro, trio()])
  expect labels(library, "trio") == ["Mine tip=Tag", "caption tip=Tag", "Tag tip=Tag"]

  macro.make_setting(0, "tip", "caption")
  library.define(macro)
  expect labels(library, "trio") == ["Mine tip=Mine", "caption tip=caption", "Tag tip=Tag"]
}

test "a macro that refers to a setting which it lacks isn't saved" {
  var library = Library.of([tag(), trio()])
  expect library.define(Macro { ..tag(), name: "m", settings: Map() }) fails :bad_wiring(
    "m",
    :unknown_setting(0, "caption"),
  )
}

test "a recorded call passes just the settings that the user gave, and both edits work on those" {
  var recorder = Recorder<Text, Int>.new()
  recorder.record(Report { operation: :call("tag"), values: texts([("caption", "In")]), used: [1] })
  recorder.record(Report { operation: :call("tag"), used: [1] })
  var macro = recorder.recording("m").macro
  var library = Library.of([tag(), macro])
  expect labels(library, "m") == ["In", "Tag"]

  library.define(tag("New"))
  expect labels(library, "m") == ["In", "New"]

  macro.make_setting(0, "caption", "side")
  library.define(macro)
  expect labels(library, "m", [("side", "Out")]) == ["Out", "New"]
  expect macro.remove_setting("side") and macro == recorder.recording("m").macro
}

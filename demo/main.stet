// Builds one labeled box by hand on a small canvas, and repeats it around forty other shapes, each
// with a caption of its own. One is locked, so it's unlocked and retried.

import macros { Host, HostError, Library, Macro, Outcome, Recorder, Replay, Report, Step, Target }

// A command, without the identifiers of the objects that it works on, or the values that may
// differ between targets.
type Action =
  | draw_box
  | pad(Int)
  | fill(Text)
  | round_corners(Int)
  | add_label
  | set_bold
  | align_top
  | group
  | move_to_layer

data Object { description: Text, is_locked: Bool = false }

// An object's identifier is its position. A real editor would use its undo stack or a database
// transaction for the savepoint.
type Canvas { objects: List<Object> = [], savepoint: List<Object> = [] }

fn Canvas.add(edit self, description: Str) -> Int {
  @objects.push(Object { description })
  @objects.size - 1
}

Canvas is Host {
  Action = Action
  Id = Int

  fn begin(edit self) { @savepoint = @objects }
  fn commit(edit self) { @savepoint.clear() }
  fn roll_back(edit self) { @objects = replace(edit @savepoint, []) }

  fn apply(edit self, action: Action, used: [Int]) -> List<Int> {
    @apply_with_values(action, used, Map())
  }

  fn apply_with_values(
    edit self,
    action: Action,
    used: [Int],
    values: Map<Text, Text>,
  ) -> List<Int> {
    change = match action {
      :draw_box => return [@add("box around #{used[0]}")]
      :add_label => {
        text = values.get("text") else @objects[used[0]].description
        return [@add("label \"{text}\"")]
      }
      :group => {
        if used.any(id => @objects[id].is_locked) { fail HostError { reason: "it's locked" } }
        return [@add("group of {used.map(id => "#{id}").join(" ")}")]
      }
      :pad(points) => "padded by {points}"
      :fill(color) => color
      :round_corners(radius) => "radius {radius}"
      :set_bold => "bold"
      :align_top => "on top of #{used[1]}"
      :move_to_layer => "in #{used[1]}"
    }

    @objects[used[0]].description += ", {change}"
    []
  }
}

// Runs a command for the user, and reports it.
fn perform(
  edit canvas: Canvas,
  edit recorder: Recorder<Action, Int>,
  action: Action,
  used: [Int],
  values: Map<Text, Text> = Map(),
) -> List<Int> {
  created = canvas.apply_with_values(action, used, values)
  recorder.record(Report { operation: :command(action), values, used, created })
  created
}

fn build_by_hand(edit canvas: Canvas, shape: Int, layer: Int) -> Recorder<Action, Int> {
  var recorder = Recorder<Action, Int>.new()
  box = perform(edit canvas, edit recorder, :draw_box, [shape])[0]
  _ = perform(edit canvas, edit recorder, :pad(8), [box])

  // The user tries red, and undoes it.
  before_red = copy canvas.objects
  _ = perform(edit canvas, edit recorder, :fill("red"), [box])
  canvas.objects = before_red
  recorder.undo()

  _ = perform(edit canvas, edit recorder, :fill("cream"), [box])
  _ = perform(edit canvas, edit recorder, :round_corners(4), [box])
  label =
    perform(edit canvas, edit recorder, :add_label, [shape], Map.of_pairs([("text", "Pump")]))[0]
  _ = perform(edit canvas, edit recorder, :set_bold, [label])
  _ = perform(edit canvas, edit recorder, :align_top, [label, box])
  group = perform(edit canvas, edit recorder, :group, [shape, box, label])[0]
  _ = perform(edit canvas, edit recorder, :move_to_layer, [group, layer])
  recorder
}

fn print_macro(macro: Macro<Action>) {
  settings = macro.settings.map((name, default) => "{name} = \"{default}\"")
  Console.print("{macro.name}({(macro.parameters + settings).join(", ")})")
  for step in macro.steps {
    operation = match step.operation {
      :command(action) => "{action}"
      :call(name) => "call {name}"
    }

    values = step.values.map((name, value) => match value {
      :fixed(text) => "{name}: \"{text}\""
      :setting(setting) => "{name}: {setting}"
    })

    created = if step.created.is_empty() { "" } else { " -> {step.created.join(", ")}" }
    Console.print("  {operation} {(step.used + values).join(", ")}{created}")
  }
}

fn print_outcomes(canvas: Canvas, outcomes: [Outcome<Int>]) {
  for at, outcome in outcomes {
    if outcome is :failed(failure) { Console.print("valve {at + 1} was rolled back: {failure}") }
  }

  Console.print(
    "{outcomes.count(outcome => outcome is :applied(_))} valves are done. The last two have:"
  )
  for id in canvas.objects.size - 6..canvas.objects.size {
    Console.print("  #{id} {canvas.objects[id].description}")
  }
}

fn main() {
  var canvas = Canvas {}
  layer = canvas.add("layer")
  original = canvas.add("pump")
  shapes = List.filled_by(40, at => canvas.add("valve {at + 1}"))
  canvas.objects[shapes[12]].is_locked = true

  recording = build_by_hand(edit canvas, original, layer).recording("labeled box")
  var macro = copy recording.macro
  for at, name in ["shape", "layer"] { _ = macro.rename_object(macro.parameters[at], name) }
  for at, name in ["box", "label", "group"] { _ = macro.rename_object(macro.results[at], name) }

  // The fifth step's text was "Pump", which becomes the default.
  macro.make_setting(4, "text", "caption")

  // A second macro, written by hand, calls the first.
  warning = Macro<Action> {
    name: "warning",
    parameters: ["shape", "layer"],
    settings: Map.of_pairs([("notice", "Warning")]),
    steps: [
      Step {
        operation: :call("labeled box"),
        used: ["shape", "layer"],
        created: ["box", "label", "group"],
        values: Map.of_pairs([("caption", :setting("notice"))]),
      },
      Step { operation: :command(:fill("amber")), used: ["label"] },
    ],
    results: ["group"],
  }

  print_macro(macro)
  print_macro(warning)
  library = Library.of([macro, warning])
  var targets = recording.targets(original, shapes).map(objects => Target { objects })
  for at, edit target in targets { target.settings["notice"] = "Close V-{at + 1}" }
  var replay = Replay.with_settings(library, "warning", targets)
  canvas.finish_replay(edit replay)
  print_outcomes(canvas, replay.outcomes)

  Console.print("Unlocking valve 13, and retrying.")
  canvas.objects[shapes[12]].is_locked = false
  replay.retry()
  canvas.finish_replay(edit replay)
  print_outcomes(canvas, replay.outcomes)
}

// Replays of a command that makes other objects besides those that its step names.

import macros {
  Failure, Host, Library, Macro, Made, Outcome, Place, Recorder, Replay, Report, Step,
}
import ./hosts { Way, run }

// Gives each explode the next of its answers.
type Workshop { answers: List<Made<Int>>, commands: List<Text> = [] }

Workshop is Host {
  Action = Text
  Id = Int

  fn begin(edit self) {}
  fn commit(edit self) {}
  fn roll_back(edit self) { @commands.push("roll back") }

  fn apply(edit self, action: Text, used: [Int]) -> List<Int> {
    @apply_with_others(action, used, Map()).created
  }

  fn apply_with_others(
    edit self,
    action: Text,
    used: [Int],
    _values: Map<Text, Text>,
  ) -> Made<Int> {
    @commands.push("{action} {used[0]}")
    if action == "explode" { @answers.remove(0) } else { Made {} }
  }
}

fn made(body: Int, others: [Int]) -> Made<Int> { Made { created: [body], also_created: others } }

// Runs the replay to its end, and lists the commands and rollbacks.
fn Workshop.run(edit self, edit replay: Replay<Text, Int>, way: Way) -> Text {
  @commands.clear()
  run(edit self, edit replay, way)
  @commands.join(", ")
}

fn exploding(shapes: [Int]) -> Replay<Text, Int> {
  var recorder = Recorder<Text, Int>.new()
  recorder.record(Report {
    operation: :command("explode"),
    used: [1],
    deleted: [1],
    created: [4],
    also_created: [1],
  })

  recording = recorder.recording("m")
  Replay.new(Library.of([recording.macro]), "m", recording.targets(1, shapes))
}

fn input_gone() -> Outcome<Int> { :failed(Failure { cause: :input_gone("input1") }) }

test "a target isn't run on the handle that another one made, even in a retry" {
  var workshop = Workshop { answers: [made(5, [2]), made(6, [3, 7])] }
  var replay = exploding([2, 3, 2])
  way = each(Way.all)
  for commands in ["explode 2, explode 3, roll back", "roll back"] {
    expect workshop.run(edit replay, way) == commands
    expect replay.outcomes == [:applied([5]), :applied([6]), input_gone()]
    replay.retry()
  }
}

// Explodes a shape, and then fills that shape or its body.
fn exploding_and_filling(name: Str, take targets: List<List<Int>>) -> Replay<Text, Int> {
  explode = Step<Text> { operation: :command("explode"), used: ["shape"], created: ["body"] }
  fill = Step<Text> { operation: :command("fill"), used: [name] }
  macro = Macro { name: "m", parameters: ["shape"], steps: [explode, fill], results: ["body"] }
  Replay.new(Library.of([macro]), "m", targets)
}

test "a step isn't run on its own target's handle, and a rollback frees that identifier" {
  var workshop = Workshop { answers: [made(5, [2]), made(5, [])] }
  var replay = exploding_and_filling("shape", [[2], [2]])
  expect workshop.run(edit replay, each(Way.all)) == "explode 2, roll back, explode 2, fill 2"

  gone = Failure { cause: :object_gone, path: [Place { macro: "m", step: 1 }] }
  expect replay.outcomes == [:failed(gone), :applied([5])]
}

test "an object that's in both lists counts as created" {
  var workshop = Workshop { answers: [made(5, [6, 5, 5])] }
  var replay = exploding_and_filling("body", [[2]])
  expect workshop.run(edit replay, each(Way.all)) == "explode 2, fill 5"
  expect replay.outcomes == [:applied([5])]
}

test "other objects don't make up for one that the step names" {
  var workshop = Workshop { answers: [Made { also_created: [5] }] }, replay = exploding([2])
  expect workshop.run(edit replay, each(Way.all)) == "explode 2, roll back"
  expect replay.outcomes is [:failed(Failure { cause: :wrong_created_count(1, 0), .. })]
}

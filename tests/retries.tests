// Retries of a macro that draws a box on each of three shapes, and labels it.

import macros {
  Failure, Host, HostError, Library, Macro, Made, OnFailure, Outcome, Place, Replay, Request, Step,
  Target, Value,
}
import ./hosts { answer_next, carry_out, drive }

fn tag(default: Str = "Tag") -> Macro<Text> {
  values = Map<Text, Value>.of_pairs([("text", :setting("caption"))])
  Macro {
    name: "tag",
    parameters: ["shape"],
    settings: Map.of_pairs([("caption", default)]),
    steps: [
      Step { operation: :command("box"), used: ["shape"], created: ["box"] },
      Step { operation: :command("label"), used: ["box"], values },
    ],
    results: ["box"],
  }
}

fn three_targets() -> List<Target<Int>> {
  [
    Target { objects: [2], settings: Map.of_pairs([("caption", "A")]) },
    Target { objects: [3], settings: Map.of_pairs([("caption", "B")]) },
    Target { objects: [4] },
  ]
}

fn start(on_failure: OnFailure = :carry_on) -> Replay<Text, Int> {
  Replay.with_settings(Library.of([tag()]), "tag", three_targets(), on_failure)
}

// Notes each request, as in "label 11 B", and refuses those that it has a reason for.
type Editor { refusals: Map<Text, Text>, requests: List<Text> = [], next_box: Int = 10 }

fn refusing(take refusals: List<(Text, Text)>) -> Editor {
  Editor { refusals: Map.of_pairs(refusals) }
}

fn Editor.note(edit self, request: Str) fails HostError {
  @requests.push(request)
  if @refusals.get(request) is some(reason) { fail HostError { reason } }
}

Editor is Host {
  Action = Text
  Id = Int

  fn begin(edit self) { @note("begin") }
  fn commit(edit self) { @note("commit {@next_box - 1}") }
  fn roll_back(edit self) { @note("roll back") }

  fn apply(edit self, action: Text, used: [Int]) -> List<Int> {
    @apply_with_values(action, used, Map())
  }

  fn apply_with_values(edit self, action: Text, used: [Int], values: Map<Text, Text>) -> List<Int> {
    @note("{action} {used[0]}" + values.map((_, text) => " {text}").join(""))
    if action == "label" { return [] }
    @next_box += 1
    [@next_box - 1]
  }
}

// A host that drives the replay is told which target begins, so that's noted too.
fn Editor.answer(edit self, request: Request<Text, Int>) -> Made<Int> {
  :begin(target) = request else return carry_out(edit self, request)
  @note("begin {target}")
  Made {}
}

// Answers every request that's left, and lists them.
fn Editor.drive(edit self, edit replay: Replay<Text, Int>) -> Text {
  @requests.clear()
  drive(edit replay, (request, _) => @answer(request))
  @requests.join("; ")
}

fn Editor.answer_only(edit self, edit replay: Replay<Text, Int>, count: Int) {
  for _ in 0..count {
    expect answer_next(edit replay, (request, _) => @answer(request)) is not none
  }
}

fn Editor.retry(edit self, edit replay: Replay<Text, Int>) -> Text {
  replay.retry()
  @drive(edit replay)
}

fn at_label(reason: Str) -> Failure {
  Failure { cause: :command_failed(reason), path: [Place { macro: "tag", step: 1 }] }
}

fn locked() -> Outcome<Int> { :failed(at_label("locked")) }

test "a retry does just the target that failed, and another does nothing" {
  var editor = refusing([("label 11 B", "locked")]), replay = start()
  expect editor.drive(edit replay).contains("begin 1; box 3; label 11 B; roll back")
  expect replay.outcomes == [:applied([10]), locked(), :applied([12])]

  expect editor.retry(edit replay) == "begin 1; box 3; label 13 B; commit 13"
  expect replay.outcomes == [:applied([10]), :applied([13]), :applied([12])]

  replay.retry()
  expect editor.retry(edit replay) == ""
  expect replay.outcomes == [:applied([10]), :applied([13]), :applied([12])]
}

test "a host that has it all run whole sees the same" {
  var editor = refusing([("label 11 B", "locked")]), replay = start()
  editor.finish_replay(edit replay)
  expect replay.outcomes == [:applied([10]), locked(), :applied([12])]

  for requests in ["begin; box 3; label 13 B; commit 13", ""] {
    editor.requests.clear()
    replay.retry()
    editor.finish_replay(edit replay)
    expect editor.requests.join("; ") == requests
    expect replay.outcomes == [:applied([10]), :applied([13]), :applied([12])]
  }
}

test "a target that fails again has its new failure, and can be retried again" {
  var editor = refusing([("label 11 B", "locked"), ("label 13 B", "no font")]), replay = start()
  _ = editor.drive(edit replay)
  expect editor.retry(edit replay) == "begin 1; box 3; label 13 B; roll back"
  expect replay.outcomes == [:applied([10]), :failed(at_label("no font")), :applied([12])]

  _ = editor.retry(edit replay)
  expect replay.outcomes == [:applied([10]), :applied([14]), :applied([12])]
}

test "a retry uses the macros that the replay started with" {
  var editor = refusing([("begin 0", "busy"), ("commit 11", "full")])
  var library = Library.of([tag()])
  var replay = Replay.with_settings(library, "tag", three_targets())
  _ = editor.drive(edit replay)
  expect replay.outcomes is [:failed(_), :applied([10]), :failed(_)]

  library.define(tag("New"))
  expect library.macros() == [tag("New")]
  editor.refusals.clear()
  expect editor.retry(edit replay)
    == "begin 0; box 2; label 12 A; commit 12; begin 2; box 4; label 13 Tag; commit 13"
  expect replay.outcomes == [:applied([12]), :applied([10]), :applied([13])]
}

test "a retry stops at a failure if the replay did" {
  var editor = refusing([("label 10 A", "locked"), ("label 12 B", "locked")]), replay = start(:stop)
  _ = editor.drive(edit replay)
  expect replay.outcomes == [locked(), :skipped, :skipped]

  _ = editor.retry(edit replay)
  expect replay.outcomes == [:applied([11]), locked(), :skipped]

  _ = editor.retry(edit replay)
  expect replay.outcomes == [:applied([11]), :applied([13]), :applied([14])]
}

test "canceling a retry leaves an applied target alone, and doesn't carry over" {
  var editor = refusing([("label 10 A", "locked"), ("label 12 Tag", "locked")]), replay = start()
  _ = editor.drive(edit replay)
  expect replay.outcomes == [locked(), :applied([11]), locked()]

  replay.retry()
  editor.answer_only(edit replay, 1)
  box = answer_next(edit replay, (request, waiting) => {
    waiting.cancel()
    editor.answer(request)
  })

  expect box is some(:apply(_))
  expect editor.drive(edit replay) == "roll back"
  expect replay.outcomes == [:failed(Failure { cause: :canceled }), :applied([11]), :skipped]

  _ = editor.retry(edit replay)
  expect replay.outcomes == [:applied([14]), :applied([11]), :applied([15])]
}

test "a retry is refused at each point before the end, and the replay goes on" {
  var editor = refusing([]), replay = start()
  editor.answer_only(edit replay, each(0..12))
  expect replay.retry() fails :not_over

  answered = answer_next(edit replay, (request, waiting) => {
    expect waiting.retry() fails :not_over
    editor.answer(request)
  })

  expect answered is not none
  _ = editor.drive(edit replay)
  expect replay.outcomes == [:applied([10]), :applied([11]), :applied([12])]
}

test "a retry is refused after a rollback has failed" {
  var editor = refusing([("label 11 B", "locked"), ("roll back", "stuck")]), replay = start()
  editor.answer_only(edit replay, 8)
  expect replay.retry() fails :not_over
  expect editor.drive(edit replay) == ""

  expect replay.retry() fails :rollback_failed(1)
  expect editor.drive(edit replay) == ""
  expect replay.outcomes
    == [:applied([10]), :rollback_failed(at_label("locked"), "stuck"), :skipped]
}

test "every outcome can be read during a retry, but the old ones don't allow another" {
  var editor = refusing([("label 10 A", "locked"), ("label 12 Tag", "locked")]), replay = start()
  _ = editor.drive(edit replay)
  replay.retry()
  expect replay.retry() fails :not_over
  expect replay.outcomes == [locked(), :applied([11]), locked()]

  editor.answer_only(edit replay, 4)
  expect replay.retry() fails :not_over
  expect replay.outcomes == [:applied([13]), :applied([11]), locked()]
}

test "the last answer is enough for a retry, and a cancel after it doesn't carry over" {
  var editor = refusing([("label 11 B", "locked")]), replay = start()
  editor.answer_only(edit replay, 12)
  replay.cancel()
  expect editor.retry(edit replay) == "begin 1; box 3; label 13 B; commit 13"
}

test "a retry that's refused doesn't take back a cancel" {
  var editor = refusing([]), replay = start()
  replay.cancel()
  expect replay.retry() fails :not_over
  expect editor.drive(edit replay) == ""
  expect replay.outcomes == [:skipped, :skipped, :skipped]
}

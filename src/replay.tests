import ./definition { Macro, Step }
import ./host { HostError, Made }
import ./walk { Place }
import /tests/hosts { drive }

fn samples() -> Library<Text> {
  Library.of([
    Macro {
      name: "frame",
      parameters: ["shape"],
      steps: [
        Step { operation: :command("box"), used: ["shape"], created: ["box"] },
        Step { operation: :command("align"), used: ["box", "shape"] },
      ],
      results: ["box"],
    },
  ])
}

fn two_targets(on_failure: OnFailure = :carry_on) -> Replay<Text, Int> {
  Replay.new(samples(), "frame", [[1], [2]], on_failure)
}

// Answers every request, and lists them. They're counted from 0, and a new object's identifier is
// 100 plus the number of its request.
fn play(edit replay: Replay<Text, Int>, failing: [Int] = [], cancel_during: Int? = none) -> Text {
  var requests = List<Text>()
  drive(edit replay, (request, waiting) => {
    number = requests.size
    requests.push(match request {
      :begin(target) => "begin {target}"
      :apply(command) => "{command.action} {command.used}"
      :commit => "commit"
      :roll_back => "roll back"
    })

    if cancel_during == number { waiting.cancel() }
    if failing.has(number) { fail HostError { reason: "no" } }
    count = if request is :apply(command) { command.created_count } else { 0 }
    Made { created: List.filled(count, 100 + number) }
  })

  requests.join("; ")
}

fn at_step(step: Int, cause: Cause) -> Failure {
  Failure { cause, path: [Place { macro: "frame", step }] }
}

test "each target gets a savepoint and objects of its own" {
  var replay = two_targets()
  expect play(edit replay)
    == "begin 0; box [1]; align [101, 1]; commit; begin 1; box [2]; align [105, 2]; commit"
  expect replay.outcomes == [:applied([101]), :applied([105])]
  expect replay.next() is none
}

test "a failed command rolls back its target, and the next one goes on" {
  var replay = two_targets()
  expect play(edit replay, [2])
    == "begin 0; box [1]; align [101, 1]; roll back; begin 1; box [2]; align [105, 2]; commit"
  expect replay.outcomes == [:failed(at_step(1, :command_failed("no"))), :applied([105])]
  expect "{at_step(1, :command_failed("no"))}" == "step 2 of frame: no"
}

test "a replay can stop at its first failure" {
  var replay = two_targets(:stop)
  expect play(edit replay, [1]) == "begin 0; box [1]; roll back"
  expect replay.outcomes == [:failed(at_step(0, :command_failed("no"))), :skipped]
}

test "nothing is run or rolled back without a savepoint" {
  var replay = two_targets()
  expect play(edit replay, [0]) == "begin 0; begin 1; box [2]; align [102, 2]; commit"
  expect replay.outcomes == [:failed(Failure { cause: :begin_failed("no") }), :applied([102])]
}

test "a failed commit is rolled back" {
  var replay = two_targets(:stop)
  expect play(edit replay, [3]) == "begin 0; box [1]; align [101, 1]; commit; roll back"
  expect replay.outcomes == [:failed(Failure { cause: :commit_failed("no") }), :skipped]
}

test "a failed rollback ends the replay" {
  var replay = two_targets()
  expect play(edit replay, [1, 2]) == "begin 0; box [1]; roll back"
  expect replay.outcomes == [:rollback_failed(at_step(0, :command_failed("no")), "no"), :skipped]
}

test "a command that creates too few or too many objects is a failure" {
  var replay = two_targets(:stop)
  _ = replay.next()
  replay.succeeded()
  _ = replay.next()
  count = each(0, 2)
  replay.succeeded(List.filled(count, 100))
  expect play(edit replay) == "roll back"
  expect replay.outcomes[0] == :failed(at_step(0, :wrong_created_count(1, count)))
}

test "canceling rolls back the current target, even if its savepoint is still being set" {
  var replay = two_targets()
  (number, requests) = each((0, "begin 0; roll back"), (1, "begin 0; box [1]; roll back"))
  expect play(edit replay, cancel_during: number) == requests
  expect replay.outcomes == [:failed(Failure { cause: :canceled }), :skipped]
}

test "canceling keeps a target whose commit was handed out" {
  var replay = two_targets()
  expect play(edit replay, cancel_during: 3) == "begin 0; box [1]; align [101, 1]; commit"
  expect replay.outcomes == [:applied([101]), :skipped]
}

test "a bad target is refused before any is changed" {
  expect Replay.new(samples(), "frame", [[1], [2, 3]]) fails :wrong_input_count(1, 1, 2)
  expect Replay.new(samples(), "blur", [[1]]) fails :unknown_macro("blur")

  var replay = Replay<Text, Int>.new(samples(), "frame", [])
  expect replay.next() is none
}

test "a replay keeps the macros that it started with" {
  var library = samples()
  var replay = Replay<Text, Int>.new(library, "frame", [[1]])
  library.define(Macro { name: "frame", parameters: ["shape"] })
  expect library.get("frame")?.steps.size == 0
  expect play(edit replay) == "begin 0; box [1]; align [101, 1]; commit"
}

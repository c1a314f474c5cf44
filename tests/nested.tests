// Replays random macros that call each other, and compares every request and outcome with those of
// a plain recursive interpreter.

import macros {
  Command, Failure, Host, HostError, Library, Macro, Made, OnFailure, Outcome, Place, Replay,
  Request, Target,
}
import random { Rng }
import ./hosts { drive }
import ./samples { random_macro, random_texts }

type Mishap = refusal | extra_object | missing_object | cancel

// Notes each request, and has a mishap at those whose numbers it's given.
type ScriptedHost {
  mishaps: Map<Int, Mishap>,
  requests: List<Request<Int, Int>> = [],
  answers: List<List<Int>?> = [],
  next_id: Int = 100,
  is_canceled: Bool = false,
}

// Returns the objects that it created, or none if it refuses.
fn ScriptedHost.answer(edit self, request: Request<Int, Int>) -> List<Int>? {
  answer = @carry_out(request, @mishaps.get(@requests.size))
  @requests.push(request)
  @answers.push(answer)
  answer
}

fn ScriptedHost.carry_out(edit self, request: Request<Int, Int>, mishap: Mishap?) -> List<Int>? {
  if mishap is some(:refusal) { return none }
  if mishap is some(:cancel) { @is_canceled = true }

  :apply(command) = request else return List<Int>()
  var created = List.filled_by(command.created_count, at => @next_id + at)
  @next_id += created.size
  if mishap is some(:extra_object) { created.push(-1) }
  if mishap is some(:missing_object) { _ = created.pop() }
  created
}

fn ScriptedHost.reason(self) -> Text { "refused request {@requests.size - 1}" }

// Expects the requests that a ScriptedHost was given, and repeats its answers.
type Understudy { script: ScriptedHost, turn: Int = 0 }

fn Understudy.repeat_answer(edit self) -> List<Int> fails HostError {
  @turn += 1
  @script.answers[@turn - 1] else fail HostError { reason: "refused request {@turn - 1}" }
}

Understudy is Host {
  Action = Int
  Id = Int

  fn begin(edit self) {
    expect @script.requests[@turn] is :begin(_)
    _ = @repeat_answer()
  }

  fn apply(edit self, action: Int, used: [Int]) -> List<Int> {
    @apply_with_values(action, used, Map())
  }

  fn apply_with_values(edit self, action: Int, used: [Int], values: Map<Text, Text>) -> List<Int> {
    expect @script.requests[@turn] is :apply(due)
      and due.action == action
      and due.used == used
      and due.values == values
    @repeat_answer()
  }

  fn commit(edit self) {
    expect @script.requests[@turn] is :commit
    _ = @repeat_answer()
  }

  fn roll_back(edit self) {
    expect @script.requests[@turn] is :roll_back
    _ = @repeat_answer()
  }
}

fn interpret(
  edit host: ScriptedHost,
  saved: [Macro<Int>],
  name: Str,
  target: Target<Int>,
  callers: [Place],
) -> List<Int> fails Failure {
  macro = saved.first_where(one => one.name == name) else panic("no such macro")
  var names = copy macro.parameters, ids = copy target.objects, settings = copy macro.settings
  for setting, text in target.settings { settings[setting] = text }
  for at, step in macro.steps {
    path = callers + [Place { macro: name, step: at }]
    used = look_up(step.used, names, ids)
    values = Map.of_pairs(step.values.map((key, value) => match value {
      :fixed(text) => (key, text)
      :setting(setting) => (key, settings[setting])
    }))

    created = match step.operation {
      :call(callee) =>
        interpret(edit host, saved, callee, Target { objects: used, settings: values }, path)
      :command(action) => {
        if host.is_canceled { fail Failure { cause: :canceled } }
        host.answer(:apply(Command { action, used, created_count: step.created.size, values }))
          else fail Failure { cause: :command_failed(host.reason()), path }
      }
    }

    if created.size != step.created.size {
      fail Failure { cause: :wrong_created_count(step.created.size, created.size), path }
    }

    names.extend(step.created)
    ids.extend(created)
  }

  look_up(macro.results, names, ids)
}

fn look_up(wanted: [Text], names: [Text], ids: [Int]) -> List<Int> {
  wanted.map(name => ids[names.find(name) else panic("badly wired")])
}

fn interpret_target(
  edit host: ScriptedHost,
  saved: [Macro<Int>],
  at: Int,
  target: Target<Int>,
) -> Outcome<Int> {
  if host.answer(:begin(at)) is none {
    return :failed(Failure { cause: :begin_failed(host.reason()) })
  }

  interpret_and_commit(edit host, saved, target) catch failure {
    if host.answer(:roll_back) is none { return :rollback_failed(failure, host.reason()) }
    :failed(failure)
  }
}

fn interpret_and_commit(
  edit host: ScriptedHost,
  saved: [Macro<Int>],
  target: Target<Int>,
) -> Outcome<Int> {
  results = interpret(edit host, saved, "top", target, [])
  if host.is_canceled { fail Failure { cause: :canceled } }
  if host.answer(:commit) is none { fail Failure { cause: :commit_failed(host.reason()) } }
  :applied(results)
}

// Tries each target that isn't applied yet.
fn interpret_round(
  edit model: ScriptedHost,
  saved: [Macro<Int>],
  targets: [Target<Int>],
  on_failure: OnFailure,
  edit outcomes: List<Outcome<Int>>,
) {
  model.is_canceled = false
  var round = List<Outcome<Int>>()
  for at, target in targets {
    if outcomes[at] is :applied(_) { continue }
    is_over = model.is_canceled
      or round.any(outcome => outcome is :rollback_failed(_, _))
      or (on_failure is :stop and round.any(outcome => outcome is :failed(_)))
    outcomes[at] = if is_over { :skipped } else { interpret_target(edit model, saved, at, target) }
    round.push(outcomes[at])
  }
}

fn ScriptedHost.drive(edit self, edit replay: Replay<Int, Int>) {
  @is_canceled = false
  drive(edit replay, (request, waiting) => {
    answer = @answer(request)
    if @is_canceled { waiting.cancel() }
    expect waiting.retry() fails :not_over
    Made { created: answer else fail HostError { reason: @reason() } }
  })
}

// Returns the number of requests.
fn compare(
  saved: [Macro<Int>],
  targets: [Target<Int>],
  on_failure: OnFailure,
  mishaps: Map<Int, Mishap>,
  retries: Int = 0,
) -> Int {
  var model = ScriptedHost { mishaps }, outcomes = List.filled(targets.size, Outcome<Int>.skipped)
  var host = ScriptedHost { mishaps }
  var replay = Replay.with_settings(Library.of(saved), "top", targets, on_failure)
  for _ in 0..=retries {
    turn = model.requests.size
    interpret_round(edit model, saved, targets, on_failure, edit outcomes)

    // `run_replay` has no way to cancel.
    if not model.is_canceled {
      var understudy = Understudy { script: model, turn }
      var twin = copy replay
      expect understudy.run_replay(edit twin) == outcomes
      expect understudy.turn == model.requests.size
    }

    host.drive(edit replay)
    expect host.requests == model.requests
    expect replay.outcomes == outcomes

    if outcomes.find_where(outcome => outcome is :rollback_failed(_, _)) is some(at) {
      expect replay.retry() fails :rollback_failed(at)
      expect replay.next() is none and replay.outcomes == outcomes
      break
    }

    replay.retry()
  }

  host.requests.size
}

fn random_macros(edit rng: Rng) -> List<Macro<Int>> {
  var saved = List<Macro<Int>>()
  for name in ["a", "b", "c", "d", "top"] { saved.push(random_macro(edit rng, name, saved)) }
  saved
}

fn random_targets(edit rng: Rng, top: Macro<Int>, count: Size) -> List<Target<Int>> {
  List.filled_by(count, target => Target {
    objects: List.filled_by(top.parameters.size, at => 10 * target + at),
    settings: random_texts(edit rng, top.settings.keys()),
  })
}

test "a replay of nested calls agrees with a plain interpreter, whatever goes wrong" (
  seed: u64,
  on_failure: OnFailure,
) {
  var rng = random.new(seed)
  saved = random_macros(edit rng)
  targets = random_targets(edit rng, saved[saved.size - 1], 3)
  request_count = compare(saved, targets, on_failure, Map())
  for mishap in Mishap.all {
    at = rng.below(request_count)
    var mishaps = Map.of_pairs([(at, mishap)])

    // A second one soon after may hit the rollback, or the next target.
    if rng.chance(0.5) {
      mishaps[at + rng.between(1, 3)] = Mishap.all[rng.below(Mishap.all.size)]
    }

    _ = compare(saved, targets, on_failure, mishaps)
  }
}

test "so does each of several retries" (seed: u64, on_failure: OnFailure) {
  var rng = random.new(seed)
  saved = random_macros(edit rng)
  targets = random_targets(edit rng, saved[saved.size - 1], rng.below(7))
  request_count = compare(saved, targets, on_failure, Map(), retries: 1)

  // There's about one mishap for each attempt, so most targets need a retry.
  var mishaps = Map<Int, Mishap>()
  for _ in 0..3 * targets.size {
    mishaps[rng.below(3 * request_count)] = Mishap.all[rng.below(Mishap.all.size)]
  }

  _ = compare(saved, targets, on_failure, mishaps, retries: 8)
}

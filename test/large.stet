// Runs each part of the package at a size where quadratic time or deep recursion would show.

import macros {
  Host, Library, Macro, Operation, Recorder, Replay, Report, Step, Target, UnclearObject,
}

type Counter { next_id: Int = 1 }

// Each command creates one object.
Counter is Host {
  Action = Int
  Id = Int

  fn begin(edit self) {}
  fn commit(edit self) {}
  fn roll_back(edit self) { panic("nothing fails here") }

  fn apply(edit self, _action: Int, _used: [Int]) -> List<Int> {
    @next_id += 1
    [@next_id - 1]
  }
}

fn count_commands(library: Library<Int>, macro: Str, targets: Size) -> Int {
  var counter = Counter {}
  var replay = Replay.new(library, macro, List.filled(targets, [0].list()))
  _ = counter.run_replay(edit replay)
  counter.next_id - 1
}

// Each object is made from the input and the one before it, between bits of scratch work.
fn recorded(steps: Int) -> Library<Int> {
  var recorder = Recorder<Int, Int>.new()
  for id in 1..=steps {
    recorder.record(Report { operation: :command(0), used: [0, id - 1], created: [id] })
    recorder.record(Report { operation: :command(1), created: [-1] })
    recorder.record(Report { operation: :command(2), used: [-1], deleted: [-1] })
  }

  Library.of([recorder.recording("recorded").macro])
}

// Each call makes an object that it doesn't hand back, and that only scratch work reads.
fn recorded_calls(calls: Int) -> Library<Int> {
  var recorder = Recorder<Int, Int>.new()
  for id in 1..=calls {
    recorder.record(Report { operation: :call("0"), used: [0], also_created: [id] })
    recorder.record(Report { operation: :command(1), used: [id], only_read: [id], created: [-1] })
    recorder.record(Report { operation: :command(2), used: [-1], deleted: [-1] })
  }

  callee = Macro { ..wrapper(0, :command(0)), results: [] }
  Library.of([callee, recorder.recording("calls").macro])
}

// Every box is made as object 1, and then deleted and brought back under an identifier of its own.
// At the end, all of it is undone and redone.
fn brought_back(boxes: Int) -> Library<Int> {
  var recorder = Recorder<Int, Int>.new()
  for id in 2..boxes + 2 {
    recorder.record(Report { operation: :command(0), used: [0], created: [1] })
    recorder.record(Report { operation: :command(1), used: [1], deleted: [1] })
    recorder.undo([(1, id)])
    recorder.record(Report { operation: :command(2), used: [id], created: [-id] })
  }

  for _ in 0..2 * boxes { recorder.undo() }
  while recorder.can_redo() { recorder.redo() }
  Library.of([recorder.recording("back").macro])
}

// Each label goes with the valve, and its identifier passes to a guide and then to the tank. The
// undos bring it back under one of its own.
fn taken_along(labels: Int) -> Library<Int> {
  var recorder = Recorder<Int, Int>.new()
  for id in 1..=labels {
    recorder.record(Report { operation: :command(0), used: [0], created: [id] })
    recorder.record(Report { operation: :command(1), used: [0] })
    recorder.record(Report {
      operation: :call("0"),
      used: [-id],
      also_created: [id],
      deleted: [id],
    })

    recorder.undo([(-id, id)])
    recorder.undo([(id, -id)])
    recorder.record(Report { operation: :command(2), used: [-id], created: [labels + id] })
  }

  Library.of([recorder.recording("labels").macro])
}

// One undo puts every input in doubt, and only the last report is from before it.
fn count_clear_steps(inputs: Size) -> Int {
  var recorder = Recorder<Int, Int>.new()
  ids = List.filled_by(inputs, at => at + 1)
  recorder.record(Report { operation: :command(0), used: ids, deleted: ids })
  recorder.undo(ids.map(id => (id, -id)))
  recorder.undo(ids.map(id => (-id, id)))
  for id in ids { recorder.record_without_undo(:command(1), [-id]) }
  while recorder.can_redo() { recorder.redo() }
  _ = recorder.recording("unclear") catch UnclearObject(refusal) { return refusal.step }
  panic("the redone step is unclear")
}

// One undo leaves out every second export, and its redo brings them back.
fn count_left_out(pairs: Int) -> Int {
  var recorder = Recorder<Int, Int>.new()
  recorder.record(Report { operation: :command(0), used: [0], created: [1] })
  for at in 0..2 * pairs { recorder.record_without_undo(:command(1), [at % 2]) }
  left_out = recorder.undo()
  recorder.redo()
  left_out.size
}

// Each step uses what the one before it created, so removing the first removes them all.
fn count_removed(steps: Size) -> Int {
  var macro = Macro<Int> { name: "chain", parameters: ["0"] }
  macro.steps = List.filled_by(steps, at => Step {
    operation: :command(0),
    used: ["{at}"],
    created: ["{at + 1}"],
  })

  macro.remove_with_dependents(0).size
}

fn wrapper(level: Int, operation: Operation<Int>) -> Macro<Int> {
  step = Step { operation, used: ["a"], created: ["b"] }
  Macro { name: "{level}", parameters: ["a"], steps: [step], results: ["b"] }
}

// Each macro calls the one before it. The first is defined again last, which checks them all.
fn nested(depth: Int) -> Library<Int> {
  var library = Library<Int>.new()
  library.define(wrapper(0, :command(0)))
  for level in 1..=depth { library.define(wrapper(level, :call("{level - 1}"))) }
  library.define(wrapper(0, :command(1)))
  library
}

// One command deletes every input, and another brings back every second one.
fn count_gone(pairs: Size) -> Int {
  var recorder = Recorder<Int, Int>.new()
  inputs = List.filled_by(2 * pairs, id => id)
  only_read = inputs.filter(id => id % 2 == 0)
  recorder.record(Report { operation: :command(0), used: inputs, deleted: inputs })
  recorder.record(Report { operation: :command(1), used: inputs, only_read })
  recorder.recording("gone").gone.size
}

// Counts the values that a replay hands out which equal their own target's number.
fn count_own_values(library: Library<Int>, macro: Str, count: Size) -> Int {
  targets = List.filled_by(count, at => Target<Int> {
    objects: [0],
    settings: Map.of_pairs([("0", "{at}")]),
  })

  var replay = Replay.with_settings(library, macro, targets), found = 0
  while replay.next() is some(request) {
    if request is :apply(command) {
      found += command.values.count((_, text) => text == "{replay.outcomes.size}")
      replay.succeeded(List.filled(command.created_count, 1))
    } else {
      replay.succeeded()
    }
  }

  found
}

// Each step's value becomes a setting. Then all but the first step go, and the settings stay.
fn many_settings(steps: Size) -> Library<Int> {
  var recorder = Recorder<Int, Int>.new()
  for id in 0..steps {
    values = Map<Text, Text>.of_pairs([("text", "default")])
    recorder.record(Report { operation: :command(0), values, used: [id], created: [id + 1] })
  }

  var macro = recorder.recording("many").macro
  for at in 0..steps { macro.make_setting(at, "text", "{at}") }
  _ = macro.remove_setting("1")
  _ = macro.remove_with_dependents(1)
  Library.of([macro])
}

// Each macro passes its setting to the one before it.
fn passed_down(depth: Size) -> Library<Int> {
  Library.of(List.filled_by(depth + 1, level => {
    var macro = wrapper(level, if level == 0 { :command(0) } else { :call("{level - 1}") })
    macro.settings["0"] = "default"
    macro.steps[0].values["0"] = :setting("0")
    macro
  }))
}

// Every second target gets no savepoint. One retry is canceled, and the next does those targets.
fn count_retried(pairs: Size) -> Int {
  var replay = Replay.new(recorded(1), "recorded", List.filled(2 * pairs, [0].list()))
  while replay.next() is some(request) {
    match request {
      :begin(target) if target % 2 == 0 => replay.failed("busy")
      :apply(_) => replay.succeeded([-1])
      else => replay.succeeded()
    }
  }

  var counter = Counter {}
  for round in 0..3 {
    replay.retry()
    if round == 0 { replay.cancel() }
    counter.finish_replay(edit replay)
  }

  counter.next_id - 1
}

// The first target's other objects take the identifiers of all the rest.
fn count_taken(others: Size) -> Int {
  targets = List.filled_by(others + 1, id => [id].list())
  var replay = Replay.new(recorded(1), "recorded", targets)
  while replay.next() is some(request) {
    if request is :apply(_) {
      replay.succeeded([-1], List.filled_by(others, at => at + 1))
    } else {
      replay.succeeded()
    }
  }

  replay.outcomes.count(outcome => outcome is :failed(_))
}

fn measure<E>(title: Str, expected: Int, count: fn() -> Int fails E) {
  start = Clock.monotonic()
  found = count()
  if found != expected { panic("{title}: counted {found} instead of {expected}") }
  Console.print("{title}: {(Clock.monotonic() - start).ms()} ms")
}

fn main() {
  measure("300,000 reports", 100_000, () => count_commands(recorded(100_000), "recorded", 1))
  measure(
    "100,000 recorded calls",
    100_000,
    () => count_commands(recorded_calls(100_000), "calls", 1),
  )
  measure(
    "100,000 new identifiers",
    200_000,
    () => count_commands(brought_back(100_000), "back", 1),
  )
  measure(
    "100,000 labels taken along",
    200_000,
    () => count_commands(taken_along(100_000), "labels", 1),
  )
  measure("100,000 objects in doubt", 100_000, () => count_clear_steps(100_000))
  measure("100,000 other objects", 100_000, () => count_taken(100_000))
  measure("100,000 exports left out", 100_000, () => count_left_out(100_000))
  measure("100,000 steps removed", 100_000, () => count_removed(100_000))
  measure("100,000 targets", 900_000, () => count_commands(recorded(9), "recorded", 100_000))
  measure("100,000 targets retried", 100_000, () => count_retried(100_000))
  measure("100,000 nested calls", 1, () => count_commands(nested(100_000), "100000", 1))
  measure("100,000 inputs gone", 100_000, () => count_gone(100_000))
  measure(
    "100,000 settings and targets",
    100_000,
    () => count_own_values(many_settings(100_000), "many", 100_000),
  )
  measure(
    "100,000 calls with a value",
    1,
    () => count_own_values(passed_down(100_000), "100000", 1),
  )
}

// However a host has a replay run, the replay has to know afterward what was done.

import macros { Host, HostError, Library, Macro, OnFailure, Replay, Step }
import ./hosts { Way, answer_next, carry_out, run }

// `closed` lists a valve each time that it's closed.
type Plant { locked: List<Int>, closed: List<Int> = [] }

Plant is Host {
  Action = Text
  Id = Int

  fn begin(edit self) {}
  fn commit(edit self) {}
  fn roll_back(edit self) {}

  fn apply(edit self, _action: Text, used: [Int]) -> List<Int> {
    if @locked.has(used[0]) { fail HostError { reason: "locked" } }
    @closed.push(used[0])
    []
  }
}

fn closing(valves: [Int], on_failure: OnFailure = :carry_on) -> Replay<Text, Int> {
  step = Step<Text> { operation: :command("close"), used: ["valve"] }
  library = Library.of([Macro { name: "shut", parameters: ["valve"], steps: [step] }])
  Replay.new(library, "shut", valves.map(valve => [valve].list()), on_failure)
}

test "a replay that was run whole can be retried, and closes no valve again" {
  var plant = Plant { locked: [3] }, replay = closing([2, 3, 4])
  run(edit plant, edit replay, each(Way.all))
  plant.locked.clear()
  replay.retry()
  run(edit plant, edit replay, each(Way.all))
  run(edit plant, edit replay, each(Way.all))
  expect plant.closed == [2, 4, 3]
  expect replay.outcomes == [:applied([]), :applied([]), :applied([])]
}

// Drives the replay by hand, to the end of its next target.
fn Plant.drive_one_target(edit self, edit replay: Replay<Text, Int>) {
  while answer_next(edit replay, (request, _) => carry_out(edit self, request)) is some(answered) {
    if answered is :commit | :roll_back { return }
  }
}

type Valve = Int where 0 <= it <= 3
type Move = run_to_end(Way) | drive_one_target | lock_only(List<Valve>) | cancel | retry

test "a valve is closed once if its target is applied, and otherwise never" (
  moves: [Move],
  on_failure: OnFailure,
) {
  var plant = Plant { locked: [1] }, replay = closing([0, 1, 2, 3], on_failure)
  for move in moves {
    match move {
      :run_to_end(way) => run(edit plant, edit replay, way)
      :drive_one_target => plant.drive_one_target(edit replay)
      :lock_only(valves) => plant.locked = valves.map(valve => Int(valve))
      :cancel => replay.cancel()
      :retry => replay.retry() catch :not_over {}
    }

    for valve in 0..4 {
      is_applied = replay.outcomes.get(valve) is some(:applied(_))
      expect plant.closed.count(closed => closed == valve) == if is_applied { 1 } else { 0 }
    }
  }
}

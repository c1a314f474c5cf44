// A law about a whole replay. Nothing calls this function, which is only here for its proof.

part of replay

// However often the host retries or cancels, a target whose commit succeeded gets no more requests,
// and from then on has the same `:applied` outcome after every event.
pub fn applied_targets_are_left_alone(
  library: Library<Int>,
  macro: Str,
  targets: List<Target<Int>>,
  on_failure: OnFailure,
  events: [Event],
) -> Bool {
  claim result
  claim never panics

  var replay = Replay.with_settings(library, macro, targets, on_failure) catch _ { return true }
  var current = 0, applied = Map<Int, List<Int>>()
  for event in events {
    invariant if replay.phase is not :between_targets { current == replay.position }
    invariant shows_all(replay.outcomes, applied)

    match event {
      :next => if not replay.is_waiting() {
        request = replay.next()
        if request is some(:begin(target)) { current = target }
        if request is not none and applied.has(current) { return false }
      }
      :succeeded(created, also_created) => if replay.is_waiting() {
        is_commit = replay.phase is :committing(_)
        replay.succeeded(created, also_created)
        if is_commit {
          some(:applied(results)) = replay.outcomes.get(current) else return false
          applied[current] = results
        }
      }
      :failed => if replay.is_waiting() { replay.failed("no") }
      :cancel => replay.cancel()
      :retry => replay.retry() catch _ {}
    }

    if not shows_all(replay.outcomes, applied) { return false }
  }

  true
}

fn shows_all(outcomes: [Outcome<Int>], applied: Map<Int, List<Int>>) -> Bool {
  every at, results in applied {
    outcomes.get(at) is some(:applied(shown)) and shown == results
  }
}

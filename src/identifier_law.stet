// A law about a whole replay. Nothing calls this function, which is only here for its proof.

part of replay

// Whatever the host does, each identifier in a command or a result was created since the current
// target's savepoint, or is one of that target's that no finished target has made. A command's
// other objects count as made, but can't be handed out for that.
pub fn identifiers_stay_with_their_target(
  library: Library<Int>,
  macro: Str,
  targets: List<Target<Int>>,
  on_failure: OnFailure,
  events: [Event],
) -> Bool {
  claim result

  var replay = Replay.with_settings(library, macro, targets, on_failure) catch _ { return true }
  var allowed = List<Int>(), made = List<Int>(), committed = List<Int>()
  for event in events {
    invariant holds_only(replay, allowed, made)
    invariant every id in committed { replay.committed.has(id) }

    match event {
      :next => if not replay.is_waiting() {
        match replay.next() {
          some(:begin(target)) => {
            allowed = targets[target].objects.filter(id => not committed.has(id))
            made.clear()
          }
          some(:apply(command)) => if not command.used.all(id => allowed.has(id)) { return false }
          some(:commit) | some(:roll_back) | none => {}
        }
      }
      :succeeded(created, also_created) => if replay.is_waiting() {
        position = replay.position
        note_success(edit replay, edit allowed, edit made, created, also_created)
        if replay.outcomes.get(position) is some(:applied(results)) {
          if not results.all(id => allowed.has(id)) { return false }
          committed.extend(made)
        }
      }
      :failed => if replay.is_waiting() { replay.failed("no") }
      :cancel => replay.cancel()
      :retry => replay.retry() catch _ {}
    }
  }

  true
}

// Answers the request, and notes what a command made.
fn note_success(
  edit replay: Replay<Int, Int>,
  edit allowed: List<Int>,
  edit made: List<Int>,
  created: [Int],
  also_created: [Int],
) {
  proved require replay.is_waiting() and holds_only(replay, allowed, made)

  claim holds_only(replay, allowed, made)

  if replay.phase is :applying(_, _) {
    allowed.extend(created)
    made.extend(also_created + created)
  }

  replay.succeeded(created, also_created)
}

spec fn holds_only(replay: Replay<Int, Int>, allowed: [Int], made: [Int]) -> Bool {
  match replay.phase {
    :beginning => {
      made.is_empty()
        and replay.targets.get(replay.position) is some(target)
        and every id in target.objects { allowed.has(id) or replay.committed.has(id) }
    }
    :between_commands(walk) | :applying(walk, _) => {
      made == replay.uncommitted.ids and every object: Handle<Int> {
        if walk.holds(object) { allowed.has(object.id) }
      }
    }
    :committing(results) => made == replay.uncommitted.ids
      and every id in results { allowed.has(id) }
    :between_targets | :rollback_due(_) | :rolling_back(_) => true
  }
}

// A law about a whole replay. Nothing calls this function, which is only here for its proof.

part of replay

// Anything that a host can do. An event that's out of turn is ignored.
pub type Event = next | succeeded(List<Int>) | failed | cancel

// The document as the host sees it, going only by the requests and its own answers.
type Document =
  | settled  // There's no savepoint, and nothing is half done.
  | in_progress
  | spoiled  // Something has failed since the savepoint, or one of the target's objects is gone.
  | damaged  // A rollback has failed.

// It's stopping after a cancel or a failed rollback, or under `:stop` once a target has failed.
table is_allowed(document: Document, is_stopping: Bool, request: Request<Int, Int>?) -> Bool {
  :settled     | false | some(:begin(_)) or none          => true
  :settled     | true  | none                             => true
  :in_progress | false | some(:apply(_)) or some(:commit) => true
  :in_progress | true  | some(:roll_back)                 => true
  :spoiled     | _     | some(:roll_back)                 => true
  :damaged     | _     | none                             => true
  _            | _     | _                                => false
}

// The outcome that an answer adds, if any.
table is_true_outcome(request: Request<Int, Int>, is_ok: Bool, outcome: Outcome<Int>?) -> Bool {
  :begin(_)  | true  | none                         => true
  :begin(_)  | false | some(:failed(_))             => true
  :apply(_)  | _     | none                         => true
  :commit    | true  | some(:applied(_))            => true
  :commit    | false | none                         => true
  :roll_back | true  | some(:failed(_))             => true
  :roll_back | false | some(:rollback_failed(_, _)) => true
  _          | _     | _                            => false
}

table after_answer(document: Document, request: Request<Int, Int>, is_ok: Bool) -> Document {
  _ | :begin(_)             | true  => :in_progress
  _ | :apply(_)             | true  => document
  _ | :commit or :roll_back | true  => :settled
  _ | :begin(_)             | false => document
  _ | :apply(_) or :commit  | false => :spoiled
  _ | :roll_back            | false => :damaged
}

// Whatever the host does, each request is safe, and no target is rolled back or skipped without
// cause. An outcome says what happened to its target, and never changes.
pub fn targets_are_all_or_nothing(
  library: Library<Int>,
  macro: Str,
  targets: List<Target<Int>>,
  on_failure: OnFailure,
  events: [Event],
) -> Bool {
  claim result
  claim never panics

  var replay = Replay.with_settings(library, macro, targets, on_failure) catch _ { return true }
  var document = Document.settled, pending: Request<Int, Int>? = none
  var current = 0, committed = List<Int>(), is_stopping = false
  var made = List<Int>(), taken = List<Int>()
  for event in events {
    invariant agrees(replay, document, pending)
    invariant replay.is_stopping == is_stopping
    invariant replay.targets == targets and replay.outcomes.size <= targets.size
    invariant every id: Int { replay.committed.has(id) == taken.has(id) }
    invariant if document is :in_progress { replay.uncommitted.ids == made }
    invariant if replay.phase is not :between_targets {
      current == replay.outcomes.size and current < targets.size
    }

    invariant every at in committed { at < replay.outcomes.size }
    invariant every at, outcome in replay.outcomes { (outcome is :applied(_)) == committed.has(at) }

    before = copy replay.outcomes
    match event {
      :next => if pending is none {
        pending = replay.next()

        // The order law says just when a step's object counts as gone.
        if document is :in_progress
            and replay.phase is :rolling_back(Failure { cause: :object_gone, .. }) {
          document = :spoiled
        }

        if not is_allowed(document, is_stopping, pending) { return false }
        if pending is none and replay.outcomes.size != targets.size { return false }
        if pending is some(:begin(target)) { current = target }
        if pending is not none and current != before.size { return false }
        if not replay.outcomes[before.size..].all(added => is_stopping and added is :skipped) {
          return false
        }
      }
      :succeeded(created) => if pending.take() is some(request) {
        replay.succeeded(created)
        is_ok = if request is :apply(command) {
          created.size == command.created_count
        } else {
          true
        }

        document = after_answer(document, request, is_ok)
        if not is_true_outcome(request, is_ok, replay.outcomes.get(before.size)) { return false }
        match request {
          :begin(_) => {
            made.clear()
            if targets[current].objects.any(id => taken.has(id)) { document = :spoiled }
          }
          :apply(_) => made.extend(created)
          :commit => {
            committed.push(current)
            taken.extend(made)
          }
          :roll_back => {}
        }
      }
      :failed => if pending.take() is some(request) {
        replay.failed("no")
        document = after_answer(document, request, false)
        if not is_true_outcome(request, false, replay.outcomes.get(before.size)) { return false }
      }
      :cancel => replay.cancel()
    }

    if replay.outcomes.first_items(before.size) != before { return false }
    added_count = replay.outcomes.size - before.size
    if event is :cancel and added_count > 0 { return false }
    if event is :succeeded(_) | :failed and added_count > 1 { return false }

    has_failed = replay.outcomes.get(before.size) is some(:failed(_))
    if event is :cancel or document is :damaged or (has_failed and on_failure is :stop) {
      is_stopping = true
    }
  }

  every at in 0..replay.outcomes.size { (replay.outcomes[at] is :applied(_)) == committed.has(at) }
}

spec fn agrees(replay: Replay<Int, Int>, document: Document, pending: Request<Int, Int>?) -> Bool {
  match replay.phase {
    :between_targets => {
      pending is none and (document is :settled or (document is :damaged and replay.is_stopping))
    }
    :between_commands(_) => pending is none and document is :in_progress
    :rollback_due(_) => pending is none and document is :spoiled
    :beginning => pending is some(:begin(_)) and document is :settled
    :applying(_, count) => {
      pending is some(:apply(command))
        and command.created_count == count
        and document is :in_progress
    }
    :committing(_) => pending is some(:commit) and document is :in_progress
    :rolling_back(_) => pending is some(:roll_back) and document is not :damaged
  }
}

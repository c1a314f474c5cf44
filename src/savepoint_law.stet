// A law about a whole replay. Nothing calls this function, which is only here for its proof.

part of replay

// Anything that a host can do. An event that's out of turn is ignored.
pub type Event =
  | next
  | succeeded(created: List<Int>, also_created: List<Int>)
  | failed
  | cancel
  | retry

// The document as the host sees it, going only by the requests and its own answers.
type Document =
  | settled  // There's no savepoint, and nothing is half done.
  | in_progress
  | spoiled  // Something has failed since the savepoint, or one of the target's objects is gone.
  | damaged  // A rollback has failed.

// It's stopping after a cancel or a failed rollback, or under `:stop` once a target has failed,
// until a retry is accepted.
table is_allowed(document: Document, is_stopping: Bool, request: Request<Int, Int>?) -> Bool {
  :settled     | false | some(:begin(_)) or none          => true
  :settled     | true  | none                             => true
  :in_progress | false | some(:apply(_)) or some(:commit) => true
  :in_progress | true  | some(:roll_back)                 => true
  :spoiled     | _     | some(:roll_back)                 => true
  :damaged     | _     | none                             => true
  _            | _     | _                                => false
}

// The outcome that an answer gives its target, if any.
table is_true_outcome(request: Request<Int, Int>, is_ok: Bool, outcome: Outcome<Int>?) -> Bool {
  :begin(_)  | true  | none                         => true
  :begin(_)  | false | some(:failed(_))             => true
  :apply(_)  | _     | none                         => true
  :commit    | true  | some(:applied(_))            => true
  :commit    | false | none                         => true
  :roll_back | true  | some(:failed(_))             => true
  :roll_back | false | some(:rollback_failed(_, _)) => true
  _          | _     | _                            => false
}

table after_answer(document: Document, request: Request<Int, Int>, is_ok: Bool) -> Document {
  _ | :begin(_)             | true  => :in_progress
  _ | :apply(_)             | true  => document
  _ | :commit or :roll_back | true  => :settled
  _ | :begin(_)             | false => document
  _ | :apply(_) or :commit  | false => :spoiled
  _ | :roll_back            | false => :damaged
}

// Whatever the host does, each request is safe, and no target is rolled back or skipped without
// cause. An outcome says what happened to its target, and only a retry of that target changes it.
// The replay and each retry go through just the targets that haven't been committed, in order.
pub fn targets_are_all_or_nothing(
  library: Library<Int>,
  macro: Str,
  targets: List<Target<Int>>,
  on_failure: OnFailure,
  events: [Event],
) -> Bool {
  claim result
  claim never panics

  var replay = Replay.with_settings(library, macro, targets, on_failure) catch _ { return true }
  var document = Document.settled, pending: Request<Int, Int>? = none
  var current = 0, committed = List<Int>(), is_stopping = false
  var made = List<Int>(), taken = List<Int>()

  // The replay, or its latest retry, is done with the targets before this position.
  var reached = 0
  for event in events {
    invariant agrees(replay, document, pending)
    invariant replay.is_stopping == is_stopping
    invariant replay.targets == targets and replay.outcomes.size <= targets.size
    invariant every id: Int { replay.committed.has(id) == taken.has(id) }
    invariant if document is :in_progress { replay.uncommitted.ids == made }
    invariant if replay.phase is not :between_targets {
      current == replay.position and current < targets.size
    }

    invariant 0 <= reached <= replay.position
    invariant every at in reached..replay.position { committed.has(at) }
    invariant if document is :damaged { 0 <= current < reached }
    invariant every at, outcome in replay.outcomes {
      (outcome is :rollback_failed(_, _)) == (document is :damaged and at == current)
    }

    invariant every at in committed { at < replay.outcomes.size }
    invariant every at, outcome in replay.outcomes { (outcome is :applied(_)) == committed.has(at) }

    before = copy replay.outcomes
    is_answer = event is :succeeded(_, _) | :failed and pending is not none
    match event {
      :next => if pending is none {
        pending = replay.next()

        // The order law says just when a step's object counts as gone.
        if document is :in_progress
            and replay.phase is :rolling_back(Failure { cause: :object_gone, .. }) {
          document = :spoiled
        }

        if not is_allowed(document, is_stopping, pending) { return false }
        if pending is some(:begin(target)) {
          if target < reached or committed.has(target) { return false }
          if has_uncommitted(committed, reached, target) { return false }
          current = target
        }

        if pending is none {
          is_complete = replay.outcomes.size == targets.size
            and every at, outcome in replay.outcomes {
              if at < reached or committed.has(at) {
                before.get(at) == outcome
              } else {
                is_stopping and outcome is :skipped
              }
            }

          if not is_complete { return false }
          reached = targets.size
          continue
        }
      }
      :succeeded(created, also_created) => if pending.take() is some(request) {
        replay.succeeded(created, also_created)
        is_ok = if request is :apply(command) {
          created.size == command.created_count
        } else {
          true
        }

        document = after_answer(document, request, is_ok)
        if not is_true_outcome(request, is_ok, outcome_if_over(replay, document, current)) {
          return false
        }

        match request {
          :begin(_) => {
            made.clear()
            if targets[current].objects.any(id => taken.has(id)) { document = :spoiled }
          }
          :apply(_) => made.extend(also_created + created)
          :commit => {
            committed.push(current)
            taken.extend(made)
          }
          :roll_back => {}
        }
      }
      :failed => if pending.take() is some(request) {
        replay.failed("no")
        document = after_answer(document, request, false)
        if not is_true_outcome(request, false, outcome_if_over(replay, document, current)) {
          return false
        }
      }
      :cancel => replay.cancel()
      :retry => {
        prove not committed.has(replay.position)
        prove has_uncommitted(committed, reached, targets.size)
            == (replay.position < targets.size) by {
          first_gap_decides(committed, reached, replay.position, targets.size)
        }

        prove if document is :damaged { replay.outcomes[current] is :rollback_failed(_, _) }
        expected = due_refusal(document, current, committed, reached, targets.size)
        if try_retry(edit replay) != expected { return false }
        if expected is none { (reached, is_stopping) = (0, false) }
      }
    }

    ended = if is_answer { outcome_if_over(replay, document, current) } else { none }
    if ended is none {
      if replay.outcomes != before { return false }
    } else {
      if not differs_only_at(replay.outcomes, before, current) { return false }
      reached = current + 1
    }

    has_failed = ended is some(:failed(_))
    if event is :cancel or document is :damaged or (has_failed and on_failure is :stop) {
      is_stopping = true
    }
  }

  every at in 0..replay.outcomes.size { (replay.outcomes[at] is :applied(_)) == committed.has(at) }
}

// A target is over once an answer leaves it without a savepoint. Until then, it may have an outcome
// from before a retry.
fn outcome_if_over(replay: Replay<Int, Int>, document: Document, target: Int) -> Outcome<Int>? {
  if document is :settled | :damaged { replay.outcomes.get(target) } else { none }
}

fn differs_only_at(after: [Outcome<Int>], before: [Outcome<Int>], target: Int) -> Bool {
  every at in 0..max(after.size, before.size) { at == target or after.get(at) == before.get(at) }
}

fn due_refusal(
  document: Document,
  current: Int,
  committed: [Int],
  reached: Int,
  target_count: Int,
) -> RetryError? {
  if has_uncommitted(committed, reached, target_count) { return :not_over }
  if document is :damaged { :rollback_failed(current) } else { none }
}

fn has_uncommitted(committed: [Int], from: Int, to: Int) -> Bool {
  any at in from..to { not committed.has(at) }
}

// Returns the refusal, if there is one.
fn try_retry(edit replay: Replay<Int, Int>) -> RetryError? {
  replay.retry() catch refusal { return refusal }
  none
}

proof fn first_gap_decides(committed: List<Int>, from: Int, gap: Int, to: Int) {
  require from <= gap and not committed.has(gap) and every at in from..gap { committed.has(at) }

  claim (any at in from..to { not committed.has(at) }) == (gap < to)
}

spec fn agrees(replay: Replay<Int, Int>, document: Document, pending: Request<Int, Int>?) -> Bool {
  match replay.phase {
    :between_targets => {
      pending is none and (document is :settled or (document is :damaged and replay.is_stopping))
    }
    :between_commands(_) => pending is none and document is :in_progress
    :rollback_due(_) => pending is none and document is :spoiled
    :beginning => pending is some(:begin(_)) and document is :settled
    :applying(_, count) => {
      pending is some(:apply(command))
        and command.created_count == count
        and document is :in_progress
    }
    :committing(_) => pending is some(:commit) and document is :in_progress
    :rolling_back(_) => pending is some(:roll_back) and document is not :damaged
  }
}

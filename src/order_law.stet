// A law about a whole replay. Nothing calls this function, which is only here for its proof.

part of replay

// The current target as the host sees it, going only by the requests and its own answers.
data Attempt {
  target: List<Handle<Int>> = [],
  settings: Map<Text, Text> = Map(),
  // What each command that succeeded has created, and those and its other objects in one list.
  answers: List<List<Handle<Int>>> = [],
  made: List<Int> = [],
  // Whether a command failed, or was held back because an object was gone.
  has_failed_command: Bool = false,
  // The commands that succeeded. Only the proof's invariant reads this.
  done: ProofOnly<List<Due<Int, Handle<Int>>>> = proof_only([]),
}

// Whatever the host does, it's handed the commands of `whole_run`, in order and with exactly those
// identifiers and values, and it's only asked to commit after the last of them. A command is held
// back just if one of its objects has lost its identifier to a newer one.
//
// `whole_run` is generic in its identifiers, so it can only pass on the target's and those that
// were answered as `created` since its savepoint. With the savepoint law, which runs no target
// whose identifier an applied one has made, that keeps each target away from the others' objects.
pub fn every_step_is_replayed_in_order(
  library: Library<Int>,
  macro: Text,
  targets: List<Target<Int>>,
  on_failure: OnFailure,
  events: [Event],
) -> ProofOnly<Bool> {
  claim result
  claim never panics

  var replay = Replay.with_settings(library, macro, targets, on_failure) catch _ {
    return proof_only(true)
  }

  var attempt = Attempt {}
  spec var is_right = true
  for event in events {
    // This is the heart of the proof: each event keeps the replay on course.
    invariant is_right and is_on_course(replay, attempt)

    // Even a retry uses the macros that the replay started with.
    invariant identical(replay.library, library) and replay.macro == macro

    // An attempt takes its target from the replay, so this ties it to what the caller gave.
    invariant identical(replay.targets, targets)

    spec expected =
      whole_run(library, macro, attempt.target, SpecMap.of(attempt.settings), attempt.answers)
    spec position = replay.position
    match event {
      :next => if not replay.is_waiting() {
        request = attempt.ask(edit replay)
        spec is_right = is_right and is_right_request(request, attempt, expected)
      }
      :succeeded(created, also_created) => if replay.is_waiting() {
        attempt.succeed(edit replay, created, also_created)
      }
      :failed => if replay.is_waiting() { attempt.refuse(edit replay) }
      :cancel => replay.cancel()
      :retry => replay.retry() catch _ {}
    }

    spec is_right = is_right and is_right_outcome(new_outcome(replay, position), attempt, expected)
  }

  proof_only(is_right)
}

spec fn is_right_request(
  request: Request<Int, Int>?,
  attempt: Attempt,
  expected: Ending<Int, Handle<Int>>,
) -> Bool {
  commands = expected.run.commands
  match request {
    some(:apply(command)) => commands.get(attempt.answers.size) is some(due)
      and (due.action, due.created_count) == (command.action, command.created_count)
      and due.used.map(object => object.id) == command.used
      and identical(due.values, SpecMap.of(command.values))
      and not attempt.has_lost_any(due.used)
    some(:commit) => attempt.answers.size == commands.size
    some(:begin(_)) | some(:roll_back) | none => true
  }
}

// A target's outcome, once the replay has moved past it. Until then, it may have one from before a
// retry.
spec fn new_outcome(replay: Replay<Int, Int>, target: Int) -> Outcome<Int>? {
  if target < replay.position { replay.outcomes.get(target) } else { none }
}

// A target's results are the macro's, and a failure's path is that of the command that failed.
spec fn is_right_outcome(
  outcome: Outcome<Int>?,
  attempt: Attempt,
  expected: Ending<Int, Handle<Int>>,
) -> Bool {
  match outcome {
    some(:applied(results)) => results == expected.results.map(object => object.id)
    some(:failed(failure)) | some(:rollback_failed(failure, _)) =>
      is_right_path(failure, attempt, expected)
    some(:skipped) | none => true
  }
}

spec fn is_right_path(
  failure: Failure,
  attempt: Attempt,
  expected: Ending<Int, Handle<Int>>,
) -> Bool {
  if not attempt.has_failed_command {
    return failure.path.is_empty() and failure.cause is not :object_gone
  }

  expected.run.commands.get(attempt.answers.size) is some(due)
    and failure.path == due.path
    and (failure.cause is not :object_gone or attempt.has_lost_any(due.used))
}

spec fn Attempt.has_lost_any(self, objects: [Handle<Int>]) -> Bool {
  any object in objects { is_replaced(object, @made) }
}

fn Attempt.new(target: Target<Int>) -> Attempt {
  Attempt { target: target.objects.map(id => Handle { id, since: 0 }), settings: target.settings }
}

fn Attempt.ask(edit self, edit replay: Replay<Int, Int>) -> Request<Int, Int>? {
  proved require not replay.is_waiting() and is_on_course(replay, self)

  claim is_on_course(replay, self) and is_same_job(replay, old replay)
  claim is_right_request(result, self, (old self).expected(old replay))
  claim new_outcome(replay, old replay.position) is none | some(:skipped)

  // A replay drops its walk when it holds a command back, so look at that command first.
  if replay.phase is :between_commands(walk) {
    var ahead = copy walk
    if ahead.advance(replay.library) is :command(_) {
      proof next_is_expected(replay, self, ahead)
    }
  }

  request = replay.next()
  if replay.phase is :rolling_back(Failure { cause: :object_gone, .. }) {
    @has_failed_command = true
  }

  if replay.phase is :applying(walk, _) {
    proof next_is_expected(replay, self, walk)
  }

  if request is some(:begin(at)) { self = Attempt.new(replay.targets[at]) }

  request
}

fn Attempt.succeed(edit self, edit replay: Replay<Int, Int>, created: [Int], also_created: [Int]) {
  proved require replay.is_waiting() and is_on_course(replay, self)

  claim is_on_course(replay, self) and is_same_job(replay, old replay)
  claim is_right_outcome(
    new_outcome(replay, old replay.position),
    self,
    (old self).expected(old replay),
  )

  if replay.phase is :applying(walk, count) {
    proof next_is_expected(replay, self, walk)
    if created.size == count {
      since = @made.size + also_created.size + created.size
      answer = created.map(id => Handle { id, since })
      proof answer_keeps_course(replay, self, walk, answer)
      @answers.push(answer)
      @made.extend(also_created + created)
      @done = proof_only(if walk.due(replay.library) is some(due) { @done + [due] } else { @done })
    } else {
      @has_failed_command = true
    }
  }

  replay.succeeded(created, also_created)
}

fn Attempt.refuse(edit self, edit replay: Replay<Int, Int>) {
  proved require replay.is_waiting() and is_on_course(replay, self)

  claim is_on_course(replay, self) and is_same_job(replay, old replay)
  claim is_right_outcome(
    new_outcome(replay, old replay.position),
    self,
    (old self).expected(old replay),
  )

  if replay.phase is :applying(walk, _) {
    proof next_is_expected(replay, self, walk)
    @has_failed_command = true
  }

  replay.failed("no")
}

spec fn is_same_job(replay: Replay<Int, Int>, earlier: Replay<Int, Int>) -> Bool {
  identical(replay.library, earlier.library)
    and replay.macro == earlier.macro
    and identical(replay.targets, earlier.targets)
}

spec fn Attempt.expected(self, replay: Replay<Int, Int>) -> Ending<Int, Handle<Int>> {
  whole_run(replay.library, replay.macro, @target, SpecMap.of(@settings), @answers)
}

spec fn is_on_course(replay: Replay<Int, Int>, attempt: Attempt) -> Bool {
  match replay.phase {
    :between_targets => true
    :beginning => {
      replay.targets.get(replay.position) is some(target)
        and identical(attempt, Attempt.new(target))
    }
    :between_commands(walk) | :applying(walk, _) => {
      replay.uncommitted.ids == attempt.made and completes_run(replay, attempt, walk)
    }
    :committing(results) => not attempt.has_failed_command
      and results == attempt.expected(replay).results.map(object => object.id)
    :rollback_due(failure) | :rolling_back(failure) =>
      is_right_path(failure, attempt, attempt.expected(replay))
  }
}

// Whatever the host goes on to answer, what's done and what the walk has left make up the whole
// run.
spec fn completes_run(replay: Replay<Int, Int>, attempt: Attempt, walk: Walk<Handle<Int>>) -> Bool {
  not attempt.has_failed_command
    and attempt.done.size == attempt.answers.size
    and every run: Run<Int, Handle<Int>> {
      if attempt.answers.is_prefix_of(run.answers) and identical(run.commands, attempt.done) {
        identical(
          walk.finish(replay.library, run),
          whole_run(
            replay.library,
            replay.macro,
            attempt.target,
            SpecMap.of(attempt.settings),
            run.answers,
          ),
        )
      }
    }
}

proof fn next_is_expected(replay: Replay<Int, Int>, attempt: Attempt, walk: Walk<Handle<Int>>) {
  require completes_run(replay, attempt, walk)

  spec so_far = Run<Int, Handle<Int>> { answers: attempt.answers, commands: attempt.done }

  claim identical(walk.finish(replay.library, so_far), attempt.expected(replay))
  claim if walk.due(replay.library) is some(due) {
    identical(attempt.expected(replay).run.commands.get(attempt.answers.size), some(due))
  }
}

proof fn answer_keeps_course(
  replay: Replay<Int, Int>,
  attempt: Attempt,
  walk: Walk<Handle<Int>>,
  created: List<Handle<Int>>,
) {
  require completes_run(replay, attempt, walk)

  claim every run: Run<Int, Handle<Int>> {
    if walk.due(replay.library) is some(due)
        and (attempt.answers + [created]).is_prefix_of(run.answers)
        and identical(run.commands, attempt.done + [due]) {
      identical(
        walk.finish_after_step(replay.library, Ending { run, results: created }),
        whole_run(
          replay.library,
          replay.macro,
          attempt.target,
          SpecMap.of(attempt.settings),
          run.answers,
        ),
      )
    }
  } by {
    due_comes_next(walk, replay.library, Run { ..run, commands: attempt.done })
  }
}

// Repeats a macro on a list of targets, under a savepoint for each.

part order_law, retry_law, savepoint_law

import ./creations { Creations, Handle, handles, ids_of, is_replaced }
import ./library { Library }
import ./meaning { Due, Ending, Run, whole_run }
import ./outcome { Cause, Failure, Outcome }
import ./walk { Command, Walk, due_comes_next }

// What the host has to do next. It answers each request with `succeeded` or `failed`.
pub type Request<Action: Owned, Id: Owned> =
  | begin(target: Int)  // Set a savepoint for the target at this position.
  | apply(Command<Action, Id>)
  | commit     // Keep the changes, and release the savepoint.
  | roll_back  // Go back to the savepoint, and release it.

pub data Target<Id: Owned> {
  // One for each of the macro's parameters.
  objects: List<Id>,
  // Values for some of the macro's settings, by name. The rest take their defaults.
  settings: Map<Text, Text> = Map(),
}

pub type OnFailure = carry_on | stop

pub type Replay<Action: Owned, Id: Owned + Key> {
  // This is a copy, so editing a macro doesn't affect a replay that's under way.
  library: Library<Action>,
  macro: Text,
  targets: List<Target<Id>>,
  on_failure: OnFailure,
  phase: Phase<Id> = :between_targets,
  // The position of the target that's under way or comes next, or the end of the list.
  position: Int = 0,
  is_stopping: Bool = false,
  // What the current target's commands have made, and what those of the applied targets did.
  uncommitted: Creations<Id> = Creations.new(),
  committed: Set<Id> = Set(),
  // One for each target that's over, in order. During a retry there's one for every target, and
  // each stays until a new one takes its place.
  pub readonly outcomes: List<Outcome<Id>> = [],
}
  claim @library.get(@macro) is some(macro)
    and every target in @targets { target.objects.size == macro.parameters.size }
  claim 0 <= @position <= @targets.size
  claim @position < @targets.size or @phase is :between_targets
  claim @outcomes.size == @position or @outcomes.size == @targets.size
  claim @outcomes.get(@position) is not some(:applied(_))
  claim if @phase is :between_commands(walk) { walk.fits(@library) }
  claim if @phase is :applying(walk, count) {
    walk.fits(@library) and walk.is_at_command(@library, count)
  }

type Phase<Id: Owned> =
  // In these, it's the replay's turn.
  | between_targets
  | between_commands(Walk<Handle<Id>>)
  | rollback_due(Failure)
  // In these, it's waiting for the host's answer.
  | beginning
  | applying(walk: Walk<Handle<Id>>, created_count: Int)
  | committing(results: List<Id>)
  | rolling_back(Failure)

pub type StartError =
  | unknown_macro(Text)
  | wrong_input_count(target: Int, expected: Int, found: Int)
  | unknown_setting(target: Int, setting: Text)

StartError is Shown {
  fn text(self) -> Text {
    match self {
      :unknown_macro(name) => "there's no macro named {name}"
      :wrong_input_count(target, expected, found) => {
        "target {target + 1} has {found.with_noun("object", "objects")} instead of {expected}"
      }
      :unknown_setting(target, setting) => {
        "target {target + 1} gives {setting}, which isn't a setting"
      }
    }
  }
}

pub type RetryError = not_over | rollback_failed(target: Int)

RetryError is Shown {
  fn text(self) -> Text {
    match self {
      :not_over => "the replay isn't over yet"
      :rollback_failed(target) => "target {target + 1} couldn't be rolled back"
    }
  }
}

// Each target has an object for each of the macro's parameters, and gives no settings.
pub fn Replay.new(
  take library: Library<Action>,
  macro: Str,
  take targets: List<List<Id>>,
  on_failure: OnFailure = :carry_on,
) -> Replay<Action, Id> fails StartError {
  claim never panics
  claim succeeds
    == ((old library).get(macro) is some(found)
      and every target in old targets { target.size == found.parameters.size })

  // The laws are about `with_settings`, and this is the replay that it starts.
  claim if succeeds {
    identical(result, Replay { library: old library, macro, targets: result.targets, on_failure })
      and result.targets.size == old targets.size
      and every at, target in result.targets {
        target.objects == (old targets)[at] and target.settings.is_empty()
      }
  }

  var plain = List<Target<Id>>()
  for objects in take targets { plain.push(Target { objects }) }
  Replay.with_settings(library, macro, plain, on_failure)
}

// The same, for targets that may have values of their own.
pub fn Replay.with_settings(
  take library: Library<Action>,
  macro: Str,
  take targets: List<Target<Id>>,
  on_failure: OnFailure = :carry_on,
) -> Replay<Action, Id> fails StartError {
  claim never panics
  claim succeeds
    == ((old library).get(macro) is some(found) and every target in old targets {
      target.objects.size == found.parameters.size
        and every name, _ in target.settings { found.settings.has(name) }
    })

  saved = library.get(macro) else fail :unknown_macro(macro)
  expected = saved.parameters.size
  for at, target in targets {
    if target.objects.size != expected {
      fail :wrong_input_count(at, expected, target.objects.size)
    }

    for name, _ in target.settings {
      if not saved.settings.has(name) { fail :unknown_setting(at, name) }
    }
  }

  Replay { library, macro, targets, on_failure }
}

// Whether a request has been handed out and not yet answered.
pub fn Replay.is_waiting(self) -> Bool {
  @phase is :beginning | :applying(_, _) | :committing(_) | :rolling_back(_)
}

// Hands out the next request, or none once the replay or the retry is over.
pub fn Replay.next<Action: Owned + Copy, Id: Owned + Copy + Key>(
  edit self,
) -> Request<Action, Id>? {
  require not @is_waiting()

  claim never panics
  claim terminates

  match replace(edit @phase, :between_targets) {
    :between_targets => {
      if @is_stopping { @skip_remaining() }
      if @position == @targets.size { return none }
      @phase = :beginning
      :begin(@position)
    }
    :between_commands(_) if @is_stopping => @request_rollback(Failure { cause: :canceled })
    :between_commands(walk) => @request_next_step(walk)
    :rollback_due(failure) => @request_rollback(failure)
    :beginning | :applying(_, _) | :committing(_) | :rolling_back(_) => panic("no answer yet")
  }
}

fn Replay.request_next_step<Action: Owned + Copy, Id: Owned + Copy + Key>(
  edit self,
  take walk: Walk<Handle<Id>>,
) -> Request<Action, Id> {
  proved require @position < @targets.size and walk.fits(@library)

  match walk.advance(@library) {
    :command(command) => {
      // The host couldn't refuse this itself, since it would find the newer object.
      if command.used.any(object => @uncommitted.has_replaced(object)) {
        return @request_rollback(Failure { cause: :object_gone, path: walk.path() })
      }

      Command { action, used, created_count, values } = take command
      @phase = :applying(walk, created_count)
      :apply(Command { action, used: ids_of(used), created_count, values })
    }
    :finished(results) => {
      @phase = :committing(ids_of(results))
      :commit
    }
  }
}

fn Replay.request_rollback(edit self, take failure: Failure) -> Request<Action, Id> {
  proved require @position < @targets.size

  @phase = :rolling_back(failure)
  :roll_back
}

// Says that the request was carried out. For a command, pass the objects that it created, in the
// same order as when it was recorded, and any others that it made. No step can refer to those,
// unless they're in `created` too.
pub fn Replay.succeeded<Action: Owned, Id: Owned + Copy + Key>(
  edit self,
  created: [Id] = [],
  also_created: [Id] = [],
) {
  require @is_waiting()

  claim never panics

  match replace(edit @phase, :between_targets) {
    :beginning => @start_target()
    // With more or fewer objects, there's no telling which ones the later steps meant.
    :applying(walk, expected) if created.size != expected => {
      cause = Cause.wrong_created_count(expected, created.size)
      @phase = :rollback_due(Failure { cause, path: walk.path() })
    }
    :applying(walk, _) => {
      // The others go first, so that `created` wins if an identifier is in both lists.
      _ = @uncommitted.add(also_created)
      var moved_on = walk
      moved_on.complete_step(@library, @uncommitted.add(created))
      @phase = :between_commands(moved_on)
    }
    :committing(results) => {
      @committed.extend(@uncommitted.ids)
      @end_target(:applied(results))
    }
    :rolling_back(failure) => @give_up_target(failure)
    :between_targets | :between_commands(_) | :rollback_due(_) => panic("no request")
  }
}

fn Replay.start_target<Action: Owned, Id: Owned + Copy + Key>(edit self) {
  proved require @position < @targets.size

  @uncommitted = Creations.new()
  macro = @library.get(@macro) else panic("`new` found the macro")
  target = @targets[@position]

  // The targets were chosen before the replay began. If one of their identifiers has been given out
  // since, its object is gone, and the host would take it for an earlier target's new one.
  @phase = match target.objects.find_where(id => @committed.has(id)) {
    some(at) => :rollback_due(Failure { cause: :input_gone(macro.parameters[at]) })
    none => :between_commands(Walk.new(macro, handles(target.objects, 0), target.settings))
  }
}

// Says that the request failed. A command may have done part of its work by then.
pub fn Replay.failed(edit self, reason: Str) {
  require @is_waiting()

  claim never panics

  match replace(edit @phase, :between_targets) {
    :beginning => @give_up_target(Failure { cause: :begin_failed(reason) })
    :applying(walk, _) => {
      @phase = :rollback_due(Failure { cause: :command_failed(reason), path: walk.path() })
    }
    :committing(_) => @phase = :rollback_due(Failure { cause: :commit_failed(reason) })
    // The document is now in an unknown state, so it isn't safe to go on.
    :rolling_back(failure) => {
      @end_target(:rollback_failed(failure, reason))
      @is_stopping = true
    }
    :between_targets | :between_commands(_) | :rollback_due(_) => panic("no request")
  }
}

fn Replay.give_up_target(edit self, take failure: Failure) {
  proved require @position < @targets.size and @phase is :between_targets

  @end_target(:failed(failure))
  if @on_failure is :stop { @is_stopping = true }
}

fn Replay.skip_remaining(edit self) {
  proved require @phase is :between_targets

  while @position < @targets.size {
    decreases @targets.size - @position
    invariant old @position <= @position
    invariant @outcomes.size == max(old @outcomes.size, @position)
    invariant every at, outcome in @outcomes {
      if old @position <= at < @position and (old @outcomes).get(at) is not some(:applied(_)) {
        outcome is :skipped
      } else {
        identical(some(outcome), (old @outcomes).get(at))
      }
    }

    @end_target(:skipped)
  }
}

fn Replay.end_target(edit self, take outcome: Outcome<Id>) {
  proved require @position < @targets.size and @phase is :between_targets

  if @position < @outcomes.size { @outcomes[@position] = outcome } else { @outcomes.push(outcome) }
  @position = first_unapplied(@outcomes, @position + 1)
}

fn first_unapplied<Id: Owned>(outcomes: [Outcome<Id>], from: Int) -> Int {
  claim from <= result <= max(from, outcomes.size)
  claim every passed in from..result { outcomes.get(passed) is some(:applied(_)) }
  claim outcomes.get(result) is not some(:applied(_))

  var at = from
  while outcomes.get(at) is some(:applied(_)) {
    decreases outcomes.size - at

    at += 1
  }

  at
}

// Has the current target rolled back, unless its commit was already handed out, and skips the rest.
// The host still has to answer requests until `next` returns none.
pub fn Replay.cancel(edit self) { @is_stopping = true }

// Starts again on the targets that failed or were skipped, once the replay is over.
pub fn Replay.retry(edit self) fails RetryError {
  claim never panics
  claim if fails { identical(self, old self) }

  if @position < @targets.size { fail :not_over }
  if @outcomes.find_where(outcome => outcome is :rollback_failed(_, _)) is some(at) {
    fail :rollback_failed(at)
  }

  // `committed` stays, so that a retried target isn't run on an object that an applied one made.
  @position = first_unapplied(@outcomes, 0)
  @is_stopping = false
}

// Runs a whole replay, for a host that can carry out each request as it comes.

import ./outcome { Outcome }
import ./replay { Replay, Request }

// Says why the host couldn't do what was asked.
pub data HostError { reason: Text }

HostError is Shown {
  fn text(self) -> Text { @reason }
}

// The objects that a command made, as in its report.
pub data Made<Id: Owned> { created: List<Id> = [], also_created: List<Id> = [] }

pub trait Host {
  type Action: Owned + Copy
  type Id: Owned + Copy + Key

  // Sets a savepoint. Only one is set at a time.
  begin(edit self) fails HostError

  // Runs a command that has no values, and returns the objects that it created.
  apply(edit self, action: Self.Action, used: [Self.Id]) -> List<Self.Id> fails HostError

  // The same, for any command. By default it refuses one with values, which would do something else
  // if it were run without them.
  apply_with_values(
    edit self,
    action: Self.Action,
    used: [Self.Id],
    values: Map<Text, Text>,
  ) -> List<Self.Id> fails HostError {
    if not values.is_empty() { fail HostError { reason: "this host takes no values" } }
    @apply(action, used)
  }

  // The same, for a command that may make other objects too. By default it has none.
  apply_with_others(
    edit self,
    action: Self.Action,
    used: [Self.Id],
    values: Map<Text, Text>,
  ) -> Made<Self.Id> fails HostError {
    Made { created: @apply_with_values(action, used, values) }
  }

  // Keeps the changes since the savepoint, and releases it.
  commit(edit self) fails HostError

  // Goes back to the savepoint, and releases it.
  roll_back(edit self) fails HostError
}

// Has the host carry out every request in turn, and returns an outcome for each target. With `take`
// in place of `edit`, it would run a copy, and the caller's replay could apply those targets again.
pub fn Host.run_replay(
  edit self,
  edit replay: Replay<Self.Action, Self.Id>,
) -> List<Outcome<Self.Id>> {
  @finish_replay(edit replay)
  replay.outcomes
}

// The same, for a caller that reads `replay.outcomes` itself.
pub fn Host.finish_replay(edit self, edit replay: Replay<Self.Action, Self.Id>) {
  while replay.next() is some(request) {
    made = @carry_out(request) catch error {
      replay.failed(error.reason)
      continue
    }

    replay.succeeded(made.created, made.also_created)
  }
}

fn Host.carry_out(edit self, request: Request<Self.Action, Self.Id>) -> Made<Self.Id>
    fails HostError {
  match request {
    :begin(_) => @begin()
    :apply(command) => return @apply_with_others(command.action, command.used, command.values)
    :commit => @commit()
    :roll_back => @roll_back()
  }

  Made {}
}

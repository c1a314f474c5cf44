// Ways for the other tests to run a replay, and a host that notes its commands.

import macros { Host, HostError, Made, Replay, Request }

// Takes one request, if there is one, and answers with what `respond` made or with its failure.
// `respond` is given the replay too, so that it can cancel while the request is open.
pub fn answer_next<Action: Owned + Copy, Id: Owned + Copy + Key>(
  edit replay: Replay<Action, Id>,
  respond: fn(Request<Action, Id>, edit Replay<Action, Id>) -> Made<Id> fails HostError,
) -> Request<Action, Id>? {
  request = try replay.next()
  made = respond(request, edit replay) catch error {
    replay.failed(error.reason)
    return request
  }

  replay.succeeded(made.created, made.also_created)
  request
}

// Answers every request that's left in that way, and returns them.
pub fn drive<Action: Owned + Copy, Id: Owned + Copy + Key>(
  edit replay: Replay<Action, Id>,
  respond: fn(Request<Action, Id>, edit Replay<Action, Id>) -> Made<Id> fails HostError,
) -> ignorable List<Request<Action, Id>> {
  var requests = List<Request<Action, Id>>()
  while answer_next(edit replay, respond) is some(request) { requests.push(request) }
  requests
}

pub fn carry_out<H: Host>(edit host: H, request: Request<H.Action, H.Id>) -> Made<H.Id>
    fails HostError {
  match request {
    :begin(_) => host.begin()
    :apply(command) => return host.apply_with_others(command.action, command.used, command.values)
    :commit => host.commit()
    :roll_back => host.roll_back()
  }

  Made {}
}

pub type Way = by_hand | run_replay | finish_replay

pub fn run<H: Host>(edit host: H, edit replay: Replay<H.Action, H.Id>, way: Way) {
  match way {
    :by_hand => drive(edit replay, (request, _) => carry_out(edit host, request))
    :run_replay => {
      outcomes = host.run_replay(edit replay)
      expect outcomes == replay.outcomes
    }
    :finish_replay => host.finish_replay(edit replay)
  }
}

// Notes each command, as in "label 100 text=Pump". A box or a label is a new object.
pub data Journal {
  commands: List<Text> = [],
  next_id: Int = 100,
  // The one command that fails. Without one, no target may be rolled back.
  failing: Text? = none,
}

pub Journal is Host {
  Action = Text
  Id = Int

  fn begin(edit self) {}
  fn commit(edit self) {}

  fn roll_back(edit self) {
    if @failing is none { panic("nothing fails here") }
  }

  fn apply(edit self, action: Text, used: [Int]) -> List<Int> {
    @apply_with_values(action, used, Map())
  }

  fn apply_with_values(edit self, action: Text, used: [Int], values: Map<Text, Text>) -> List<Int> {
    command = "{action} {used[0]}" + values.map((name, text) => " {name}={text}").join("")
    @commands.push(command)
    if @failing == command { fail HostError { reason: "no" } }
    if action != "box" and action != "label" { return [] }
    @next_id += 1
    [@next_id - 1]
  }
}

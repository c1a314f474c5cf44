// Replays of a command that makes other objects besides those that its step names.

import macros { Failure, Host, Library, Outcome, Recorder, Replay, Report }

// Gives each explode the next body, from 5 on. The first one's handle is 2.
type Workshop { commands: List<Text> = [] }

Workshop is Host {
  Action = Text
  Id = Int

  fn begin(edit self) {}
  fn commit(edit self) {}
  fn roll_back(edit self) { @commands.push("roll back") }

  fn apply(edit self, action: Text, used: [Int]) -> List<Int> {
    @commands.push("{action} {used[0]}")
    [4 + @commands.size]
  }
}

fn exploding(shapes: [Int]) -> Replay<Text, Int> {
  var recorder = Recorder<Text, Int>.new()
  recorder.record(Report {
    operation: :command("explode"),
    used: [1],
    deleted: [1],
    created: [4],
    also_created: [1],
  })

  recording = recorder.recording("m")
  Replay.new(Library.of([recording.macro]), "m", recording.targets(1, shapes))
}

fn input_gone() -> Outcome<Int> { :failed(Failure { cause: :input_gone("input1") }) }

test "a target isn't run on the handle that another one made, even in a retry" {
  var workshop = Workshop {}, replay = exploding([2, 3, 2])
  for commands in ["explode 2, explode 3, roll back", "roll back"] {
    workshop.finish_replay(edit replay)
    expect replace(edit workshop.commands, []).join(", ") == commands
    expect replay.outcomes == [:applied([5]), :applied([6]), input_gone()]
    replay.retry()
  }
}

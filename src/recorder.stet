// Follows the user's commands, undos and redos while a macro is being recorded.

import ./identities { Identities, Trace }
import ./recording { NotAResult, Recording, Report }

pub type Recorder<Action: Owned, Id: Owned + Key> {
  // The commands that haven't been undone, oldest first, with the identifiers that they were
  // reported with.
  pub readonly kept: List<Report<Action, Id>> = [],
  // Which objects each of those reports meant.
  traces: List<Trace> = [],
  identities: Identities<Id> = Identities.new(),
  // The commands that a redo would bring back, with the next one last.
  undone: List<(Report<Action, Id>, Trace)> = [],
  // How many commands from before the recording are undone. They're redone ahead of any of ours.
  earlier_undone: Int = 0,
}
  claim @traces.size == @kept.size
  claim @earlier_undone >= 0
  claim @earlier_undone == 0 or @kept.is_empty()

pub fn Recorder.new() -> Recorder<Action, Id> { Recorder {} }

// Adds a command. As in any editor, what was undone can't be redone after that.
pub fn Recorder.record<Action: Owned, Id: Owned + Key + Copy>(
  edit self,
  take report: Report<Action, Id>,
) {
  claim identical(@kept, old @kept + [old report])
  claim not @can_redo()

  @traces.push(@identities.follow(report))
  @kept.push(report)
  @undone.clear()
  @earlier_undone = 0
}

// Leaves out the latest command. Undoing one from before the recording doesn't change the macro.
// `returned` has the old and the new identifier of each object that came back under a new one.
pub fn Recorder.undo<Action: Owned, Id: Owned + Key + Copy>(edit self, returned: [(Id, Id)] = []) {
  claim identical(@kept, (old @kept)[..max(old @kept.size - 1, 0)])

  latest = @traces.pop() else Trace {}
  @identities.undo(latest, returned)
  if @kept.pop() is some(report) { @undone.push((report, latest)) } else { @earlier_undone += 1 }
}

pub data NothingToRedo {}

NothingToRedo is Shown {
  fn text(self) -> Text { "the recorder didn't see that command being undone" }
}

// Whether the recorder saw an undo that a redo would take back.
pub fn Recorder.can_redo(self) -> Bool { @earlier_undone > 0 or not @undone.is_empty() }

// Takes back the latest undo. It fails if that came before the recording, since the macro would
// miss a command that the user saw happen. The host should then `record` the command.
pub fn Recorder.redo<Action: Owned, Id: Owned + Key + Copy>(edit self) fails NothingToRedo {
  claim fails == not (old self).can_redo()
  claim if fails { identical(self, old self) }

  if @earlier_undone > 0 {
    @earlier_undone -= 1
  } else {
    (report, redone) = @undone.pop() else fail NothingToRedo {}
    @identities.redo(redone)
    @kept.push(report)
    @traces.push(redone)
  }
}

// Makes a macro of the commands so far. The recorder can go on afterward, even if this fails.
pub fn Recorder.recording<Action: Owned + Copy, Id: Owned + Key + Copy>(
  self,
  name: Str,
) -> Recording<Action, Id> fails NotAResult {
  if not @identities.have_changed { return Recording.of(name, @kept) }

  reports = List.filled_by(@kept.size, at => @identities.aliased(@kept[at], @traces[at]))
  Recording { macro, inputs, .. } = Recording.of(name, reports)
  Recording {
    macro,
    inputs: @identities.ids_of(inputs),
    superseded: @identities.superseded(inputs),
  }
}

// A law about several calls, which is only here for its proof: a command that's undone leaves no
// trace, and a redo takes back exactly what the undo did.
pub fn undo_and_redo_cancel_out(start: Recorder<Int, Int>, report: Report<Int, Int>) -> Bool {
  claim succeeds and result

  var undone = copy start
  undone.record(report)
  undone.undo()

  var redone = copy start
  redone.undo()
  redone.redo()

  undone.kept == start.kept
    and Recorder { ..redone, identities: start.identities } == start
    and redone.identities.has_same_objects(start.identities)
}

// Follows the user's commands, undos and redos while a macro is being recorded.

part undo_law

import ./definition { Operation }
import ./identities { Identities, Trace }
import ./positions { Positions, parts_settle_the_whole }
import ./recording { NotAResult, Recording, Report, Survey }

pub type Recorder<Action: Owned, Id: Owned + Key> {
  // The commands that haven't been undone, oldest first, with the identifiers that they were
  // reported with.
  pub readonly kept: List<Report<Action, Id>> = [],
  // What else is known about each of those.
  entries: List<Entry> = [],
  identities: Identities<Id> = Identities.new(),
  // What each redo would bring back, with the next one last.
  undone: List<Undone<Action, Id>> = [],
  // How many commands from before the recording are undone. They're redone ahead of any of ours.
  earlier_undone: Int = 0,
}
  claim @entries.size == @kept.size
  claim @earlier_undone >= 0
  claim @earlier_undone == 0 or every entry in @entries { not entry.is_undoable }

type Entry { objects: Trace, is_undoable: Bool }

// What one undo took out: the undone command, and then those that were left out with it.
type Undone<Action: Owned, Id: Owned> {
  reports: List<Report<Action, Id>>,
  entries: List<Entry>,
  positions: Positions,
  // How many reports were kept. If there are more by its redo, some were recorded since.
  kept_count: Int,
}
  claim @entries.size == @reports.size

pub fn Recorder.new() -> Recorder<Action, Id> { Recorder {} }

// Adds a command. As in any editor, what was undone can't be redone after that.
pub fn Recorder.record<Action: Owned, Id: Owned + Key + Copy>(
  edit self,
  take report: Report<Action, Id>,
) {
  claim identical(@kept, old @kept + [old report])
  claim not @can_redo()

  @entries.push(Entry { objects: @identities.follow(report), is_undoable: true })
  @kept.push(report)
  @undone.clear()
  @earlier_undone = 0
}

// Adds a command that isn't on the host's undo stack, such as an export. It only reads its objects.
pub fn Recorder.record_without_undo<Action: Owned, Id: Owned + Key + Copy>(
  edit self,
  take operation: Operation<Action>,
  used: [Id],
  take values: Map<Text, Text> = Map(),
) {
  claim @kept.last() is some(added)
    and identical(@kept, old @kept + [added])
    and identical(added.operation, old operation)
    and added.used == used
    and identical(added.values, old values)
    and added.has_other_effects

  // It changes neither what an undo would take back, nor what a redo would bring back.
  claim @latest_undoable() == (old self).latest_undoable()
  claim identical(@undone, old @undone) and @earlier_undone == old @earlier_undone

  report = Report<Action, Id> { operation, values, used, only_read: used, has_other_effects: true }
  @entries.push(Entry { objects: @identities.follow(report), is_undoable: false })
  @kept.push(report)
}

fn Recorder.latest_undoable(self) -> Int? { @entries.find_last_where(entry => entry.is_undoable) }

// Leaves out the latest command that's on the undo stack. Any command that read an object which it
// made is left out too, and those are returned. Undoing one from before the recording doesn't
// change the macro, but may put an object in doubt, as `UnclearObject` says.
//
// `returned` has the old and the new identifier of each object that came back under a new one.
pub fn Recorder.undo<Action: Owned + Copy, Id: Owned + Key + Copy>(
  edit self,
  returned: [(Id, Id)] = [],
) -> ignorable List<Report<Action, Id>> {
  spec was = old self

  claim if every entry in was.entries { not entry.is_undoable } {
    identical(@kept, was.kept) and result.is_empty()
  }

  claim if was.entries.last()?.is_undoable == true {
    identical(@kept, was.kept[..was.kept.size - 1]) and result.is_empty()
  }

  // Only the undone command and those that need it go, and the host is told of the latter.
  claim every latest in 0..was.kept.size {
    if was.is_next_to_undo(latest) {
      any gone: Positions {
        (every at in 0..was.kept.size { gone.has(at) == was.needs(at, latest) })
          and gone.splits(was.kept, [was.kept[latest]] + result, @kept)
          and any entries: List<Entry> { gone.splits(was.entries, entries, @entries) }
      }
    }
  }

  start = @latest_undoable() else {
    @identities.undo_before_recording(returned)
    @earlier_undone += 1
    return []
  }

  @identities.undo(@entries[start].objects, returned)
  made = Set.of(@entries[start].objects.made)
  positions = Positions.among(start, @kept.size, at => {
    at == start or @entries[at].objects.used.any(object => made.has(object))
  })

  reports = positions.take_out(edit @kept)
  entries = positions.take_out(edit @entries)
  left_out = copy reports[1..]
  @undone.push(Undone { reports, entries, positions, kept_count: @kept.size })
  left_out
}

spec fn Recorder.is_next_to_undo(self, position: Int) -> Bool {
  every at, entry in @entries { at < position or entry.is_undoable == (at == position) }
}

// Whether the report at `at` is the one at `position`, or a later one that uses what that made.
spec fn Recorder.needs(self, at: Int, position: Int) -> Bool {
  user = @entries.get(at) else return false
  maker = @entries.get(position) else return false
  at == position
    or (at > position and any object in user.objects.used { maker.objects.made.has(object) })
}

pub data NothingToRedo {}

NothingToRedo is Shown {
  fn text(self) -> Text { "the recorder didn't see that command being undone" }
}

// Whether the recorder saw an undo that a redo would take back.
pub fn Recorder.can_redo(self) -> Bool { @earlier_undone > 0 or not @undone.is_empty() }

// Takes back the latest undo. It fails if that came before the recording, since the macro would
// miss a command that the user saw happen. The host should then `record` the command.
pub fn Recorder.redo<Action: Owned, Id: Owned + Key + Copy>(edit self) fails NothingToRedo {
  claim fails == not (old self).can_redo()
  claim if fails { identical(self, old self) }

  // The reports go back where they were, unless some were recorded since.
  claim if old @earlier_undone == 0 and (old @undone).last() is some(next) {
    if old @kept.size == next.kept_count {
      next.positions.splits(@kept, next.reports, old @kept)
    } else {
      identical(@kept, old @kept + next.reports)
    }
  }

  if @earlier_undone > 0 {
    @earlier_undone -= 1
    return
  }

  Undone { reports, entries, positions, kept_count } = @undone.pop() else fail NothingToRedo {}
  @identities.redo(entries[0].objects)
  if @kept.size == kept_count {
    positions.put_back(edit @kept, reports)
    positions.put_back(edit @entries, entries)
  } else {
    // What was recorded since didn't see this command's work, so it has to come first.
    @kept.append(reports)
    @entries.append(entries)
  }
}

// A step uses an object whose identifier is no longer known. An undo gave it a new one, and then an
// undo of a command from before the recording had that as a pair's old identifier.
pub data UnclearObject {
  // The position of the report that uses it, counted from 0.
  step: Int,
}

UnclearObject is Shown {
  fn text(self) -> Text {
    "an undo left it unclear which object step {@step + 1} means"
  }
}

// Makes a macro of the commands so far. The recorder can go on afterward, even if this fails.
pub fn Recorder.recording<Action: Owned + Copy, Id: Owned + Key + Copy>(
  self,
  name: Str,
) -> Recording<Action, Id> fails NotAResult | UnclearObject {
  // Until an undo comes with a pair, the reports can be read as they came. That saves rewriting
  // them all, and what's proved of `Recording.of` is then about the host's own reports.
  if not @identities.have_changed { return Recording.of(name, @kept) }

  // After that, one object may have different identifiers in different reports, or be in doubt.
  reports = List.filled_by(@kept.size, at => @identities.aliased(@kept[at], @entries[at].objects))
  if @first_unclear_step(reports) is some(step) { fail UnclearObject { step } }
  @identities.unaliased(Recording.of(name, reports))
}

fn Recorder.first_unclear_step(self, reports: [Report<Action, Int>]) -> Int? {
  is_unclear = @entries.map(entry => @identities.is_unclear(entry.objects))
  if not is_unclear.has(true) { return none }
  for at, is_needed in Survey.of(reports).is_needed {
    if is_needed and is_unclear[at] { return at }
  }

  none
}

// A plain model of what the recorder should hold during a random history. Its reports have the
// editor's serial numbers in place of identifiers, and each has an operation of its own.

import macros { Operation, Recording, Report }
import ./history_editor { Change, Return }

pub data Model {
  // The reports that the macro should be made from.
  kept: List<Report<Int, Int>> = [],
  // The undos that the recorder can take back.
  undos: List<Undo> = [],
  // The objects that an undo gave a new identifier, and the commands that use one that's in doubt.
  renumbered: Set<Int> = Set(),
  unclear: List<Operation<Int>> = [],
  // The identifiers that an object in doubt has given up. For all that the reports say, it's still
  // there, so one that comes back from before the recording with such an identifier passes for it.
  vacated: Set<Int> = Set(),
}

// `reports` is the list as it was before the undo, which took `removed` out of it.
pub data Undo {
  reports: List<Report<Int, Int>>,
  removed: List<Report<Int, Int>>,
  has_export_since: Bool = false,
}

pub fn operations(reports: [Report<Int, Int>]) -> List<Operation<Int>> {
  reports.map(report => report.operation)
}

pub fn Model.record(edit self, report: Report<Int, Int>) {
  @unclear.retain(operation => operation != report.operation)
  @kept.push(report)
  @undos.clear()
}

pub fn Model.record_export(edit self, report: Report<Int, Int>) {
  @kept.push(report)
  for edit undo in @undos { undo.has_export_since = true }
}

// Returns the exports that have to go with the change.
pub fn Model.undo(edit self, change: Change, returns: [Return]) -> List<Operation<Int>> {
  for back in returns {
    if back.new_id != back.old_id { @renumbered.add(back.object) }
  }

  :command(command) = change else {
    @undos.push(Undo { reports: @kept, removed: [] })
    return []
  }

  undone = command.report.operation
  made = command.made()
  removed = @kept.filter(report => {
    report.operation == undone or report.used.any(object => made.has(object))
  })

  @undos.push(Undo { reports: @kept, removed })
  @kept.retain(report => not removed.has(report))
  operations(removed).filter(operation => operation != undone)
}

// Predicts the doubt from an object that's back from before the recording, ahead of that `undo`.
// `holder` is any other object that has its old identifier.
pub fn Model.raise_doubt(edit self, back: Return, holder: Int?) {
  if back.new_id == back.old_id {
    if @vacated.has(back.old_id) { @renumbered.add(back.object) }
    return
  }

  // The recorder isn't told what a redo from before the recording deletes. So if no other object
  // has the old identifier, the returning one seems to have it still.
  doubted = holder else back.object
  if not @renumbered.has(doubted) { return }
  if holder is none { @vacated.add(back.old_id) }
  reports = @kept + @undos.flat_map(undo => undo.removed)
  @unclear.append(operations(reports.filter(report => report.used.has(doubted))))
}

pub fn Model.can_redo(self) -> Bool { not @undos.is_empty() }

pub fn Model.redo(edit self) {
  undo = @undos.pop() else panic("there's nothing to redo")
  @kept = if undo.has_export_since { @kept + undo.removed } else { undo.reports }
}

pub fn Model.first_unclear_step(self) -> Int? {
  @kept.find_where(report => @unclear.has(report.operation) and @stays(report.operation))
}

// Whether a command isn't scratch work. Handing back every object keeps `NotAResult` out of the
// way.
fn Model.stays(self, operation: Operation<Int>) -> Bool {
  reports = @kept.map(report => Report { ..report, created: report.also_created + report.created })
  Recording.of("m", reports).macro.steps.any(step => step.operation == operation)
}

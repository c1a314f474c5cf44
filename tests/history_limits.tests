// All that the random histories leave out, because the reports couldn't tell two objects apart.
// README.md has these among its limits.

import macros { Report }
import ./history_editor { Change, Editor, Return, outside_objects }

// In modes that take objects along, only these may go. The recorder can't follow an object that it
// was never told of.
pub fn known_objects(kept: [Report<Int, Int>]) -> List<Int> {
  kept.flat_map(report => report.used + report.created)
}

// In modes with unlisted deletions, a call draws no guide ahead of its results while there is one.
// If that object, a guide and a result had one identifier in turn, the report would be just that of
// a call which replaced the first with the last.
pub fn may_draw_guide_first(done: [Change], taken_along: [Int]) -> Bool {
  taken_along.is_empty() and done.all(change => change.unlisted_deletions().is_empty())
}

// In modes that rebuild, an object is spared if a deleted one comes back from the same identifier.
// A pair couldn't say which it means.
pub fn may_rebuild(editor: Editor, object: Int, deleted: [Int]) -> Bool {
  not editor.ids_of(deleted).has(editor.ids[object])
}

// Follows the objects that were deleted without being reported as deleted.
pub data Unreported {
  reports_deletions: Bool,
  // Those whose identifier an undo then gave to another.
  displaced: Set<Int> = Set(),
}

fn Unreported.deleted_by(self, changes: [Change]) -> List<Int> {
  changes.flat_map(change => match change {
    :command(command) if not @reports_deletions => command.taken_along + command.report.deleted
    else => change.unlisted_deletions()
  })
}

pub fn Unreported.follow_undo(edit self, editor: Editor, returns: [Return]) {
  still_deleted = @deleted_by(editor.done)
  for back in returns {
    @displaced.swap_remove(back.object)
    @displaced.extend(still_deleted.filter(other => editor.ids[other] == back.new_id))
  }
}

// In modes with unlisted deletions, an undo is skipped if the pair for such an object would be
// taken for another: one that the command listed, or one that was displaced.
pub fn Unreported.undo_would_mislead(self, editor: Editor, change: Change) -> Bool {
  change.unlisted_deletions().any(object => {
    id = editor.ids[object]
    is_listed = change is :command(command)
      and editor.ids_of(command.report.used + command.report.deleted).has(id)
    is_listed or @displaced.any(other => {
      editor.ids[other] == id
        and other != object
        and (outside_objects.has(object) or not outside_objects.has(other))
    })
  })
}

// In those of them that report deletions, a call is run afresh if a redo would give one of its
// other objects such an object's identifier. The reports would be just those of a guide, and of an
// object that's still there.
pub fn Unreported.redo_would_pass_for_guide(self, editor: Editor, change: Change) -> Bool {
  :command(command) = change else return false
  gone = editor.ids_of(@deleted_by(editor.done + [change]))
  @reports_deletions and command.report.also_created.any(object => {
    command.after.has(object) and gone.has(editor.ids[object])
  })
}

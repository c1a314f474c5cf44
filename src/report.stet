// What a host says about each command.

part of recording

// One command that succeeded, or one macro that the user ran. The action mustn't hold identifiers,
// since only those in the lists are replaced in a replay.
pub data Report<Action: Owned, Id: Owned> {
  operation: Operation<Action>,
  // The values that a setting could later change. For a call, just the settings that the user gave.
  values: Map<Text, Text> = Map(),
  // A replay supplies and expects identifiers in the same order.
  used: List<Id> = [],
  created: List<Id> = [],
  // Any other objects that the command or the macro made. A replay can't refer to them, so no step
  // may use one. An object that's in both lists counts as created.
  also_created: List<Id> = [],
  // The rest is for finding scratch work and deleted inputs, and leaving deleted objects out of the
  // results. If nothing is reported as deleted, none is found.
  deleted: List<Id> = [],
  // The used objects that the command left as they were.
  only_read: List<Id> = [],
  // Whether it changed something that has no identifier, such as the clipboard or a file.
  has_other_effects: Bool = false,
}

// A command that changed no object must have been run for some other effect, and a called macro may
// have any.
fn Report.is_essential<Action: Owned, Id: Owned>(self, changed: [Int]) -> Bool {
  @has_other_effects or changed.is_empty() or @operation is :call(_)
}

// What it deleted of the objects that came before it. A macro may make an object and delete it
// again, which says nothing about an earlier one that had the same identifier.
fn Report.earlier_deleted<Action: Owned, Id: Owned + Key + Copy>(self) -> List<Id> {
  claim every id: Id { result.has(id) == @deletes(id) }

  if @operation is :command(_) { return @deleted }
  made = Set.of(@created + @also_created)
  @deleted.filter(id => not made.has(id))
}

// A call may hand back an object that it was given. It didn't make that one, which outlasts an
// undo.
pub fn made_ids<Action: Owned, Id: Owned + Key + Copy>(report: Report<Action, Id>) -> Set<Id> {
  claim every id: Id { result.has(id) == report.makes_new(id) }

  var made = Set.of(report.also_created + report.created)
  if report.operation is :call(_) {
    made.remove_all(Set.of(report.used).difference(Set.of(report.deleted + report.also_created)))
  }

  made
}

fn Report.callee<Action: Owned, Id: Owned>(self) -> Text? {
  if @operation is :call(name) { name } else { none }
}

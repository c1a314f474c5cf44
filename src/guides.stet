// Finds a call's likely guides: objects that it made and deleted again.

import ./recording { Report }

pub type Guides<Id: Owned + Key> {
  // For each identifier that's both deleted and among the call's other objects, how many more times
  // it's listed as deleted than among those.
  spare_deletions: Map<Id, Int> = Map(),
  used: Set<Id> = Set(),
  results: Set<Id> = Set(),
}

pub fn Guides.of<Id: Owned + Key + Copy, Action: Owned>(report: Report<Action, Id>) -> Guides<Id> {
  if report.operation is :command(_) or report.deleted.is_empty() { return Guides {} }

  both = Set.of(report.deleted).intersection(Set.of(report.also_created))
  var spare_deletions = Map<Id, Int>()
  for id in report.deleted {
    if both.has(id) { spare_deletions.increment(id) }
  }

  for id in report.also_created {
    if both.has(id) { spare_deletions[id] -= 1 }
  }

  Guides { spare_deletions, used: Set.of(report.used), results: Set.of(report.created) }
}

// Whether guides could be all that the call deleted with this identifier.
pub fn Guides.explain_deletion(self, id: Id) -> Bool {
  @spare_deletions.get(id) is some(spare) and spare <= 0 and not @used.has(id)
}

// Whether the last object that the call made with this identifier could be a guide. If the call was
// given an object with that identifier, one of the deletions is that object's.
pub fn Guides.had_last(self, id: Id) -> Bool {
  spare = @spare_deletions.get(id) else return false
  not @results.has(id) and spare >= if @used.has(id) { 1 } else { 0 }
}

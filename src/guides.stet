// Decides what counts as a guide, which is an object that a call made and deleted again.
//
// Its report looks just like that of a call which replaced an earlier object. So each likely guide
// is unconfirmed, as is each earlier object that's known only from such a report, until another
// report or a pair shows that it's there. Only this file changes `is_unconfirmed`.

part of identities

// What a call's report says about its guides.
type GuideClues<Id: Owned + Key> {
  // For each identifier that's both deleted and among the call's other objects, how many more times
  // it's listed as deleted than among those.
  spare_deletions: Map<Id, Int> = Map(),
  used: Set<Id> = Set(),
  results: Set<Id> = Set(),
}

fn GuideClues.of<Id: Owned + Key + Copy, Action: Owned>(
  report: Report<Action, Id>,
) -> GuideClues<Id> {
  if report.operation is :command(_) or report.deleted.is_empty() { return GuideClues {} }

  both = Set.of(report.deleted).intersection(Set.of(report.also_created))
  var spare_deletions = Map<Id, Int>()
  for id in report.deleted {
    if both.has(id) { spare_deletions.increment(id) }
  }

  for id in report.also_created {
    if both.has(id) { spare_deletions[id] -= 1 }
  }

  GuideClues { spare_deletions, used: Set.of(report.used), results: Set.of(report.created) }
}

// Whether guides could be all that the call deleted with this identifier.
fn GuideClues.explain_deletion(self, id: Id) -> Bool {
  @spare_deletions.get(id) is some(spare) and spare <= 0 and not @used.has(id)
}

// Whether the last object that the call made with this identifier could be a guide. If the call was
// given an object with that identifier, one of the deletions is that object's.
fn GuideClues.suggest_guide(self, id: Id) -> Bool {
  spare = @spare_deletions.get(id) else return false
  not @results.has(id) and spare >= if @used.has(id) { 1 } else { 0 }
}

// Marks a new report's likely guides, and confirms the objects that it shows to be there. The
// objects from `known_count` on weren't known until its deletions were read.
//
// Returns the deleted objects that may be listed only because a guide had their identifier.
fn Identities.follow_guides<Id: Owned + Key + Copy, Action: Owned>(
  edit self,
  report: Report<Action, Id>,
  trace: Trace,
  known_count: Int,
) -> List<Int> {
  for number in trace.used { @confirm(number) }

  clues = GuideClues.of(report)
  var maybe_deleted = List<Int>()
  for at, number in trace.deleted {
    if clues.explain_deletion(report.deleted[at]) {
      maybe_deleted.push(number)
      if number >= known_count { @objects[number].presence.is_unconfirmed = true }
    } else {
      @confirm(number)
    }
  }

  for number in trace.made {
    @objects[number].presence.is_unconfirmed = clues.suggest_guide(@objects[number].id)
  }

  maybe_deleted
}

// If a likely guide is there after all, then its call did replace an earlier object.
fn Identities.confirm(edit self, number: Int) {
  if not @objects[number].presence.is_unconfirmed { return }
  @objects[number].presence.is_unconfirmed = false
  earlier = @objects[number].predecessor else return
  @objects[earlier].presence.is_unconfirmed = false
}

// Judges an object again as its making is undone. If it wasn't a guide, then its predecessor really
// was deleted, and is taken out of `not_deleted`.
fn Identities.review_guide(edit self, number: Int, edit not_deleted: Set<Int>) {
  if @turns_out_to_be_guide(number) {
    @objects[number].presence.is_unconfirmed = true
  } else if @objects[number].predecessor is some(earlier) {
    not_deleted.swap_remove(earlier)
  }
}

// Whether an object didn't outlast the call that made it. Either it has lost its identifier, or the
// object that it might have replaced went with another command.
fn Identities.turns_out_to_be_guide(self, number: Int) -> Bool {
  if not @is_holder(number) { return true }
  object = @objects[number]
  earlier = @objects[object.predecessor else return false]
  object.presence.is_unconfirmed and earlier.was_taken_along and earlier.id != object.id
}

// A guide doesn't come back in a redo, so whatever has its identifier by then keeps it.
fn Identities.is_displaced_guide(self, number: Int) -> Bool {
  object = @objects[number]
  object.presence.is_unconfirmed and @holder(object.id) is some(other) and @may_exist(other)
}

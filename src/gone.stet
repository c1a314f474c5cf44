// Finds the inputs that are gone by the end of a recording, which targets can't share.

part of recording

// The positions of the inputs that were left deleted, or whose identifier went to another object.
// This goes by identifier, since `Objects` gives a new number to one that a call only hands back.
fn gone_inputs<Action: Owned, Id: Owned + Key + Copy>(
  reports: [Report<Action, Id>],
  inputs: [Id],
) -> Set<Int> {
  claim lists_gone_inputs(result, reports, inputs)
  claim never panics

  var unreplaced = Set.of(inputs), deleted = Set<Id>()
  for at, report in reports {
    invariant every id: Id {
      unreplaced.has(id) == (inputs.has(id) and not is_reused(reports, id, at))
    }

    invariant every id in unreplaced { deleted.has(id) == is_left_deleted(reports, id, at) }

    // Few reports bring back or replace an input, and the others needn't build any sets.
    if report.used.any(id => deleted.has(id)) {
      for id in Set.of(report.used).difference(Set.of(report.only_read)) { deleted.swap_remove(id) }
    }

    deleted.extend(report.deleted.filter(id => unreplaced.has(id)))
    if (report.also_created + report.created).any(id => unreplaced.has(id)) {
      for id in made_ids(report) { unreplaced.swap_remove(id) }
    }
  }

  var gone = Set<Int>()
  for at, input in inputs {
    if deleted.has(input) or not unreplaced.has(input) { gone.add(at) }
  }

  gone
}

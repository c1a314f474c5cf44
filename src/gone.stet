// Finds the inputs that are gone by the end of a recording, which targets can't share.

part of recording

// The positions of the inputs that were left deleted, or whose identifier went to another object.
// This goes by identifier, since `Objects` gives a new number to one that a call only hands back.
fn gone_inputs<Action: Owned, Id: Owned + Key + Copy>(
  reports: [Report<Action, Id>],
  inputs: [Id],
) -> Set<Int> {
  claim lists_gone_inputs(result, reports, inputs)
  claim never panics

  wanted = Set.of(inputs)
  var reused = Set<Id>(), deleted = Set<Id>()
  for at, report in reports {
    invariant every id in inputs { reused.has(id) == is_reused(reports, id, at) }
    invariant every id in inputs {
      reused.has(id) or deleted.has(id) == is_input_deleted(reports, id, at)
    }

    forget_revived(edit deleted, report)
    deleted.extend(report.deleted.filter(id => wanted.has(id)))

    // Few reports list an input as created, and the others needn't build a set.
    if (report.also_created + report.created).any(id => wanted.has(id)) {
      reused.add_all(made_ids(report))
    }
  }

  var gone = Set<Int>()
  for at, input in inputs {
    if deleted.has(input) or reused.has(input) { gone.add(at) }
  }

  gone
}

// A deleted object that a later command changes is there again, so this takes it out of `deleted`.
fn forget_revived<Action: Owned, Id: Owned + Key + Copy>(
  edit deleted: Set<Id>,
  report: Report<Action, Id>,
) {
  claim every id: Id {
    deleted.has(id)
      == ((old deleted).has(id) and (report.only_read.has(id) or not report.used.has(id)))
  }

  if not report.used.any(id => deleted.has(id)) { return }
  only_read = Set.of(report.only_read)
  for id in report.used {
    if not only_read.has(id) { deleted.swap_remove(id) }
  }
}

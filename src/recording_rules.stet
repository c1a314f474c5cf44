// What a recording has to be, in terms of the reports alone. Only claims use it.

part of recording

spec fn Report.makes<Action: Owned, Id: Owned + Equal>(self, id: Id) -> Bool {
  @created.has(id) or @also_created.has(id)
}

// The same, unless it's a call that only handed back an object which it was given.
spec fn Report.makes_new<Action: Owned, Id: Owned + Equal>(self, id: Id) -> Bool {
  @makes(id)
    and (@operation is :command(_)
      or not @used.has(id)
      or @deleted.has(id)
      or @also_created.has(id))
}

// Whether it deleted the object that had this identifier before it. A call that also made an object
// with that identifier may have deleted that one instead.
spec fn Report.deletes<Action: Owned, Id: Owned + Equal>(self, id: Id) -> Bool {
  @deleted.has(id) and not (@operation is :call(_) and @makes(id))
}

spec fn Report.changes<Action: Owned, Id: Owned + Equal>(self, id: Id) -> Bool {
  @deletes(id) or (@used.has(id) and not @only_read.has(id))
}

// Whether it's a plain command that made or changed some object, and did nothing else.
spec fn Report.has_only_listed_effects<Action: Owned, Id: Owned + Equal>(self) -> Bool {
  @operation is :command(_) and not @has_other_effects and any id: Id { @makes(id) or @changes(id) }
}

// Whether this identifier was used while it could only stand for an outside object.
spec fn is_used_before_made<Action: Owned, Id: Owned + Equal>(
  reports: [Report<Action, Id>],
  id: Id,
) -> Bool {
  any at, report in reports {
    report.used.has(id) and every earlier in 0..at { not reports[earlier].makes(id) }
  }
}

// The latest report before `end` that made an object with this identifier. The two together tell
// one object from another.
spec fn maker<Action: Owned, Id: Owned + Equal>(
  reports: [Report<Action, Id>],
  id: Id,
  end: Int,
) -> Int? {
  claim if result is some(at) { 0 <= at < end }
  claim if result is none and end <= reports.size {
    every earlier in 0..end { not reports[earlier].makes(id) }
  }

  last = try reports.get(end - 1)
  if last.makes(id) { end - 1 } else { maker(reports, id, end - 1) }
}

spec fn uses_withheld_object<Action: Owned, Id: Owned + Equal>(
  reports: [Report<Action, Id>],
  at: Int,
) -> Bool {
  reports.get(at) is some(report) and any id in report.used {
    maker(reports, id, at) is some(made_by) and not reports[made_by].created.has(id)
  }
}

// Whether the last change before `end` to an object that a report made was its deletion.
spec fn is_made_object_deleted<Action: Owned, Id: Owned + Equal>(
  reports: [Report<Action, Id>],
  id: Id,
  made_by: Int,
  end: Int,
) -> Bool {
  claim if result { made_by < end - 1 }

  last = reports.get(end - 1) else return false
  if last.changes(id) and maker(reports, id, end - 1) == made_by { return last.deletes(id) }
  is_made_object_deleted(reports, id, made_by, end - 1)
}

// Whether an object is deleted by the end, and no report that stays made, used or deleted it.
spec fn is_scratch_object<Action: Owned, Id: Owned + Equal>(
  reports: [Report<Action, Id>],
  stays: [Bool],
  id: Id,
  made_by: Int,
) -> Bool {
  is_made_object_deleted(reports, id, made_by, reports.size)
    and stays.get(made_by) == false
    and every at, report in reports {
      if (report.used.has(id) or report.deletes(id)) and maker(reports, id, at) == made_by {
        stays.get(at) == false
      }
    }
}

// Whether a report is of a plain command that made or changed scratch objects, and nothing else.
spec fn is_scratch_work<Action: Owned, Id: Owned + Equal>(
  reports: [Report<Action, Id>],
  stays: [Bool],
  at: Int,
) -> Bool {
  report = reports.get(at) else return false
  report.has_only_listed_effects()
    and (every id: Id {
      if report.makes(id) { is_scratch_object(reports, stays, id, at) }
    })
    and every id: Id {
      if report.changes(id) {
        maker(reports, id, at) is some(made_by) and is_scratch_object(reports, stays, id, made_by)
      }
    }
}

spec fn drops_only_scratch<Action: Owned, Id: Owned + Equal>(
  reports: [Report<Action, Id>],
  stays: [Bool],
) -> Bool {
  stays.size == reports.size
    and every at in 0..reports.size { stays[at] or is_scratch_work(reports, stays, at) }
}

// How many of the reports before `end` stay.
spec fn steps_before(stays: [Bool], end: Int) -> Int {
  claim result >= 0

  last = stays.get(end - 1) else return 0
  steps_before(stays, end - 1) + if last { 1 } else { 0 }
}

// Whether the macro has a step for each report before `end` that stays, in order, and no other.
spec fn Recording.repeats<Action: Owned, Id: Owned + Equal>(
  self,
  reports: [Report<Action, Id>],
  stays: [Bool],
  end: Int,
) -> Bool {
  @macro.steps.size == steps_before(stays, end) and every at, report in reports {
    if at < end and stays.get(at) == true {
      @macro.steps.get(steps_before(stays, at)) is some(step)
        and identical(step.operation, report.operation)
        and are_fixed_at(step.values, report.values)
    }
  }
}

// Whether each step names the very objects that its report used.
spec fn Recording.reconnects<Action: Owned, Id: Owned + Equal>(
  self,
  reports: [Report<Action, Id>],
  stays: [Bool],
) -> Bool {
  every at, report in reports {
    if stays.get(at) == true {
      @macro.steps.get(steps_before(stays, at)) is some(step)
        and step.used.size == report.used.size
        and step.created.size == report.created.size
        and every i, id in report.used {
          @is_name_of(step.used[i], id, maker(reports, id, at), reports, stays)
        }
    }
  }
}

// Whether the results are the objects that were handed back while recording and are still there.
spec fn Recording.hands_back_what_is_left<Action: Owned, Id: Owned + Equal>(
  self,
  reports: [Report<Action, Id>],
  stays: [Bool],
) -> Bool {
  (every name in @macro.results {
    any id: Id { @is_result_for(name, id, reports, stays) }
  })
    and every id: Id {
      if is_surviving_result(reports, id) {
        any name in @macro.results { @is_result_for(name, id, reports, stays) }
      }
    }
}

spec fn Recording.is_result_for<Action: Owned, Id: Owned + Equal>(
  self,
  name: Text,
  id: Id,
  reports: [Report<Action, Id>],
  stays: [Bool],
) -> Bool {
  is_surviving_result(reports, id)
    and @is_name_of(name, id, maker(reports, id, reports.size), reports, stays)
}

// Whether this identifier ends up standing for an object that was handed back and isn't deleted.
spec fn is_surviving_result<Action: Owned, Id: Owned + Equal>(
  reports: [Report<Action, Id>],
  id: Id,
) -> Bool {
  maker(reports, id, reports.size) is some(made_by)
    and reports[made_by].created.has(id)
    and not is_made_object_deleted(reports, id, made_by, reports.size)
}

// An outside object goes by its input's parameter, and any other by the name that its maker gave
// it.
spec fn Recording.is_name_of<Action: Owned, Id: Owned + Equal>(
  self,
  name: Text,
  id: Id,
  made_by: Int?,
  reports: [Report<Action, Id>],
  stays: [Bool],
) -> Bool {
  at = made_by else return is_paired(name, id, @macro.parameters, @inputs)
  stays.get(at) == true
    and reports.get(at) is some(report)
    and @macro.steps.get(steps_before(stays, at)) is some(step)
    and is_paired(name, id, step.created, report.created)
}

spec fn is_paired<Id: Owned + Equal>(name: Text, id: Id, names: [Text], ids: [Id]) -> Bool {
  any at, other in ids { other == id and names.get(at) == name }
}

spec fn lists_gone_inputs<Action: Owned, Id: Owned + Equal>(
  gone: Set<Int>,
  reports: [Report<Action, Id>],
  inputs: [Id],
) -> Bool {
  every at: Int {
    gone.has(at)
      == (inputs.get(at) is some(id)
        and (is_input_deleted(reports, id, reports.size) or is_reused(reports, id, reports.size)))
  }
}

// Whether a report before `end` gave this identifier to a new object.
spec fn is_reused<Action: Owned, Id: Owned + Equal>(
  reports: [Report<Action, Id>],
  id: Id,
  end: Int,
) -> Bool {
  any at, report in reports { at < end and report.makes_new(id) }
}

// Whether the last report before `end` that changed this input deleted it. That goes by identifier,
// so it only describes an input whose identifier wasn't reused.
spec fn is_input_deleted<Action: Owned, Id: Owned + Equal>(
  reports: [Report<Action, Id>],
  id: Id,
  end: Int,
) -> Bool {
  last = reports.get(end - 1) else return false
  if last.changes(id) { last.deletes(id) } else { is_input_deleted(reports, id, end - 1) }
}

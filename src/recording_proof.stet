// Ties the numbered objects to the rules in recording_rules.stet.

part of recording

// Whether the objects and footprints are right for as many reports as there are footprints.
spec fn Objects.has_followed<Id: Owned + Key, Action: Owned>(
  self,
  reports: [Report<Action, Id>],
  footprints: [Footprint],
) -> Bool {
  end = footprints.size
  end <= reports.size
    and @are_made_before(end)
    and (every id: Id { @maker_of(id) == maker(reports, id, end) })
    and (every at, footprint in footprints { @is_footprint(footprint, reports, at) })
    and (every id, number in @newest {
      if @all[number].maker() is some(made_by)
          and is_made_object_deleted(reports, id, made_by, end) {
        @all[number].is_deleted
      }
    })
    and every number, object in @all {
      if object.is_deleted and object.maker() is some(made_by) {
        @stands_for(number, object.id, made_by)
          and is_made_object_deleted(reports, object.id, made_by, end)
      }
    }
}

spec fn Objects.is_footprint<Id: Owned + Key, Action: Owned>(
  self,
  footprint: Footprint,
  reports: [Report<Action, Id>],
  at: Int,
) -> Bool {
  report = reports.get(at) else return false
  @has_all(footprint.used)
    and @has_all(footprint.changed)
    and footprint.used.size == report.used.size
    and (every i, id in report.used { @stands_for(footprint.used[i], id, maker(reports, id, at)) })
    and (every id: Id {
      if report.changes(id) {
        any number in footprint.changed { @stands_for(number, id, maker(reports, id, at)) }
      }
    })
    and @lists_made(footprint, report, at)
    and (footprint.is_essential or report.has_only_listed_effects())
}

proof fn numbers_stay_right<Id: Owned + Key>(
  objects: Objects<Id>,
  earlier: Objects<Id>,
  position: Int,
) {
  require objects.extends(earlier, position), earlier.are_made_before(position)

  claim every number, object in earlier.all {
    if earlier.stands_for(number, object.id, object.maker()) {
      objects.stands_for(number, object.id, object.maker())
    }
  }
}

// Whether each report that doesn't stay changed only temporary objects, which none that stays
// touches.
spec fn Objects.can_do_with<Id: Owned + Key, Action: Owned>(
  self,
  stays: [Bool],
  reports: [Report<Action, Id>],
  footprints: [Footprint],
) -> Bool {
  footprints.size == reports.size
    and @has_followed(reports, footprints)
    and stays.size == reports.size
    and every at, footprint in footprints {
      stays[at]
        or (not footprint.is_essential and every number in footprint.changed {
          @all.get(number) is some(object)
            and object.is_deleted
            and object.origin is not :outside
            and every other in 0..stays.size {
              not (stays[other] and footprints[other].touches(number))
            }
        })
    }
}

proof fn dropped_object_is_scratch<Id: Owned + Key, Action: Owned>(
  objects: Objects<Id>,
  stays: [Bool],
  reports: [Report<Action, Id>],
  footprints: [Footprint],
  at: Int,
  number: Int,
) {
  require objects.can_do_with(stays, reports, footprints)
  require stays.get(at) == false, footprints[at].changed.has(number)

  claim objects.all.get(number) is some(object)
    and object.maker() is some(made_by)
    and is_scratch_object(reports, stays, object.id, made_by)
}

proof fn dropped_report_is_scratch<Id: Owned + Key, Action: Owned>(
  objects: Objects<Id>,
  stays: [Bool],
  reports: [Report<Action, Id>],
  footprints: [Footprint],
  at: Int,
) {
  require objects.can_do_with(stays, reports, footprints), stays.get(at) == false

  claim is_scratch_work(reports, stays, at)

  prove every number in footprints[at].changed {
    objects.all.get(number) is some(object)
      and object.maker() is some(made_by)
      and is_scratch_object(reports, stays, object.id, made_by)
  } by {
    dropped_object_is_scratch(objects, stays, reports, footprints, at, number)
  }
}

proof fn only_scratch_is_dropped<Id: Owned + Key, Action: Owned>(
  objects: Objects<Id>,
  stays: [Bool],
  reports: [Report<Action, Id>],
  footprints: [Footprint],
) {
  require objects.can_do_with(stays, reports, footprints)

  claim drops_only_scratch(reports, stays)

  prove every at in 0..reports.size {
    if not stays[at] { is_scratch_work(reports, stays, at) }
  } by {
    dropped_report_is_scratch(objects, stays, reports, footprints, at)
  }
}

proof fn maker_stays<Id: Owned + Key, Action: Owned>(
  objects: Objects<Id>,
  stays: [Bool],
  reports: [Report<Action, Id>],
  footprints: [Footprint],
  at: Int,
  i: Int,
) {
  require objects.can_do_with(stays, reports, footprints)
  require stays.get(at) == true, 0 <= i < footprints[at].used.size

  spec number = footprints[at].used[i]

  claim if objects.all.get(number)?.origin is some(:handed_back(by)) {
    0 <= by < at and stays[by] and footprints[by].created.has(number)
  }

  if objects.all[number].origin is :handed_back(by) {
    prove footprints[by].changed.has(number) and footprints[at].touches(number)
  }
}

proof fn name_is_right<Id: Owned + Key, Action: Owned>(
  draft: Draft<Action, Id>,
  objects: Objects<Id>,
  stays: [Bool],
  reports: [Report<Action, Id>],
  footprints: [Footprint],
  at: Int,
  i: Int,
) {
  require objects.can_do_with(stays, reports, footprints)
  require draft.names_inputs(objects), draft.has_steps_for(footprints, stays, reports.size)
  require stays.get(at) == true, 0 <= i < reports[at].used.size

  spec id = reports[at].used[i]

  claim draft.recording.macro.steps.get(steps_before(stays, at)) is some(step)
    and step.used.get(i) is some(name)
    and draft.recording.is_name_of(name, id, maker(reports, id, at), reports, stays)

  maker_stays(objects, stays, reports, footprints, at, i)
  prove objects.is_footprint(footprints[at], reports, at)
}

proof fn names_are_right<Id: Owned + Key, Action: Owned>(
  draft: Draft<Action, Id>,
  objects: Objects<Id>,
  stays: [Bool],
  reports: [Report<Action, Id>],
  footprints: [Footprint],
) {
  require objects.can_do_with(stays, reports, footprints)
  require draft.names_inputs(objects), draft.has_steps_for(footprints, stays, reports.size)

  claim draft.recording.reconnects(reports, stays)

  prove every at, report in reports {
    every i, id in report.used {
      if stays[at] {
        draft.recording.macro.steps.get(steps_before(stays, at)) is some(step)
          and step.used.get(i) is some(name)
          and draft.recording.is_name_of(name, id, maker(reports, id, at), reports, stays)
      }
    }
  } by {
    name_is_right(draft, objects, stays, reports, footprints, at, i)
  }
}

proof fn results_are_right<Id: Owned + Key, Action: Owned>(
  draft: Draft<Action, Id>,
  objects: Objects<Id>,
  stays: [Bool],
  reports: [Report<Action, Id>],
  footprints: [Footprint],
) {
  require objects.can_do_with(stays, reports, footprints)
  require draft.lists_results(objects), draft.has_steps_for(footprints, stays, reports.size)

  claim draft.recording.hands_back_what_is_left(reports, stays)

  prove every id, number in objects.newest {
    if objects.is_result(number) {
      draft.names.get(number) is some(name)
        and draft.recording.is_result_for(name, id, reports, stays)
    }
  } by {
    result_is_right(draft, objects, stays, reports, footprints, number)
  }

  prove every id: Id {
    if is_surviving_result(reports, id) {
      objects.newest.get(id) is some(number) and objects.is_result(number)
    }
  }
}

proof fn result_is_right<Id: Owned + Key, Action: Owned>(
  draft: Draft<Action, Id>,
  objects: Objects<Id>,
  stays: [Bool],
  reports: [Report<Action, Id>],
  footprints: [Footprint],
  number: Int,
) {
  require objects.can_do_with(stays, reports, footprints)
  require draft.has_steps_for(footprints, stays, reports.size), objects.is_result(number)

  claim draft.names.get(number) is some(name)
    and draft.recording.is_result_for(name, objects.all[number].id, reports, stays)

  if objects.all[number].origin is :handed_back(by) {
    prove objects.is_footprint(footprints[by], reports, by)
  }
}

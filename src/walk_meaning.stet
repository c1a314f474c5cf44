// What a walk has left to do, in the terms of meaning.stet. Only claims use it.

part of walk

// Continues a run with all that the walk has left to do.
pub spec fn Walk.finish<Id: Owned, Action: Owned>(
  self,
  library: Library<Action>,
  run: Run<Action, Id>,
) -> Ending<Action, Id> {
  claim result.run.continues(run)

  place = @current.place
  objects = SpecMap.of(@current.objects)
  given = SpecMap.of(@current.given)
  ending = run_from(library, places(@callers), place.macro, place.step, objects, given, run)
  return_to(library, @callers, ending)
}

// The same, once the current step has ended.
pub spec fn Walk.finish_after_step<Id: Owned, Action: Owned>(
  self,
  library: Library<Action>,
  step: Ending<Action, Id>,
) -> Ending<Action, Id> {
  return_to(library, @callers + [@current], step)
}

// Continues with the steps that follow each frame's current one, from the last frame back.
spec fn return_to<Id: Owned, Action: Owned>(
  library: Library<Action>,
  frames: [Frame<Id>],
  inner: Ending<Action, Id>,
) -> Ending<Action, Id> {
  claim result.run.continues(inner.run)

  frame = frames.last() else return inner
  step = frame.step(library) else return inner
  callers = frames[..frames.size - 1]
  objects = with_names(SpecMap.of(frame.objects), step.created, inner.results)
  place = frame.place
  given = SpecMap.of(frame.given)
  ending =
    run_from(library, places(callers), place.macro, place.step + 1, objects, given, inner.run)
  return_to(library, callers, ending)
}

spec fn places<Id: Owned>(frames: [Frame<Id>]) -> [Place] { frames.map(frame => frame.place) }

// The command that the walk has stopped at.
pub spec fn Walk.due<Id: Owned, Action: Owned>(self, library: Library<Action>) -> Due<Action, Id>? {
  step = try @current.step(library)
  :command(action) = step.operation else return none
  used = look_up(SpecMap.of(@current.objects), step.used)
  defaults = SpecMap.of((try library.get(@current.place.macro)).settings)
  values = texts_of(step.values.entry_list(), SpecMap.of(@current.given), defaults)
  Due {
    path: places(@callers) + [@current.place],
    action,
    used,
    created_count: step.created.size,
    values,
  }
}

pub proof fn due_comes_next<Id: Owned, Action: Owned>(
  walk: Walk<Id>,
  library: Library<Action>,
  run: Run<Action, Id>,
) {
  claim if walk.due(library) is some(due) {
    identical(walk.finish(library, run), walk.finish_after_step(library, run.after(due)))
  }
}

// Counts the steps and returns that are left, to show that a walk can't go around in circles.
spec fn Walk.moves_left<Id: Owned, Action: Owned>(self, library: Library<Action>) -> Int {
  claim result >= 0

  moves_from(library, @current.place.macro, @current.place.step)
    + @callers.sum(caller => moves_from(library, caller.place.macro, caller.place.step + 1))
}

spec fn moves_from<Action: Owned>(library: Library<Action>, name: Text, at: Int) -> Int {
  decreases (library.rank(name), max((library.get(name)?.steps.size else 0) - at, 0))

  claim result >= 1

  macro = library.get(name) else return 1
  step = macro.steps.get(at) else return 1
  inside = if step.operation is :call(callee) { moves_from(library, callee, 0) } else { 0 }
  1 + inside + moves_from(library, name, at + 1)
}

// Turns the commands that a host reported into a macro.

part draft, gone, objects, recording_proof, recording_rules

import ./definition { Macro, Operation, Step, are_distinct, are_fixed_at, fixed_values }
import ./scratch { Footprint }

// One command that succeeded, or one macro that the user ran. The action mustn't hold identifiers,
// since only those in the lists are replaced in a replay.
pub data Report<Action: Owned, Id: Owned> {
  operation: Operation<Action>,
  // The values that a setting could later change. For a call, just the settings that the user gave.
  values: Map<Text, Text> = Map(),
  // A replay supplies and expects identifiers in the same order.
  used: List<Id> = [],
  created: List<Id> = [],
  // The objects that a macro created besides its results. A replay can't refer to them, so no step
  // may use one. An object that's in `created` too counts as a result.
  also_created: List<Id> = [],
  // The rest is for finding scratch work and deleted inputs, and leaving deleted objects out of the
  // results. If nothing is reported as deleted, none is found.
  deleted: List<Id> = [],
  // The used objects that the command left as they were.
  only_read: List<Id> = [],
  // Whether it changed something that has no identifier, such as the clipboard or a file.
  has_other_effects: Bool = false,
}

// A command that changed no object must have been run for some other effect, and a called macro may
// have any.
fn Report.is_essential<Action: Owned, Id: Owned>(self, changed: [Int]) -> Bool {
  @has_other_effects or changed.is_empty() or @operation is :call(_)
}

// What it deleted of the objects that came before it. A macro may make an object and delete it
// again, which says nothing about an earlier one that had the same identifier.
fn Report.earlier_deleted<Action: Owned, Id: Owned + Key + Copy>(self) -> List<Id> {
  claim every id: Id { result.has(id) == @deletes(id) }

  if @operation is :command(_) { return @deleted }
  made = Set.of(@created + @also_created)
  @deleted.filter(id => not made.has(id))
}

// A call may hand back an object that it was given. It didn't make that one, which outlasts an
// undo.
pub fn made_ids<Action: Owned, Id: Owned + Key + Copy>(report: Report<Action, Id>) -> Set<Id> {
  claim every id: Id { result.has(id) == report.makes_new(id) }

  var made = Set.of(report.also_created + report.created)
  if report.operation is :call(_) {
    made.remove_all(Set.of(report.used).difference(Set.of(report.deleted + report.also_created)))
  }

  made
}

fn Report.callee<Action: Owned, Id: Owned>(self) -> Text? {
  if @operation is :call(name) { name } else { none }
}

pub data Recording<Action: Owned, Id: Owned> {
  macro: Macro<Action>,
  // The object that each of the macro's parameters stood for, by its latest identifier.
  inputs: List<Id>,
  // The positions of any inputs that were left deleted, or whose identifier went to another object.
  gone: Set<Int> = Set(),
  // Those of them whose identifier an undo gave to another input.
  superseded: Set<Int> = Set(),
}

// A step uses an object that an earlier one created without handing it back, so a replay would have
// no way to refer to it.
pub data NotAResult {
  // The position of the report that uses it, counted from 0.
  step: Int,
  // The macro that created it, or none if a command did.
  callee: Text?,
}

NotAResult is Shown {
  fn text(self) -> Text {
    "step {@step + 1} uses an object " + match @callee {
      some(callee) => "made by {callee}, so the object has to be among that macro's results"
      none => "that an earlier command made but didn't hand back"
    }
  }
}

pub fn Recording.of<Action: Owned + Copy, Id: Owned + Key + Copy>(
  name: Str,
  reports: [Report<Action, Id>],
) -> Recording<Action, Id> fails NotAResult {
  // Nothing that was made during the recording becomes an input.
  claim if succeeds {
    every input in result.inputs { is_used_before_made(reports, input) }
  }

  // Only scratch work is left out, and each other report becomes a step on the same objects.
  // The results are what's left of the objects that they made.
  claim if succeeds {
    any stays: List<Bool> {
      drops_only_scratch(reports, stays)
        and result.repeats(reports, stays, reports.size)
        and result.reconnects(reports, stays)
        and result.hands_back_what_is_left(reports, stays)
    }
  }

  claim if succeeds {
    result.macro.is_well_wired() and result.macro.parameters.size == result.inputs.size
  }

  claim if succeeds { lists_gone_inputs(result.gone, reports, result.inputs) }

  // It's only refused for a step that uses an object which wasn't handed back.
  claim if fails refusal { uses_withheld_object(reports, refusal.step) }
  claim never panics

  var objects = Objects<Id> {}
  footprints = objects.follow_all(reports)
  is_needed = scratch.needed_steps(footprints, objects.are_temporary())
  proof only_scratch_is_dropped(objects, is_needed, reports, footprints)

  var draft = Draft<Action, Id> { recording: Recording { macro: Macro { name }, inputs: [] } }
  for at, footprint in footprints {
    invariant draft.recording.repeats(reports, is_needed, at)
    invariant draft.names_inputs(objects) and draft.has_steps_for(footprints, is_needed, at)
    invariant every number, _ in draft.names { (objects.all.get(number)?.maker() else -1) < at }

    if not is_needed[at] { continue }

    prove objects.is_footprint(footprint, reports, at)
    prove every i, number in footprint.used {
      objects.all[number].origin is not :handed_back(_) or draft.names.has(number)
    } by {
      maker_stays(objects, is_needed, reports, footprints, at, i)
    }

    if draft.add_inputs(footprint.used, objects) is some(by) {
      fail NotAResult { step: at, callee: reports[by].callee() }
    }

    draft.add_step(reports[at].operation, reports[at].values, footprint, objects)
  }

  draft.recording.gone = gone_inputs(reports, draft.recording.inputs)
  proof names_are_right(draft, objects, is_needed, reports, footprints)
  proof results_are_right(draft, objects, is_needed, reports, footprints)
  draft.recording
}

// Says of each report whether it would become a step, or be dropped as scratch work.
pub fn would_stay<Action: Owned, Id: Owned + Key + Copy>(
  reports: [Report<Action, Id>],
) -> List<Bool> {
  var objects = Objects<Id> {}
  footprints = objects.follow_all(reports)
  scratch.needed_steps(footprints, objects.are_temporary())
}

pub data NotAnInput {}

NotAnInput is Shown {
  fn text(self) -> Text { "the recording didn't use that object" }
}

// The targets would share an input that's gone, so a replay would fail, or work on whichever object
// has its identifier by then.
pub data SharedInputGone { parameter: Text }

SharedInputGone is Shown {
  fn text(self) -> Text {
    "the targets can't share {@parameter}, which was deleted or replaced"
  }
}

// Makes a target for each object, in which it takes the place of `original` and the other inputs
// stay as they were recorded. Only the original may be gone.
pub fn Recording.targets<Action: Owned, Id: Owned + Equal + Copy>(
  self,
  original: Id,
  objects: [Id],
) -> List<List<Id>> fails NotAnInput | SharedInputGone {
  claim (fails NotAnInput) == not @inputs.has(original)
  claim succeeds
    == (@inputs.has(original) and every at in 0..@inputs.size { not @shares_gone(at, original) })
  claim if fails SharedInputGone(refusal) {
    any at in 0..@inputs.size {
      @macro.parameters.get(at) == refusal.parameter
        and @shares_gone(at, original)
        and every earlier in 0..at { not @shares_gone(earlier, original) }
    }
  }

  claim if succeeds { result.size == objects.size }

  // Each target has its own object wherever the recording had the original.
  claim if succeeds {
    every at, target in result {
      target.size == @inputs.size and every i, input in @inputs {
        target.get(i)
          == if input == original and not @superseded.has(i) {
            objects.get(at)
          } else {
            @inputs.get(i)
          }
      }
    }
  }

  // No target is left with the identifier of an input that's gone.
  claim if succeeds {
    every at, target in result {
      every i, id in target { not @gone.has(i) or objects.get(at) == id }
    }
  }

  // Without this, every target would repeat the macro on the recording's own inputs.
  if not @inputs.has(original) { fail NotAnInput {} }
  is_original =
    List.filled_by(@inputs.size, at => @inputs[at] == original and not @superseded.has(at))
  for at in 0..@inputs.size {
    if @gone.has(at) and not is_original[at] {
      fail SharedInputGone { parameter: @macro.parameters[at] }
    }
  }

  objects.map(object => List.filled_by(@inputs.size, at => {
    if is_original[at] { object } else { @inputs[at] }
  }))
}

spec fn Recording.shares_gone<Action: Owned, Id: Owned + Equal>(
  self,
  at: Int,
  original: Id,
) -> Bool {
  @gone.has(at) and (@inputs.get(at) != original or @superseded.has(at))
}

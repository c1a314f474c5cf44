// Turns the commands that a host reported into a macro.

part draft, gone, objects, recording_proof, recording_rules, report, targets

import ./definition { Macro, Operation, Step, are_distinct, are_fixed_at, fixed_values }
import ./scratch { Footprint }

pub data Recording<Action: Owned, Id: Owned> {
  macro: Macro<Action>,
  // The object that each of the macro's parameters stood for, by its latest identifier.
  inputs: List<Id>,
  // The positions of any inputs that were left deleted, or whose identifier went to another object.
  gone: Set<Int> = Set(),
  // Those of them whose identifier an undo gave to another input.
  superseded: Set<Int> = Set(),
}

// A step uses an object that an earlier one created without handing it back, so a replay would have
// no way to refer to it.
pub data NotAResult {
  // The position of the report that uses it, counted from 0.
  step: Int,
  // The macro that created it, or none if a command did.
  callee: Text?,
}

NotAResult is Shown {
  fn text(self) -> Text {
    "step {@step + 1} uses an object " + match @callee {
      some(callee) => "made by {callee}, so the object has to be among that macro's results"
      none => "that an earlier command made but didn't hand back"
    }
  }
}

// What a list of reports did, before any object is named.
pub type Survey<Id: Owned + Key> {
  objects: Objects<Id>,
  footprints: List<Footprint>,
  // Says of each report whether it becomes a step, or is dropped as scratch work.
  pub readonly is_needed: List<Bool>,
}

pub fn Survey.of<Id: Owned + Key + Copy, Action: Owned>(
  reports: [Report<Action, Id>],
) -> Survey<Id> {
  claim result.objects.can_do_with(result.is_needed, reports, result.footprints)
  claim never panics

  var objects = Objects<Id> {}
  footprints = objects.follow_all(reports)
  is_needed = scratch.needed_steps(footprints, objects.are_temporary())
  Survey { objects, footprints, is_needed }
}

pub fn Recording.of<Action: Owned + Copy, Id: Owned + Key + Copy>(
  name: Str,
  reports: [Report<Action, Id>],
) -> Recording<Action, Id> fails NotAResult {
  // Nothing that was made during the recording becomes an input.
  claim if succeeds {
    every input in result.inputs { is_used_before_made(reports, input) }
  }

  // Only scratch work is left out, and each other report becomes a step on the same objects.
  // The results are what's left of the objects that they made.
  claim if succeeds {
    any stays: List<Bool> {
      drops_only_scratch(reports, stays)
        and result.repeats(reports, stays, reports.size)
        and result.reconnects(reports, stays)
        and result.hands_back_what_is_left(reports, stays)
    }
  }

  claim if succeeds {
    result.macro.is_well_wired() and result.macro.parameters.size == result.inputs.size
  }

  claim if succeeds { lists_gone_inputs(result.gone, reports, result.inputs) }

  // It's only refused for a step that uses an object which wasn't handed back.
  claim if fails refusal { uses_withheld_object(reports, refusal.step) }
  claim never panics

  Survey { objects, footprints, is_needed } = Survey.of(reports)
  proof only_scratch_is_dropped(objects, is_needed, reports, footprints)

  var draft = Draft<Action, Id> { recording: Recording { macro: Macro { name }, inputs: [] } }
  for at, footprint in footprints {
    invariant draft.recording.repeats(reports, is_needed, at)
    invariant draft.names_inputs(objects) and draft.has_steps_for(footprints, is_needed, at)
    invariant every number, _ in draft.names { (objects.all.get(number)?.maker() else -1) < at }

    if not is_needed[at] { continue }

    prove objects.is_footprint(footprint, reports, at)
    prove every i, number in footprint.used {
      objects.all[number].origin is not :handed_back(_) or draft.names.has(number)
    } by {
      maker_stays(objects, is_needed, reports, footprints, at, i)
    }

    if draft.add_inputs(footprint.used, objects) is some(by) {
      fail NotAResult { step: at, callee: reports[by].callee() }
    }

    draft.add_step(reports[at].operation, reports[at].values, footprint, objects)
  }

  draft.recording.gone = gone_inputs(reports, draft.recording.inputs)
  proof names_are_right(draft, objects, is_needed, reports, footprints)
  proof results_are_right(draft, objects, is_needed, reports, footprints)
  draft.recording
}

// Turns the commands that a host reported into a macro.

part objects

import ./definition { Macro, Operation, Step }
import ./scratch { Footprint }

// One command that succeeded, or one macro that the user ran. The action mustn't hold identifiers,
// since only those in the lists are replaced in a replay.
pub data Report<Action: Owned, Id: Owned> {
  operation: Operation<Action>,
  // A replay supplies and expects identifiers in the same order.
  used: List<Id> = [],
  created: List<Id> = [],
  // The objects that a macro created besides its results. A replay can't refer to them, so no step
  // may use one. An object that's in `created` too counts as a result.
  also_created: List<Id> = [],
  // The rest is only for finding scratch work. If nothing is reported as deleted, none is found.
  deleted: List<Id> = [],
  // The used objects that the command left as they were.
  only_read: List<Id> = [],
  // Whether it changed something that has no identifier, such as the clipboard or a file.
  has_other_effects: Bool = false,
}

// A command that changed no object must have been run for some other effect, and a called macro may
// have any.
fn Report.is_essential<Action: Owned, Id: Owned>(self, changed: [Int]) -> Bool {
  @has_other_effects or changed.is_empty() or @operation is :call(_)
}

fn Report.callee<Action: Owned, Id: Owned>(self) -> Text? {
  if @operation is :call(name) { name } else { none }
}

pub data Recording<Action: Owned, Id: Owned> {
  macro: Macro<Action>,
  // The object that each of the macro's parameters stood for while it was being recorded.
  inputs: List<Id>,
}

// A step uses an object that an earlier one created without handing it back, so a replay would have
// no way to refer to it.
pub data NotAResult {
  // The position of the report that uses it, counted from 0.
  step: Int,
  // The macro that created it, or none if a command did.
  callee: Text?,
}

NotAResult is Shown {
  fn text(self) -> Text {
    "step {@step + 1} uses an object " + match @callee {
      some(callee) => "made by {callee}, so the object has to be among that macro's results"
      none => "that an earlier command made but didn't hand back"
    }
  }
}

pub fn Recording.of<Action: Owned + Copy, Id: Owned + Key + Copy>(
  name: Str,
  reports: [Report<Action, Id>],
) -> Recording<Action, Id> fails NotAResult {
  // Nothing that was made during the recording becomes an input.
  claim if succeeds {
    every input in result.inputs { is_used_before_made(reports, input) }
  }

  var objects = Objects<Id> {}, footprints = List<Footprint>()
  for at, report in reports {
    invariant every earlier in 0..at {
      every id: Id {
        if reports[earlier].makes(id) { objects.is_made(id) }
      }
    }

    invariant every footprint in footprints {
      every number in footprint.used {
        objects.all.get(number) is some(object)
          and (object.origin is not :outside or is_used_before_made(reports, object.id))
      }
    }

    invariant every footprint in footprints {
      every number: Int {
        if footprint.touches(number) { 0 <= number < objects.all.size }
      }
    }

    footprints.push(objects.follow(report, at))
  }

  is_temporary = objects.all.map(object => object.is_deleted and object.origin is not :outside)
  is_needed = scratch.needed_steps(footprints, is_temporary)

  var macro = Macro<Action> { name }, inputs = List<Id>(), names = Map<Int, Text>()
  for at, footprint in footprints {
    if not is_needed[at] { continue }

    for object in footprint.used {
      if names.has(object) { continue }
      match objects.all[object].origin {
        :outside => inputs.push(objects.all[object].id)
        :withheld(maker) => fail NotAResult { step: at, callee: reports[maker].callee() }
        :handed_back => panic("a needed step's objects come from needed steps")
      }

      names[object] = "input{inputs.size}"
      macro.parameters.push(names[object])
    }

    for object in footprint.created {
      names[object] = "object{names.size - inputs.size + 1}"
      if not is_temporary[object] { macro.results.push(names[object]) }
    }

    macro.steps.push(Step {
      operation: reports[at].operation,
      used: footprint.used.map(object => names[object]),
      created: footprint.created.map(object => names[object]),
    })
  }

  Recording { macro, inputs }
}

// Whether this identifier was used while it could only stand for an outside object.
spec fn is_used_before_made<Action: Owned, Id: Owned + Equal>(
  reports: [Report<Action, Id>],
  id: Id,
) -> Bool {
  any at, report in reports {
    report.used.has(id) and every earlier in 0..at { not reports[earlier].makes(id) }
  }
}

spec fn Report.makes<Action: Owned, Id: Owned + Equal>(self, id: Id) -> Bool {
  @created.has(id) or @also_created.has(id)
}

pub data NotAnInput {}

NotAnInput is Shown {
  fn text(self) -> Text { "the recording didn't use that object" }
}

// Makes a target for each object, in which it takes the place of `original` and the other inputs
// stay as they were recorded.
pub fn Recording.targets<Action: Owned, Id: Owned + Equal + Copy>(
  self,
  original: Id,
  objects: [Id],
) -> List<List<Id>> fails NotAnInput {
  // Without this, every target would repeat the macro on the recording's own inputs.
  if not @inputs.has(original) { fail NotAnInput {} }
  objects.map(object => @inputs.map(input => if input == original { object } else { input }))
}

// Turns the commands that a host reported into a macro.

import ./definition { Macro, Operation, Step }

// One command that succeeded, or one macro that the user ran. The action mustn't hold identifiers,
// since only those in the lists are replaced in a replay.
pub data Report<Action: Owned, Id: Owned> {
  operation: Operation<Action>,
  // A replay supplies and expects identifiers in the same order.
  used: List<Id> = [],
  created: List<Id> = [],
}

pub data Recording<Action: Owned, Id: Owned> {
  macro: Macro<Action>,
  // The object that each of the macro's parameters stood for while it was being recorded.
  inputs: List<Id>,
}

pub fn Recording.of<Action: Owned + Copy, Id: Owned + Key + Copy>(
  name: Str,
  reports: [Report<Action, Id>],
) -> Recording<Action, Id> {
  var macro = Macro<Action> { name }, inputs = List<Id>(), names = Map<Id, Text>()
  for report in reports {
    var step = Step { operation: report.operation }
    for id in report.used {
      if not names.has(id) {
        inputs.push(id)
        names[id] = "input{inputs.size}"
        macro.parameters.push(names[id])
      }

      step.used.push(names[id])
    }

    // If the host has reused an identifier, it stands for the new object from here on.
    for id in report.created {
      names[id] = "object{macro.results.size + 1}"
      macro.results.push(names[id])
      step.created.push(names[id])
    }

    macro.steps.push(step)
  }

  Recording { macro, inputs }
}

pub data NotAnInput {}

NotAnInput is Shown {
  fn text(self) -> Text { "the recording didn't use that object" }
}

// Makes a target for each object, in which it takes the place of `original` and the other inputs
// stay as they were recorded.
pub fn Recording.targets<Action: Owned, Id: Owned + Equal + Copy>(
  self,
  original: Id,
  objects: [Id],
) -> List<List<Id>> fails NotAnInput {
  // Without this, every target would repeat the macro on the recording's own inputs.
  if not @inputs.has(original) { fail NotAnInput {} }
  objects.map(object => @inputs.map(input => if input == original { object } else { input }))
}

// Finds scratch work: objects that were created and deleted again, with no effect on anything else.

// What one step did. Objects are numbered from 0.
pub data Footprint {
  used: List<Int>,
  created: List<Int>,
  // The objects that it created, deleted or may have altered.
  changed: List<Int>,
  // Whether it's needed whatever becomes of those objects.
  is_essential: Bool,
}

// Says which steps are needed. An object matters if it isn't temporary, or if a needed step touches
// it, and a step is needed if it changes an object that matters. So a guide that a shape was
// aligned to is still drawn, and still deleted.
pub fn needed_steps(steps: [Footprint], is_temporary: [Bool]) -> List<Bool> {
  var changed_by = List.filled(is_temporary.size, List<Int>()), pending = List<Int>()
  for at, step in steps {
    for object in step.changed { changed_by[object].push(at) }
    if step.is_essential or step.changed.any(object => not is_temporary[object]) {
      pending.push(at)
    }
  }

  var is_needed = List.filled(steps.size, false)
  while pending.pop() is some(at) {
    if is_needed[at] { continue }
    is_needed[at] = true

    // Emptying each list keeps the time linear when many steps touch the same object.
    for object in steps[at].used + steps[at].changed {
      pending.append(replace(edit changed_by[object], []))
    }
  }

  is_needed
}

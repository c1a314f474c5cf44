// Finds scratch work: objects that were created and deleted again, with no effect on anything else.

// What one step did. Objects are numbered from 0.
pub data Footprint {
  used: List<Int>,
  created: List<Int>,
  // The objects that it created, deleted or may have altered.
  changed: List<Int>,
  // Whether it's needed whatever becomes of those objects.
  is_essential: Bool,
}

// Says which steps are needed. An object matters if it isn't temporary, or if a needed step touches
// it, and a step is needed if it changes an object that matters. So a guide that a shape was
// aligned to is still drawn, and still deleted.
pub fn needed_steps(steps: [Footprint], is_temporary: [Bool]) -> List<Bool> {
  proved require every step in steps {
    every object: Int {
      if step.touches(object) { 0 <= object < is_temporary.size }
    }
  }

  // It keeps enough, and no more than any other choice that's enough.
  claim is_enough(result, steps, is_temporary)
  claim every at, is_needed in result {
    if is_needed { is_unavoidable(at, steps, is_temporary) }
  }

  claim never panics

  var changed_by = List.filled(is_temporary.size, List<Int>()), pending = List<Int>()
  for at, step in steps {
    for i, object in step.changed {
      invariant every other, changers in changed_by {
        every changer: Int {
          changers.has(changer)
            == ((0 <= changer < at and steps[changer].changed.has(other))
              or (changer == at and step.changed[..i].has(other)))
        }
      }

      changed_by[object].push(at)
    }

    if step.is_essential or step.changed.any(object => not is_temporary[object]) {
      pending.push(at)
    }
  }

  var is_needed = List.filled(steps.size, false)
  while pending.pop() is some(at) {
    invariant lists_changers(changed_by, steps, is_needed, pending)
    invariant every other in pending {
      0 <= other < steps.size and is_unavoidable(other, steps, is_temporary)
    }

    invariant every other in 0..steps.size {
      if is_needed[other] { is_unavoidable(other, steps, is_temporary) }
    }

    invariant every other, step in steps {
      if step.lasts(is_temporary) or step.affects_any(steps, is_needed) {
        is_needed[other] or pending.has(other)
      }
    }

    if is_needed[at] { continue }
    is_needed[at] = true

    touched = steps[at].used + steps[at].changed
    for i, object in touched {
      invariant lists_changers(changed_by, steps, is_needed, pending)
      invariant every other in pending {
        0 <= other < steps.size and is_unavoidable(other, steps, is_temporary)
      }

      invariant every j in 0..i {
        changed_by.get(touched[j]) is some(changers) and changers.is_empty()
      }

      // Emptying each list keeps the time linear when many steps touch the same object.
      pending.append(replace(edit changed_by[object], []))
    }
  }

  is_needed
}

// Whether these steps can do without the others: no other has a lasting effect, or changes an
// object that one of these touches.
pub spec fn is_enough(is_kept: [Bool], steps: [Footprint], is_temporary: [Bool]) -> Bool {
  is_kept.size == steps.size and every at, step in steps {
    if step.lasts(is_temporary) or step.affects_any(steps, is_kept) { is_kept[at] }
  }
}

spec fn is_unavoidable(at: Int, steps: [Footprint], is_temporary: [Bool]) -> Bool {
  every is_kept: List<Bool> {
    if is_enough(is_kept, steps, is_temporary) { is_kept.get(at) == true }
  }
}

spec fn Footprint.lasts(self, is_temporary: [Bool]) -> Bool {
  @is_essential or any object in @changed { is_temporary.get(object) == false }
}

spec fn Footprint.affects_any(self, steps: [Footprint], is_kept: [Bool]) -> Bool {
  any at, step in steps {
    is_kept.get(at) == true and any object in @changed { step.touches(object) }
  }
}

pub spec fn Footprint.touches(self, object: Int) -> Bool {
  @used.has(object) or @changed.has(object)
}

// Whether each object's list has only steps that change it, and all of those that aren't found yet.
spec fn lists_changers(
  changed_by: [List<Int>],
  steps: [Footprint],
  is_needed: [Bool],
  pending: [Int],
) -> Bool {
  every object, changers in changed_by {
    (every at in changers { steps.get(at) is some(step) and step.changed.has(object) })
      and every at, step in steps {
        if step.changed.has(object) {
          changers.has(at) or pending.has(at) or is_needed.get(at) == true
        }
      }
  }
}

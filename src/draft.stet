// Builds a recording a step at a time, and names its objects.

part of recording

type Draft<Action: Owned, Id: Owned> {
  recording: Recording<Action, Id>,
  // Each object's name in the macro, by its number.
  names: Map<Int, Text> = Map(),
}

// Makes a parameter of each outside object that isn't one yet. If it comes to an object that wasn't
// handed back, it stops, and returns the position of the report that made it.
fn Draft.add_inputs<Action: Owned, Id: Owned + Key + Copy>(
  edit self,
  used: [Int],
  objects: Objects<Id>,
) -> Int? {
  proved require every number in used {
    objects.all.get(number) is some(object)
      and (object.origin is not :handed_back(_) or @names.has(number))
  }

  claim never panics
  claim identical(@recording.macro.steps, old @recording.macro.steps)
  claim every number, name in old @names { @names.get(number) == name }
  claim every input in @recording.inputs {
    (old @recording.inputs).has(input) or any number in used {
      objects.all[number].origin is :outside and objects.all[number].id == input
    }
  }

  claim match result {
    some(by) => any object in objects.all { object.maker() == by }
    none => every number in used { @names.has(number) }
  }

  for object in used {
    if @names.has(object) { continue }
    match objects.all[object].origin {
      :outside => @recording.inputs.push(objects.all[object].id)
      :withheld(by) => return by
      :handed_back(_) => panic("a needed step's objects come from needed steps")
    }

    @names[object] = "input{@recording.inputs.size}"
    @recording.macro.parameters.push(@names[object])
  }

  none
}

fn Draft.add_step(
  edit self,
  take operation: Operation<Action>,
  footprint: Footprint,
  is_temporary: [Bool],
) {
  proved require every number in footprint.used { @names.has(number) }
  proved require every number in footprint.created { 0 <= number < is_temporary.size }

  claim never panics
  claim every number: Int {
    @names.has(number) == ((old @names).has(number) or footprint.created.has(number))
  }

  claim @recording.macro.steps.last() is some(step)
    and identical(step.operation, old operation)
    and identical(@recording.macro.steps, old @recording.macro.steps + [step])

  for at, object in footprint.created {
    invariant every number: Int {
      @names.has(number) == ((old @names).has(number) or footprint.created[..at].has(number))
    }

    @names[object] = "object{@names.size - @recording.inputs.size + 1}"
    if not is_temporary[object] { @recording.macro.results.push(@names[object]) }
  }

  @recording.macro.steps.push(Step {
    operation,
    used: footprint.used.map(object => @names[object]),
    created: footprint.created.map(object => @names[object]),
  })
}

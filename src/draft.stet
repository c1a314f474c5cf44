// Builds a recording a step at a time, and names its objects.

part of recording

type Draft<Action: Owned, Id: Owned> {
  recording: Recording<Action, Id>,
  // Each object's name in the macro, by its number.
  names: Map<Int, Text> = Map(),
}
  claim @recording.inputs.size == @recording.macro.parameters.size
  claim @recording.inputs.size <= @names.size
  claim @recording.macro.is_well_wired()
  claim every _, name in @names {
    @recording.macro.exists_before(name, @recording.macro.steps.size)
  }
  // The names are numbered in order, so the next one is always new.
  claim every at, name in @recording.macro.parameters { is_input_name(name, at + 1) }
  claim every step in @recording.macro.steps {
    every name in step.created { is_object_name(name, @names.size - @recording.inputs.size) }
  }

// Whether it's "input" and a number that's no more than `last`.
spec fn is_input_name(name: Text, last: Int) -> Bool {
  name.size > 5
    and name[0] == 'i'
    and parsed_int(name.bytes[5..]) is some(number)
    and number <= last
}

spec fn is_object_name(name: Text, last: Int) -> Bool {
  name.size > 6
    and name[0] == 'o'
    and parsed_int(name.bytes[6..]) is some(number)
    and number <= last
}

fn input_name(number: Int) -> Text {
  claim is_input_name(result, number) and not is_input_name(result, number - 1)

  "input{number}"
}

fn object_name(number: Int) -> Text {
  claim is_object_name(result, number) and not is_object_name(result, number - 1)

  "object{number}"
}

// Makes a parameter of each outside object that isn't one yet. If it comes to an object that wasn't
// handed back, it stops, and returns the position of the report that made it.
fn Draft.add_inputs<Action: Owned, Id: Owned + Key + Copy>(
  edit self,
  used: [Int],
  objects: Objects<Id>,
) -> Int? {
  proved require every number in used {
    objects.all.get(number) is some(object)
      and (object.origin is not :handed_back(_) or @names.has(number))
  }

  proved require @names_inputs(objects)

  claim never panics
  claim @names_inputs(objects)
  claim @recording.macro.results == old @recording.macro.results
  claim every number, _ in @names {
    (old @names).has(number) or objects.all.get(number)?.origin is some(:outside)
  }

  claim identical(@recording.macro.steps, old @recording.macro.steps)
  claim every number, name in old @names { @names.get(number) == name }
  claim every input in @recording.inputs {
    (old @recording.inputs).has(input) or any number in used {
      objects.all[number].origin is :outside and objects.all[number].id == input
    }
  }

  claim match result {
    some(by) => any number in used { objects.all[number].origin == :withheld(by) }
    none => every number in used { @names.has(number) }
  }

  for object in used {
    invariant @names_inputs(objects)
    invariant @recording.inputs.size == @recording.macro.parameters.size
      and @recording.inputs.size <= @names.size
    invariant @names.size - @recording.inputs.size == old @names.size - old @recording.inputs.size
    invariant (old @recording.macro.parameters).is_prefix_of(@recording.macro.parameters)
    invariant are_distinct(@recording.macro.parameters)
    invariant every at, name in @recording.macro.parameters { is_input_name(name, at + 1) }
    invariant every _, name in @names {
      @recording.macro.exists_before(name, @recording.macro.steps.size)
    }

    if @names.has(object) { continue }
    match objects.all[object].origin {
      :outside => @recording.inputs.push(objects.all[object].id)
      :withheld(by) => return by
      :handed_back(_) => panic("a needed step's objects come from needed steps")
    }

    @names[object] = input_name(@recording.inputs.size)
    @recording.macro.parameters.push(@names[object])
  }

  none
}

fn Draft.add_step<Action: Owned, Id: Owned + Key + Copy>(
  edit self,
  take operation: Operation<Action>,
  values: Map<Text, Text>,
  footprint: Footprint,
  objects: Objects<Id>,
) {
  proved require every number in footprint.used { @names.has(number) }
  proved require every number in footprint.created {
    objects.all.get(number)?.origin is some(:handed_back(_))
  }

  proved require @names_inputs(objects) and @lists_results(objects)
  proved require every at, number in footprint.created {
    number == footprint.created[0] + at and not @names.has(number)
  }

  claim never panics
  claim @names_inputs(objects) and @lists_results(objects)
  claim every number, name in old @names { @names.get(number) == name }
  claim every number: Int {
    @names.has(number) == ((old @names).has(number) or footprint.created.has(number))
  }

  claim @recording.macro.steps.last() is some(step)
    and identical(step.operation, old operation)
    and are_fixed_at(step.values, values)
    and @is_step_for(step, footprint)
    and identical(@recording.macro.steps, old @recording.macro.steps + [step])

  spec made = @names.size - @recording.inputs.size
  for at, object in footprint.created {
    invariant every number: Int {
      @names.has(number) == ((old @names).has(number) or footprint.created[..at].has(number))
    }

    invariant @names.size == old @names.size + at
    invariant @lists_results(objects)
    invariant every number, name in old @names { @names.get(number) == name }
    invariant every i in 0..at {
      @names.get(footprint.created[i]) is some(name)
        and is_object_name(name, made + i + 1)
        and not is_object_name(name, made + i)
    }

    invariant every name in @recording.macro.results {
      (old @recording.macro.results).has(name)
        or any i in 0..at { @names.get(footprint.created[i]) == name }
    }

    @names[object] = object_name(@names.size - @recording.inputs.size + 1)
    if objects.remains(object) { @recording.macro.results.push(@names[object]) }
  }

  @recording.macro.steps.push(Step {
    operation,
    used: footprint.used.map(object => @names[object]),
    created: footprint.created.map(object => @names[object]),
    values: fixed_values(values),
  })
}

// Whether each outside object that has a name is an input, and no withheld object has a name.
spec fn Draft.names_inputs<Action: Owned, Id: Owned + Key>(self, objects: Objects<Id>) -> Bool {
  every number, name in @names {
    objects.all.get(number) is some(object) and match object.origin {
      :outside => is_paired(name, object.id, @recording.macro.parameters, @recording.inputs)
      :handed_back(_) => true
      :withheld(_) => false
    }
  }
}

// Whether the results are the names of the objects that were handed back and remain.
spec fn Draft.lists_results<Action: Owned, Id: Owned + Key>(self, objects: Objects<Id>) -> Bool {
  (every name in @recording.macro.results {
    any number, other in @names { other == name and objects.is_result(number) }
  })
    and every number, name in @names {
      if objects.is_result(number) { @recording.macro.results.has(name) }
    }
}

spec fn Objects.is_result<Id: Owned + Key>(self, number: Int) -> Bool {
  @all.get(number)?.origin is some(:handed_back(_)) and @remains(number)
}

spec fn Draft.is_step_for(self, step: Step<Action>, footprint: Footprint) -> Bool {
  step.used.size == footprint.used.size
    and step.created.size == footprint.created.size
    and (every at, name in step.used { @names.get(footprint.used[at]) == name })
    and every at, name in step.created { @names.get(footprint.created[at]) == name }
}

spec fn Draft.has_steps_for(self, footprints: [Footprint], stays: [Bool], end: Int) -> Bool {
  every at, footprint in footprints {
    if at < end and stays.get(at) == true {
      @recording.macro.steps.get(steps_before(stays, at)) is some(step)
        and @is_step_for(step, footprint)
    }
  }
}

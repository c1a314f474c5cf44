// A macro, as plain data that can be edited and saved.

part settings

import json { Json }

// A macro refers to objects only by names of its own. It has nowhere to keep an identifier, so none
// can get from a recording into a replay.
pub data Macro<Action: Owned> {
  name: Text,
  // The objects that each target supplies.
  parameters: List<Text> = [],
  // Each setting's default, by its name. These names have nothing to do with those of objects.
  settings: Map<Text, Text> = Map(),
  steps: List<Step<Action>> = [],
  // The objects that are handed back, to the host or to a macro that calls this one.
  results: List<Text> = [],
}

// In a call, `used` gives the other macro's parameters and `created` names its results.
pub data Step<Action: Owned> {
  operation: Operation<Action>,
  used: List<Text> = [],
  created: List<Text> = [],
  values: Map<Text, Value> = Map(),
}

pub type Operation<Action: Owned> = command(Action) | call(Text)

pub type Value = fixed(Text) | setting(name: Text)

pub fn fixed_values(texts: Map<Text, Text>) -> Map<Text, Value> {
  claim are_fixed_at(result, texts)

  var values = Map<Text, Value>()
  for name, text in texts { values[name] = :fixed(text) }
  values
}

pub spec fn are_fixed_at(values: Map<Text, Value>, texts: Map<Text, Text>) -> Bool {
  every name: Text {
    values.get(name) == texts.get(name).map(text => Value.fixed(text))
  }
}

pub fn Step.calls(self, macro: Str) -> Bool { @operation is :call(callee) and callee == macro }

pub Macro<Action: Json> is Json
pub Step<Action: Json> is Json
pub Operation<Action: Json> is Json
pub Value is Json

// Steps are counted from 0.
pub type WiringError =
  | used_before_created(step: Int, object: Text)
  | unknown_result(Text)
  | duplicate_name(Text)
  | unknown_setting(step: Int, setting: Text)

WiringError is Shown {
  fn text(self) -> Text {
    match self {
      :used_before_created(step, object) => "step {step + 1} uses {object}, which doesn't exist yet"
      :unknown_result(object) => "the result {object} is never created"
      :duplicate_name(object) => "two objects are named {object}"
      :unknown_setting(step, setting) =>
        "step {step + 1} refers to {setting}, which isn't a setting"
    }
  }
}

// Fails unless each name stands for one object, which exists by the time it's used, and the macro
// has each setting that a value refers to.
pub fn Macro.check_wiring(self) fails WiringError {
  claim succeeds == @is_well_wired()

  var known = Set<Text>()
  introduce(edit known, @parameters)
  for at, step in @steps {
    invariant every object: Text { known.has(object) == @exists_before(object, at) }

    for object in step.used {
      if not known.has(object) { fail :used_before_created(at, object) }
    }

    for _, value in step.values {
      if value is :setting(name) and not @settings.has(name) { fail :unknown_setting(at, name) }
    }

    introduce(edit known, step.created)
  }

  for object in @results {
    if not known.has(object) { fail :unknown_result(object) }
  }
}

pub spec fn Macro.is_well_wired(self) -> Bool {
  @uses_only_what_exists() and @has_distinct_names() and @has_its_settings()
}

pub spec fn Macro.has_its_settings(self) -> Bool {
  every step in @steps { refer_only_to(step.values, @settings) }
}

pub spec fn refer_only_to(values: Map<Text, Value>, settings: Map<Text, Text>) -> Bool {
  every _, value in values {
    if value is :setting(name) { settings.has(name) }
  }
}

pub spec fn Macro.uses_only_what_exists(self) -> Bool {
  (every object in @results { @exists_before(object, @steps.size) }) and every at, step in @steps {
    every object in step.used { @exists_before(object, at) }
  }
}

pub spec fn Macro.has_distinct_names(self) -> Bool {
  are_distinct(@parameters) and every at, step in @steps {
    are_distinct(step.created) and every object in step.created { not @exists_before(object, at) }
  }
}

pub spec fn Macro.exists_before(self, object: Text, step: Int) -> Bool {
  @parameters.has(object) or any at, earlier in @steps { at < step and earlier.created.has(object) }
}

pub spec fn are_distinct(names: [Text]) -> Bool {
  every at, name in names {
    every earlier in 0..at { names[earlier] != name }
  }
}

fn introduce(edit known: Set<Text>, objects: [Text]) fails WiringError {
  claim succeeds
    == (are_distinct(objects) and every object in objects { not (old known).has(object) })
  claim if succeeds {
    every object: Text {
      known.has(object) == ((old known).has(object) or objects.has(object))
    }
  }

  for object in objects {
    if not known.add(object) { fail :duplicate_name(object) }
  }
}

// Renames a parameter or a created object wherever it appears, and returns whether there was one.
pub fn Macro.rename_object(edit self, from: Str, to: Str) -> Bool fails WiringError {
  spec was = old self
  spec exists = was.exists_before(from, was.steps.size)

  claim fails == (exists and to != from and was.exists_before(to, was.steps.size))
  claim if fails or not exists { identical(self, was) } else { @is_renamed(was, from, to) }
  claim if succeeds { result == exists }

  // A rename never breaks a macro, or merges two of its objects.
  claim if was.is_well_wired() { @is_well_wired() }

  if not @has_object(from) { return false }
  if to != from and @has_object(to) { fail :duplicate_name(to) }
  rename(edit @parameters, from, to)
  rename(edit @results, from, to)
  for edit step in @steps {
    rename(edit step.used, from, to)
    rename(edit step.created, from, to)
  }

  proof renaming_keeps_wiring(self, was, from, to)
  true
}

spec fn Macro.is_renamed(self, was: Macro<Action>, from: Str, to: Str) -> Bool {
  @name == was.name
    and identical(@settings, was.settings)
    and are_renamed(@parameters, was.parameters, from, to)
    and are_renamed(@results, was.results, from, to)
    and @steps.size == was.steps.size
    and every at, step in @steps {
      identical(step.operation, was.steps[at].operation)
        and identical(step.values, was.steps[at].values)
        and are_renamed(step.used, was.steps[at].used, from, to)
        and are_renamed(step.created, was.steps[at].created, from, to)
    }
}

spec fn are_renamed(names: [Text], were: [Text], from: Str, to: Str) -> Bool {
  names.size == were.size and every at, name in names {
    if were[at] == from { name == to } else { name == were[at] }
  }
}

proof fn renaming_keeps_wiring<Action: Owned>(
  macro: Macro<Action>,
  was: Macro<Action>,
  from: Str,
  to: Str,
) {
  require macro.is_renamed(was, from, to), to == from or not was.exists_before(to, was.steps.size)

  claim if was.is_well_wired() { macro.is_well_wired() }
}

fn Macro.has_object(self, name: Str) -> Bool {
  @parameters.has(name) or @steps.any(step => step.created.has(name))
}

fn rename(edit names: [Text], from: Str, to: Str) {
  claim are_renamed(names, old names, from, to)

  for edit name in names {
    if name == from { name = to }
  }
}

// Removes a step, along with the steps and results that can't do without what it created. Returns
// the positions that the removed steps had. The parameters and settings stay, so targets keep their
// shape. A name isn't lost if a parameter or a step that stays supplies it too, as after a paste.
pub fn Macro.remove_with_dependents(edit self, position: Size) -> List<Int> {
  require position < @steps.size

  spec was = old self
  spec adds_no_name = every object in was.steps[position].created {
    was.exists_before(object, position)
  }

  claim result == range_list(0, was.steps.size).filter(at => was.needs(at, position))
  claim identical(@steps, was.steps_left(position, was.steps.size))
  claim @results == was.results.filter(object => not was.loses(object, position, was.steps.size))
  claim @name == was.name and @parameters == was.parameters
  claim identical(@settings, was.settings)

  // No result goes while its object is still there, and a step that adds no name goes by itself.
  claim every object in was.results {
    if @exists_before(object, @steps.size) { @results.has(object) }
  }

  claim if adds_no_name { result == [position] }

  // No step or result is left without its object.
  claim if was.is_well_wired() { @is_well_wired() }

  var dropped = Set<Text>(), supplied = Set.of(@parameters), removed = List<Int>()
  for at, step in take replace(edit @steps, []) {
    invariant removed == range_list(0, at).filter(done => was.needs(done, position))
    invariant every object: Text {
      dropped.has(object) == was.created_by(position, at, going: true).has(object)
    }

    invariant every object: Text {
      supplied.has(object)
        == (@parameters.has(object) or was.created_by(position, at, going: false).has(object))
    }

    invariant identical(@steps, was.steps_left(position, at))
    invariant every object: Text { supplied.has(object) == @exists_before(object, @steps.size) }
    invariant at > position or (dropped.is_empty() and removed.is_empty())
    invariant if at > position and adds_no_name {
      removed == [position] and every object in dropped { supplied.has(object) }
    }

    invariant every object: Text {
      if @exists_before(object, @steps.size) { was.exists_before(object, at) }
    }

    invariant every object: Text {
      if was.exists_before(object, at) {
        dropped.has(object) or @exists_before(object, @steps.size)
      }
    }

    invariant if was.is_well_wired() { @has_distinct_names() and @has_its_settings() }
    invariant if was.is_well_wired() {
      every i, kept in @steps {
        every object in kept.used { @exists_before(object, i) }
      }
    }

    if at == position or step.used.any(object => dropped.has(object) and not supplied.has(object)) {
      dropped.extend(step.created)
      removed.push(at)
    } else {
      supplied.extend(step.created)
      @steps.push(step)
    }
  }

  prove every object: Text {
    was.loses(object, position, was.steps.size)
      == (dropped.has(object) and not supplied.has(object))
  }

  @results.retain(object => supplied.has(object) or not dropped.has(object))
  removed
}

// Whether the step at `at` is the one at `position`, or uses an object that's lost with it.
spec fn Macro.needs(self, at: Int, position: Int) -> Bool {
  decreases (at, 2)

  at == position
    or (@steps.get(at) is some(step) and any object in step.used { @loses(object, position, at) })
}

// Whether a step that goes creates it before `end`, and neither a parameter nor a step that stays
// supplies it by then.
spec fn Macro.loses(self, object: Text, position: Int, end: Int) -> Bool {
  decreases (end, 1)

  @created_by(position, end, going: true).has(object)
    and not @parameters.has(object)
    and not @created_by(position, end, going: false).has(object)
}

// What's created before `end` by the steps that go with the one at `position`, or by the others.
spec fn Macro.created_by(self, position: Int, end: Int, going: Bool) -> [Text] {
  decreases (end, 0)

  last = @steps.get(end - 1) else return []
  earlier = @created_by(position, end - 1, going)
  if @needs(end - 1, position) == going { earlier + last.created } else { earlier }
}

// The steps before `end` that don't need the one at `position`.
spec fn Macro.steps_left(self, position: Int, end: Int) -> [Step<Action>] {
  last = @steps.get(end - 1) else return []
  earlier = @steps_left(position, end - 1)
  if @needs(end - 1, position) { earlier } else { earlier + [last] }
}

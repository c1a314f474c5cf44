// What it means to run a macro, written as a plain recursion. Only claims use it.

import ./definition { Value }
import ./library { Library }
import ./walk { Command, Place }

// A command that's due, with the calls that lead to it and then its own step as its `path`.
pub spec data Due<Action: Owned, Id: Owned> {
  path: List<Place>,
  action: Action,
  used: List<Id>,
  created_count: Int,
  values: SpecMap<Text, Text>,
}

pub spec fn Due.is_same(self, command: Command<Action, Id>) -> Bool {
  identical(@action, command.action)
    and identical(@used, command.used)
    and @created_count == command.created_count
    and identical(@values, SpecMap.of(command.values))
}

pub spec data Run<Action: Owned, Id: Owned> {
  // What the host creates for each command in turn, including those that are still to come.
  answers: List<List<Id>>,
  // The commands so far.
  commands: List<Due<Action, Id>>,
}

// A run up to the end of a command or a macro, and what that created or handed back.
pub spec data Ending<Action: Owned, Id: Owned> { run: Run<Action, Id>, results: List<Id> }

// Every command of a macro and of those that it calls, in order, and then its results.
pub spec fn whole_run<Action: Owned, Id: Owned>(
  library: Library<Action>,
  name: Text,
  target: [Id],
  given: SpecMap<Text, Text>,
  answers: [List<Id>],
) -> Ending<Action, Id> {
  start = Run<Action, Id> { answers, commands: [] }
  macro = library.get(name) else return Ending { run: start, results: [] }
  objects = with_names(SpecMap<Text, Id>(), macro.parameters, target)
  run_from(library, [], name, 0, objects, given, start)
}

// Continues a run with the steps of one macro, from the step `at` to its end. `given` has the
// settings that its own target or call gave.
pub spec fn run_from<Action: Owned, Id: Owned>(
  library: Library<Action>,
  callers: [Place],
  name: Text,
  at: Int,
  objects: SpecMap<Text, Id>,
  given: SpecMap<Text, Text>,
  run: Run<Action, Id>,
) -> Ending<Action, Id> {
  decreases (library.rank(name), max((library.get(name)?.steps.size else 0) - at, 0))

  claim result.run.continues(run)

  macro = library.get(name) else return Ending { run, results: [] }
  step = macro.steps.get(at) else return Ending { run, results: look_up(objects, macro.results) }
  path = callers + [Place { macro: name, step: at }]
  used = look_up(objects, step.used)
  values = texts_of(step.values.entry_list(), given, SpecMap.of(macro.settings))
  after = match step.operation {
    :command(action) =>
      run.after(Due { path, action, used, created_count: step.created.size, values })
    :call(callee) => {
      parameters = library.get(callee)?.parameters else []
      inputs = with_names(SpecMap<Text, Id>(), parameters, used)
      run_from(library, path, callee, 0, inputs, values, run)
    }
  }

  known = with_names(objects, step.created, after.results)
  run_from(library, callers, name, at + 1, known, given, after.run)
}

pub spec fn Run.after(self, command: Due<Action, Id>) -> Ending<Action, Id> {
  Ending {
    run: Run { ..self, commands: @commands + [command] },
    results: @answers.get(@commands.size) else [],
  }
}

pub spec fn Run.continues(self, earlier: Run<Action, Id>) -> Bool {
  earlier.commands.size <= @commands.size
    and every at, command in earlier.commands { identical(@commands[at], command) }
}

// Gives each name to the identifier at the same position.
pub spec fn with_names<Id: Owned>(
  objects: SpecMap<Text, Id>,
  names: [Text],
  ids: [Id],
) -> SpecMap<Text, Id> {
  last = names.size - 1
  id = ids.get(last) else return objects
  with_names(objects, names[..last], ids).with_entry(names[last], id)
}

pub spec fn look_up<Id: Owned>(objects: SpecMap<Text, Id>, names: [Text]) -> [Id] {
  names.filter_map(name => objects.get(name))
}

// Each value is its fixed text, or what was given for its setting, or else that setting's default.
pub spec fn texts_of(
  values: [MapEntry<Text, Value>],
  given: SpecMap<Text, Text>,
  defaults: SpecMap<Text, Text>,
) -> SpecMap<Text, Text> {
  last = values.last() else return SpecMap<Text, Text>()
  earlier = texts_of(values[..values.size - 1], given, defaults)
  found = match last.value {
    :fixed(text) => some(text)
    :setting(name) => given.get(name) else defaults.get(name)
  }

  if found is some(text) { earlier.with_entry(last.key, text) } else { earlier }
}

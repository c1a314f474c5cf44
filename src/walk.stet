// Steps through a macro and those that it calls, for one target, and wires in identifiers and
// values.

part walk_meaning

import ./definition { Macro, Step, Value, refer_only_to }
import ./library { Library }
import ./meaning { Due, Ending, Run, look_up, run_from, texts_of, with_names }

// A command for the host to run, which has to create `created_count` objects.
pub data Command<Action: Owned, Id: Owned> {
  action: Action,
  used: List<Id>,
  created_count: Int,
  values: Map<Text, Text> = Map(),
}

// A step of a macro, counted from 0.
pub data Place { macro: Text, step: Int }

pub type Progress<Action: Owned, Id: Owned> = command(Command<Action, Id>) | finished(List<Id>)

// One call of a macro. It has names of its own, so two calls never share an object by accident.
type Frame<Id: Owned> {
  place: Place,
  objects: Map<Text, Id>,
  // The settings that the target or the calling step gave.
  given: Map<Text, Text>,
}

// Calls are kept in a list and followed as they come up, so neither a deep nest of them nor one
// that expands to a huge number of commands is a problem. Every method has to be given the same
// library.
pub type Walk<Id: Owned> { current: Frame<Id>, callers: List<Frame<Id>> = [] }

pub fn Walk.new<Id: Owned + Copy + Equal, Action: Owned>(
  macro: Macro<Action>,
  target: [Id],
  take settings: Map<Text, Text> = Map(),
) -> Walk<Id> {
  require target.size == macro.parameters.size

  Walk { current: Frame.new(macro, target, settings) }
}

// Enters and leaves calls until it reaches a command, or the end and the macro's results.
pub fn Walk.advance<Id: Owned + Copy + Equal, Action: Owned + Copy>(
  edit self,
  library: Library<Action>,
) -> Progress<Action, Id> {
  proved require @fits(library)

  claim never panics
  claim terminates
  claim if result is :command(command) {
    @fits(library) and @is_at_command(library, command.created_count)
  }

  // No command is passed over, and the one that it stops at is the next that's due.
  claim every run: Run<Action, Id> {
    match result {
      :command(_) => identical(@finish(library, run), (old self).finish(library, run))
      :finished(results) => identical((old self).finish(library, run), Ending { run, results })
    }
  }

  claim if result is :command(command) { @due(library) is some(due) and due.is_same(command) }

  loop {
    decreases @moves_left(library)
    invariant @fits(library)
    invariant every run: Run<Action, Id> {
      identical(@finish(library, run), (old self).finish(library, run))
    }

    spec moves = @moves_left(library)
    macro = find(library, @current.place.macro)
    if macro.steps.get(@current.place.step) is some(step) {
      used = @current.resolve(step.used)
      values = @current.resolve_values(step.values, macro.settings)
      match step.operation {
        :command(action) => {
          return :command(Command { action, used, created_count: step.created.size, values })
        }
        :call(name) =>
          @callers.push(replace(edit @current, Frame.new(find(library, name), used, values)))
      }
    } else {
      results = @current.resolve(macro.results)
      @current = @callers.pop() else return :finished(results)
      @complete_step(library, results)
    }

    prove @moves_left(library) < moves
  }
}

// Moves past the current step, given the objects that it created.
pub fn Walk.complete_step<Id: Owned + Copy + Equal, Action: Owned>(
  edit self,
  library: Library<Action>,
  created: [Id],
) {
  proved require @fits(library)
  proved require @current.step(library) is some(step) and step.created.size == created.size

  claim never panics
  claim @fits(library)
  claim identical(@callers, old @callers)
  claim @current.place.macro == old @current.place.macro
    and @current.place.step == old @current.place.step + 1
  claim every run: Run<Action, Id> {
    identical(
      @finish(library, run),
      (old self).finish_after_step(library, Ending { run, results: created }),
    )
  }

  step = find(library, @current.place.macro).steps[@current.place.step]
  @current.bind(step.created, created)
  @current.place.step += 1
}

// The current step, after the calls that led to it.
pub fn Walk.path(self) -> List<Place> { @callers.map(frame => frame.place) + [@current.place] }

fn find<Action: Owned>(library: Library<Action>, name: Str) -> read Macro<Action> {
  proved require library.get(name) is not none

  library.get(name) else panic("a library has every macro that's called")
}

fn Frame.new<Id: Owned + Copy + Equal, Action: Owned>(
  macro: Macro<Action>,
  inputs: [Id],
  take given: Map<Text, Text>,
) -> Frame<Id> {
  claim result.place.macro == macro.name and result.place.step == 0
  claim identical(
    SpecMap.of(result.objects),
    with_names(SpecMap<Text, Id>(), macro.parameters, inputs),
  )
  claim identical(result.given, old given)
  claim every name in macro.parameters { result.objects.has(name) }

  var frame = Frame<Id> { place: Place { macro: macro.name, step: 0 }, objects: Map(), given }
  frame.bind(macro.parameters, inputs)
  frame
}

fn Frame.bind<Id: Owned + Copy + Equal>(edit self, names: [Text], ids: [Id]) {
  require names.size == ids.size

  claim identical(SpecMap.of(@objects), with_names(SpecMap.of(old @objects), names, ids))
  claim every name: Text {
    @objects.has(name) == ((old @objects).has(name) or names.has(name))
  }

  for at, name in names {
    invariant identical(
      SpecMap.of(@objects),
      with_names(SpecMap.of(old @objects), names[..at], ids),
    )

    @objects[name] = ids[at]
  }
}

fn Frame.resolve<Id: Owned + Copy + Equal>(self, names: [Text]) -> List<Id> {
  claim result == look_up(SpecMap.of(@objects), names)

  names.map(name => @objects.get(name) else panic("a library's macros are well wired"))
}

fn Frame.resolve_values(
  self,
  values: Map<Text, Value>,
  defaults: Map<Text, Text>,
) -> Map<Text, Text> {
  proved require refer_only_to(values, defaults)

  claim identical(
    SpecMap.of(result),
    texts_of(values.entry_list(), SpecMap.of(@given), SpecMap.of(defaults)),
  )
  claim never panics

  var texts = Map<Text, Text>()
  for at in 0..values.size {
    invariant identical(
      SpecMap.of(texts),
      texts_of(values.entry_list()[..at], SpecMap.of(@given), SpecMap.of(defaults)),
    )

    texts[values.key_at(at)] = match values.value_at(at) {
      :fixed(text) => text
      :setting(setting) => @given.get(setting) else defaults[setting]
    }
  }

  texts
}

// Whether the walk is partway through a macro of this library, with each caller at its call.
pub spec fn Walk.fits<Id: Owned, Action: Owned>(self, library: Library<Action>) -> Bool {
  @current.fits(library) and every at, caller in @callers {
    caller.fits(library)
      and caller.is_calling(library, (@callers.get(at + 1) else @current).place.macro)
  }
}

pub spec fn Walk.is_at_command<Id: Owned, Action: Owned>(
  self,
  library: Library<Action>,
  created_count: Int,
) -> Bool {
  @current.step(library) is some(step)
    and step.operation is :command(_)
    and step.created.size == created_count
}

// Whether the frame has an identifier for each object that exists by now.
spec fn Frame.fits<Id: Owned, Action: Owned>(self, library: Library<Action>) -> Bool {
  library.get(@place.macro) is some(macro)
    and 0 <= @place.step <= macro.steps.size
    and every name: Text {
      if macro.exists_before(name, @place.step) { @objects.has(name) }
    }
}

spec fn Frame.is_calling<Id: Owned, Action: Owned>(
  self,
  library: Library<Action>,
  callee: Text,
) -> Bool {
  @step(library) is some(step) and step.operation is :call(name) and name == callee
}

spec fn Frame.step<Id: Owned, Action: Owned>(self, library: Library<Action>) -> Step<Action>? {
  (try library.get(@place.macro)).steps.get(@place.step)
}

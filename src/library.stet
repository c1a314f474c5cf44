// A set of macros that may call each other, but never in a circle.

import graph
import ./definition { Macro, Step, WiringError }

// Each macro comes after all that it calls, which leaves no room for a cycle. Macros are frozen so
// that each replay can keep a copy of the library cheaply.
pub type Library<Action: Owned> { by_name: Map<Text, Frozen<Macro<Action>>> = Map() }
  claim every name, macro in @by_name { macro.name == name }
  claim every name, macro in @by_name {
    every step in macro.steps {
      if step.operation is :call(callee) { is_before(@by_name, callee, name) }
    }
  }
  claim every _, macro in @by_name { macro.is_well_wired() }
  claim every _, macro in @by_name {
    every step in macro.steps { matches_callee(@by_name, step) }
  }

// Steps are counted from 0.
pub type LibraryError =
  | bad_wiring(macro: Text, problem: WiringError)
  | duplicate_macro(Text)
  | missing_macro(caller: Text, step: Int, callee: Text)
  | mismatched_call(caller: Text, step: Int, callee: Text)
  | missing_setting(caller: Text, step: Int, callee: Text, setting: Text)
  | reordered(caller: Text, step: Int, callee: Text)
  | cycle(List<Text>)  // Each calls the next, and the last calls the first.

LibraryError is Shown {
  fn text(self) -> Text {
    match self {
      :bad_wiring(macro, problem) => "in {macro}, {problem}"
      :duplicate_macro(name) => "two macros are named {name}"
      :missing_macro(caller, step, callee) => "step {step + 1} of {caller} needs the macro {callee}"
      :mismatched_call(caller, step, callee) => {
        "step {step + 1} of {caller} doesn't match the parameters and results of {callee}"
      }
      :missing_setting(caller, step, callee, setting) => {
        "step {step + 1} of {caller} passes {setting}, which isn't a setting of {callee}"
      }
      :reordered(caller, step, callee) => {
        "step {step + 1} of {caller} relies on the order of the parameters and results of {callee}"
      }
      :cycle(names) => "a macro would call itself: {(names + names.first_items(1)).join(" -> ")}"
    }
  }
}

pub fn Library.new() -> Library<Action> { Library {} }

// Takes the macros in any order. Use it to load saved ones, or to change several together.
pub fn Library.of(take macros: List<Macro<Action>>) -> Library<Action> fails LibraryError {
  claim if succeeds {
    every macro in old macros {
      result.get(macro.name) is some(kept) and identical(kept, macro)
    }
  }

  var unordered = Map<Text, Frozen<Macro<Action>>>()
  for macro in take macros {
    name = copy macro.name
    if unordered.put(name, Frozen.of(macro)) is not none { fail :duplicate_macro(name) }
  }

  in_call_order(unordered)
}

pub fn Library.get(self, name: Str) -> read Macro<Action>? { (try @by_name.get(name)).value }

// Returns a copy of every macro, each after those that it calls.
pub fn Library.macros<Action: Owned + Copy>(self) -> List<Macro<Action>> {
  // Saving these loses no macro, and adds none.
  claim every macro in result { @get(macro.name) is some(kept) and identical(kept, macro) }
  claim every name: Text {
    if @get(name) is not none {
      any macro in result { macro.name == name }
    }
  }

  @by_name.map((_, macro) => macro.value)
}

// Adds a macro, or replaces the one of the same name. Its callers then run the new version, so if
// it has any, its parameters and results can't be reordered.
pub fn Library.define(edit self, take macro: Macro<Action>) fails LibraryError {
  claim if fails { identical(self, old self) }
  claim if succeeds {
    @get(old macro.name) is some(kept) and identical(kept, old macro)
  }

  claim @differs_only_at(old macro.name, old self)

  // Calls go by position, so no name is saved where it would get or give another of a caller's
  // objects.
  claim if succeeds { (old self).suits_callers(old macro) }

  name = copy macro.name

  // Nothing can be calling a new macro yet, so there's no need to look at the others.
  if not @by_name.has(name) and not macro.steps.any(step => step.calls(name)) {
    return @append(Frozen.of(macro))
  }

  var unordered = copy @by_name
  unordered[name] = Frozen.of(macro)
  changed = in_call_order(unordered)
  @check_order(unordered[name].value)
  self = changed
}

// Fails if saving the macro would move a parameter or a result that a caller relies on.
fn Library.check_order(self, macro: Macro<Action>) fails LibraryError {
  claim succeeds == @suits_callers(macro)

  was = @get(macro.name) else return
  if has_moved_name(macro.parameters, was.parameters)
      or has_moved_name(macro.results, was.results) {
    for _, caller in @by_name {
      if caller.steps.find_where(step => step.calls(macro.name)) is some(at) {
        fail :reordered(caller.name, at, macro.name)
      }
    }
  }
}

fn has_moved_name(names: [Text], were: [Text]) -> Bool {
  known = Set.of(were)
  any at, name in names { known.has(name) and were.get(at) != name }
}

// Returns whether there was such a macro. It fails if another one calls it.
pub fn Library.remove(edit self, name: Str) -> Bool fails LibraryError {
  claim if fails { identical(self, old self) }
  claim if succeeds {
    @get(name) is none and result == ((old self).get(name) is not none)
  }

  claim @differs_only_at(name, old self)

  if not @by_name.has(name) { return false }
  self = in_call_order(@by_name.filter((other, _) => other != name))
  true
}

spec fn Library.suits_callers(self, macro: Macro<Action>) -> Bool {
  was = @get(macro.name) else return true
  not @is_called(macro.name)
    or (keep_their_places(macro.parameters, was.parameters)
      and keep_their_places(macro.results, was.results))
}

spec fn Library.is_called(self, name: Str) -> Bool {
  any _, caller in @by_name {
    any step in caller.steps { step.calls(name) }
  }
}

// Whether each name is either new, or in a position that it had before.
spec fn keep_their_places(names: [Text], were: [Text]) -> Bool {
  every at, name in names { not were.has(name) or were.get(at) == name }
}

spec fn Library.differs_only_at(self, name: Str, earlier: Library<Action>) -> Bool {
  every other: Text {
    other == name or identical(@by_name.get(other), earlier.by_name.get(other))
  }
}

// The sort only proposes an order. It's `append` that decides whether each macro may go there.
fn in_call_order<Action: Owned>(unordered: Map<Text, Frozen<Macro<Action>>>) -> Library<Action>
    fails LibraryError {
  proved require every name, macro in unordered { macro.name == name }

  claim if succeeds {
    every name: Text { identical(result.by_name.get(name), unordered.get(name)) }
  }

  var calls = List<(Text, Text)>()
  for caller, macro in unordered {
    for step in macro.steps {
      if step.operation is :call(callee) and unordered.has(callee) { calls.push((caller, callee)) }
    }
  }

  names = match graph.dependency_order(unordered.keys(), calls) {
    :sorted(sorted) => sorted
    :cycle(cycle) => fail :cycle(cycle)
  }

  var library = Library<Action> {}
  for name in names {
    invariant every other, macro in library.by_name { identical(unordered.get(other), some(macro)) }

    library.append(unordered[name])
  }

  // Nothing is proved about the sort, and a name that it left out would lose a macro.
  if library.by_name.size != unordered.size { panic("the sort lists every macro") }
  proof pigeonhole(library.by_name.keys(), name => name, unordered.keys())
  prove every name, _ in unordered { library.by_name.has(name) }
  library
}

fn Library.append(edit self, take macro: Frozen<Macro<Action>>) fails LibraryError {
  require not @by_name.has(macro.name)

  claim succeeds
    == (old macro.is_well_wired()
      and every step in old macro.steps { matches_callee(old @by_name, step) })

  macro.check_wiring() catch problem { fail :bad_wiring(macro.name, problem) }
  for at, step in macro.steps {
    :call(name) = step.operation else continue
    callee = @by_name.get(name) else fail :missing_macro(macro.name, at, name)
    if step.used.size != callee.parameters.size or step.created.size != callee.results.size {
      fail :mismatched_call(macro.name, at, name)
    }

    for setting, _ in step.values {
      if not callee.settings.has(setting) { fail :missing_setting(macro.name, at, name, setting) }
    }
  }

  @by_name[macro.name] = macro
}

// Whether a call gives an object for each of its macro's parameters and a name for each result, and
// passes only settings that the macro has.
spec fn matches_callee<Action: Owned>(
  by_name: Map<Text, Frozen<Macro<Action>>>,
  step: Step<Action>,
) -> Bool {
  :call(name) = step.operation else return true
  by_name.get(name) is some(callee)
    and step.used.size == callee.parameters.size
    and step.created.size == callee.results.size
    and every setting, _ in step.values { callee.settings.has(setting) }
}

spec fn is_before<V: Owned>(by_name: Map<Text, V>, first: Text, second: Text) -> Bool {
  by_name.position(first) is some(i) and by_name.position(second) is some(j) and i < j
}

// A macro only calls those of a lower rank.
pub spec fn Library.rank(self, name: Text) -> Int { @by_name.position(name) else 0 }

// Whether each of these macros has a step that calls the next.
pub spec fn Library.is_call_chain(self, names: [Text]) -> Bool {
  every i in 1..names.size {
    @get(names[i - 1]) is some(caller)
      and any step in caller.steps { step.operation is :call(callee) and callee == names[i] }
  }
}

// No chain of calls, however long, comes back to the macro that it started from.
pub proof fn no_macro_calls_itself(library: Library<Int>, names: [Text]) {
  require names.size >= 2, library.is_call_chain(names)

  claim names[names.size - 1] != names[0]

  calls_lead_backward(library, names, names.size - 1)
}

proof fn calls_lead_backward(library: Library<Int>, names: [Text], at: Int) {
  require 1 <= at < names.size, library.is_call_chain(names)

  claim is_before(library.by_name, names[at], names[0])

  if at > 1 { calls_lead_backward(library, names, at - 1) }
}

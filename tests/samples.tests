// Random macros for the other tests, and a plain version of the wiring check.

import macros { Macro, Operation, Step, Value }
import random { Rng }

// Adds new names to `known`, and returns them. They're drawn from few, so they clash across calls.
fn new_names(edit rng: Rng, edit known: List<Text>, count: Int) -> List<Text> {
  start = known.size
  while known.size < start + count { known.push_unique("x{rng.below(known.size + 3)}") }
  known[start..]
}

// Picks objects, perhaps the same one twice.
fn pick(edit rng: Rng, objects: [Text], count: Int) -> List<Text> {
  if objects.is_empty() { return [] }
  List.filled_by(count, _ => objects[rng.below(objects.size)])
}

// Settings and values have the same few names as objects do.
const value_names: List<Text> = ["x0", "x1", "x2"]

// Gives a text to some of the names. It's often empty, or looks like a name.
pub fn random_texts(edit rng: Rng, names: [Text]) -> Map<Text, Text> {
  var chosen = names.filter(_ => rng.chance(0.6))
  rng.shuffle(edit chosen)
  Map.of(chosen, name => (name, if rng.chance(0.2) { "" } else { "x{rng.below(9)}" }))
}

fn random_values(edit rng: Rng, names: [Text], settings: [Text]) -> Map<Text, Value> {
  var values = Map<Text, Value>()
  for name, text in random_texts(edit rng, names) {
    values[name] = match settings.get(rng.below(settings.size + 1)) {
      some(setting) => :setting(setting)
      none => :fixed(text)
    }
  }

  values
}

// Makes a well wired macro, which may call any of `callees`, and favors the last of them.
pub fn random_macro(edit rng: Rng, name: Str, callees: [Macro<Int>]) -> Macro<Int> {
  var known = List<Text>()
  var macro = Macro<Int> { name, parameters: new_names(edit rng, edit known, rng.below(3)) }
  macro.settings = random_texts(edit rng, value_names)
  for _ in 0..rng.below(6) {
    var operation = Operation<Int>.command(rng.below(1000))
    var used_count = rng.below(3), created_count = rng.below(3), names = copy value_names
    callable = callees.filter(callee => callee.parameters.is_empty() or not known.is_empty())
    if not callable.is_empty() and rng.chance(0.5) {
      callee = callable[if rng.chance(0.5) { callable.size - 1 } else { rng.below(callable.size) }]
      operation = :call(callee.name)
      (used_count, created_count) = (callee.parameters.size, callee.results.size)
      names = callee.settings.keys()
    }

    used = pick(edit rng, known, used_count)
    created = new_names(edit rng, edit known, created_count)
    values = random_values(edit rng, names, macro.settings.keys())
    macro.steps.push(Step { operation, used, created, values })
  }

  macro.results = pick(edit rng, known, rng.below(3))
  macro
}

// Makes one careless edit, which may or may not break the macro.
pub fn tamper(edit rng: Rng, edit macro: Macro<Int>) {
  at = rng.below(max(macro.steps.size, 1))
  match rng.below(if macro.steps.is_empty() { 2 } else { 8 }) {
    0 => tamper_with_names(edit rng, edit macro.parameters)
    1 => tamper_with_names(edit rng, edit macro.results)
    2 => tamper_with_names(edit rng, edit macro.steps[at].used)
    3 => tamper_with_names(edit rng, edit macro.steps[at].created)
    4 => macro.steps.swap(at, rng.below(macro.steps.size))
    5 => macro.settings = random_texts(edit rng, value_names)
    6 => macro.steps[at].values = random_values(edit rng, value_names, value_names)
    else => _ = macro.steps.remove(at)
  }
}

fn tamper_with_names(edit rng: Rng, edit names: List<Text>) {
  if rng.chance(0.5) { _ = names.pop() }
  if rng.chance(0.7) { names.push("x{rng.below(6)}") }
}

pub fn is_wired(macro: Macro<Int>) -> Bool {
  var known = copy macro.parameters
  for step in macro.steps {
    if not step.used.all(name => known.has(name)) { return false }
    if step.values.any((_, value) => value is :setting(name) and not macro.settings.has(name)) {
      return false
    }

    known.extend(step.created)
  }

  macro.results.all(name => known.has(name)) and Set.of(known).size == known.size
}

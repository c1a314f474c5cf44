// Makes random changes to a library whose macros have parameters and results, and to a plain list.

import macros { Library, LibraryError, Macro, Step }
import random
import ./samples { is_wired, random_macro, tamper }

fn named(list: [Macro<Int>], name: Str) -> Macro<Int>? { list.first_where(one => one.name == name) }

fn fits(step: Step<Int>, callee: Macro<Int>) -> Bool {
  (step.used.size, step.created.size) == (callee.parameters.size, callee.results.size)
    and step.values.keys().all(name => callee.settings.has(name))
}

// Whether the macro can be run to its end, with calls that go no deeper than `limit`.
fn can_run(list: [Macro<Int>], macro: Macro<Int>, limit: Int) -> Bool {
  limit > 0 and is_wired(macro) and macro.steps.all(step => {
    :call(name) = step.operation else return true
    named(list, name) is some(callee) and fits(step, callee) and can_run(list, callee, limit - 1)
  })
}

fn call_at(list: [Macro<Int>], caller: Str, at: Int, callee: Str) -> Step<Int>? {
  step = try (try named(list, caller)).steps.get(at)
  if step.operation == :call(callee) { step } else { none }
}

// Whether the list really has the fault that the refusal names.
fn has_fault(list: [Macro<Int>], refusal: LibraryError) -> Bool {
  match refusal {
    :bad_wiring(name, _) => named(list, name) is some(macro) and not is_wired(macro)
    :duplicate_macro(name) => list.count(macro => macro.name == name) > 1
    :missing_macro(caller, at, name) => {
      call_at(list, caller, at, name) is not none and named(list, name) is none
    }
    :mismatched_call(caller, at, name) => {
      call_at(list, caller, at, name) is some(step)
        and named(list, name) is some(callee)
        and not fits(step, callee)
    }
    :missing_setting(caller, at, name, setting) => {
      call_at(list, caller, at, name) is some(step)
        and named(list, name) is some(callee)
        and step.values.has(setting)
        and not callee.settings.has(setting)
    }
    :reordered(_, _, _) => false
    :cycle(names) => {
      not names.is_empty() and every at, name in names {
        named(list, name) is some(macro)
          and macro.steps.any(step => step.operation == :call(names[(at + 1) % names.size]))
      }
    }
  }
}

// Whether a name from the old list is now somewhere that it wasn't.
fn moves_a_name(before: [Text], after: [Text]) -> Bool {
  before.any(name => not places(before, name).has_all(places(after, name)))
}

fn places(names: [Text], name: Str) -> Set<Int> {
  Set.of(List.filled_by(names.size, at => at).filter(at => names[at] == name))
}

fn reorders_for_a_caller(saved: [Macro<Int>], proposed: [Macro<Int>], name: Str) -> Bool {
  named(saved, name) is some(before)
    and named(proposed, name) is some(after)
    and saved.any(macro => macro.steps.any(step => step.operation == :call(name)))
    and (moves_a_name(before.parameters, after.parameters)
      or moves_a_name(before.results, after.results))
}

fn refusal_of(change: fn() fails LibraryError) -> LibraryError? {
  change() catch refusal { return refusal }
  none
}

test "a change is refused exactly when it would break a macro, and for a true reason" (seed: u64) {
  var rng = random.new(seed), library = Library<Int>.new(), saved = List<Macro<Int>>()
  for _ in 0..30 {
    name = "m{rng.below(4)}"
    var proposed = saved.filter(macro => macro.name != name)
    refusal = if rng.chance(0.2) {
      refusal_of(() => {
        expect_removal(edit library, name, proposed.size < saved.size)
      })
    } else {
      // Now and then, it calls a macro that isn't saved, or another version of one that is.
      var callees = copy saved
      if rng.chance(0.1) { callees.push(random_macro(edit rng, "m{rng.below(5)}", [])) }
      var macro = random_macro(edit rng, name, callees)
      if rng.chance(0.3) and named(saved, name) is some(same) {
        macro = same
        rng.shuffle(edit macro.parameters)
        rng.shuffle(edit macro.results)
      }

      if rng.chance(0.3) { tamper(edit rng, edit macro) }
      proposed.push(macro)
      refusal_of(() => library.define(macro))
    }

    rng.shuffle(edit proposed)
    is_sound = proposed.all(macro => can_run(proposed, macro, proposed.size))
    var answers: List<LibraryError?> = [refusal_of(() => { _ = Library.of(proposed) })]
    if is_sound and reorders_for_a_caller(saved, proposed, name) {
      expect refusal is some(:reordered(caller, at, callee))
        and callee == name
        and call_at(saved, caller, at, name) is not none
    } else {
      answers.push(refusal)
    }

    for answer in answers {
      expect (answer is none) == is_sound
      if answer is some(reason) { expect has_fault(proposed, reason) }
    }

    if refusal is none { saved = proposed }
    expect library.macros().sorted_by(macro => macro.name[..])
      == saved.sorted_by(macro => macro.name[..])
  }
}

fn expect_removal(edit library: Library<Int>, name: Str, is_saved: Bool) fails LibraryError {
  was_found = library.remove(name)
  expect was_found == is_saved
}

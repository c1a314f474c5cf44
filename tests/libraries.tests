// Makes random changes to a library whose macros have parameters and results, and to a plain list.

import macros { Library, LibraryError, Macro, Step }
import random
import ./samples { is_wired, random_macro, tamper }

fn named(list: [Macro<Int>], name: Str) -> Macro<Int>? { list.first_where(one => one.name == name) }

fn fits(step: Step<Int>, callee: Macro<Int>) -> Bool {
  (step.used.size, step.created.size) == (callee.parameters.size, callee.results.size)
}

// Whether the macro can be run to its end, with calls that go no deeper than `limit`.
fn can_run(list: [Macro<Int>], macro: Macro<Int>, limit: Int) -> Bool {
  limit > 0 and is_wired(macro) and macro.steps.all(step => {
    :call(name) = step.operation else return true
    named(list, name) is some(callee) and fits(step, callee) and can_run(list, callee, limit - 1)
  })
}

fn call_at(list: [Macro<Int>], caller: Str, at: Int, callee: Str) -> Step<Int>? {
  step = try (try named(list, caller)).steps.get(at)
  if step.operation == :call(callee) { step } else { none }
}

// Whether the list really has the fault that the refusal names.
fn has_fault(list: [Macro<Int>], refusal: LibraryError) -> Bool {
  match refusal {
    :bad_wiring(name, _) => named(list, name) is some(macro) and not is_wired(macro)
    :duplicate_macro(name) => list.count(macro => macro.name == name) > 1
    :missing_macro(caller, at, name) => {
      call_at(list, caller, at, name) is not none and named(list, name) is none
    }
    :mismatched_call(caller, at, name) => {
      call_at(list, caller, at, name) is some(step)
        and named(list, name) is some(callee)
        and not fits(step, callee)
    }
    :cycle(names) => {
      not names.is_empty() and every at, name in names {
        named(list, name) is some(macro)
          and macro.steps.any(step => step.operation == :call(names[(at + 1) % names.size]))
      }
    }
  }
}

fn refusal_of(change: fn() fails LibraryError) -> LibraryError? {
  change() catch refusal { return refusal }
  none
}

test "a change is refused exactly when it would break a macro, and for a true reason" (seed: u64) {
  var rng = random.new(seed), library = Library<Int>.new(), saved = List<Macro<Int>>()
  for _ in 0..30 {
    name = "m{rng.below(4)}"
    var proposed = saved.filter(macro => macro.name != name)
    refusal = if rng.chance(0.2) {
      refusal_of(() => {
        expect_removal(edit library, name, proposed.size < saved.size)
      })
    } else {
      // Now and then, it calls a macro that isn't saved, or another version of one that is.
      var callees = copy saved
      if rng.chance(0.1) { callees.push(random_macro(edit rng, "m{rng.below(5)}", [])) }
      var macro = random_macro(edit rng, name, callees)
      if rng.chance(0.3) { tamper(edit rng, edit macro) }
      proposed.push(macro)
      refusal_of(() => library.define(macro))
    }

    rng.shuffle(edit proposed)
    is_sound = proposed.all(macro => can_run(proposed, macro, proposed.size))
    for answer in [refusal, refusal_of(() => { _ = Library.of(proposed) })] {
      expect (answer is none) == is_sound
      if answer is some(reason) { expect has_fault(proposed, reason) }
    }

    if is_sound { saved = proposed }
    expect library.macros().sorted_by(macro => macro.name[..])
      == saved.sorted_by(macro => macro.name[..])
  }
}

fn expect_removal(edit library: Library<Int>, name: Str, is_saved: Bool) fails LibraryError {
  was_found = library.remove(name)
  expect was_found == is_saved
}

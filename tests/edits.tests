// Edits random macros, including ones that an earlier edit left badly wired.

import macros { Library, Macro, Made, Replay, Request, Step }
import random
import ./hosts { drive }
import ./samples { is_wired, random_macro, tamper }

fn sample(seed: u64, is_tampered: Bool) -> Macro<Int> {
  var rng = random.new(seed)
  callee = random_macro(edit rng, "callee", [])
  var macro = random_macro(edit rng, "m", [callee])
  if is_tampered { tamper(edit rng, edit macro) }
  macro
}

fn name_lists(macro: Macro<Int>) -> List<List<Text>> {
  [macro.parameters, macro.results].list()
    + macro.steps.map(step => step.used)
    + macro.steps.map(step => step.created)
}

type Number = Int where 0 <= it <= 7

test "a rename changes one name everywhere, and nothing else" (
  seed: u64,
  is_tampered: Bool,
  numbers: (Number, Number),
) {
  before = sample(seed, is_tampered)
  objects = before.parameters + before.steps.flat_map(step => step.created)
  (from, to) = ("x{numbers.0}", "x{numbers.1}")

  var macro = copy before
  if not objects.has(from) {
    expect not macro.rename_object(from, to) and macro == before
  } else if objects.has(to) and to != from {
    expect macro.rename_object(from, to) fails :duplicate_name(name) and name == to
    expect macro == before
  } else {
    expect macro.rename_object(from, to)
    expect name_lists(macro)
      == name_lists(before).map(names => names.map(name => if name == from { to } else { name }))
    expect macro.steps.map(step => step.operation) == before.steps.map(step => step.operation)
    expect is_wired(macro) or not is_wired(before)
  }
}

// Goes by the wiring check alone: removes the step, and then whatever the check complains of.
fn remove_by_hand(edit macro: Macro<Int>, position: Int) -> List<Int> {
  var positions = List.filled_by(macro.steps.size, at => at), removed = List<Int>()
  var next: Int? = position
  loop {
    if next.take() is some(at) {
      _ = macro.steps.remove(at)
      removed.push(positions.remove(at))
    }

    macro.check_wiring() catch problem {
      match problem {
        :used_before_created(at, _) => next = at
        :unknown_result(lost) => macro.results.retain(name => name != lost)
        :duplicate_name(_) | :unknown_setting(_, _) => panic("the macro was well wired")
      }

      continue
    }

    return removed
  }
}

test "removing a step takes just what would be left dangling" (seed: u64) {
  before = sample(seed, is_tampered: false)
  for position in 0..before.steps.size {
    var macro = copy before, expected = copy before
    expect macro.remove_with_dependents(position) == remove_by_hand(edit expected, position)
    expect macro == expected and is_wired(macro)
  }
}

fn supplies(parameters: [Text], steps: [Step<Int>], name: Str) -> Bool {
  parameters.has(name) or steps.any(step => step.created.has(name))
}

test "in any macro, a step or a result goes exactly if an object that it had is no longer there" (
  seed: u64,
  is_tampered: Bool,
  pastes: [(Number, Number); 2],
) {
  var before = sample(seed, is_tampered)
  for (from, to) in pastes {
    if before.steps.get(from) is some(step) {
      before.steps.insert(to % (before.steps.size + 1), step)
    }
  }

  for position in 0..before.steps.size {
    var macro = copy before
    removed = macro.remove_with_dependents(position)

    // The results are checked as if a last step used them.
    for at, used in before.steps.map(step => step.used) + [before.results] {
      earlier = macro.steps[..at - removed.count(other => other < at)]
      left = used.filter(name => {
        supplies(macro.parameters, earlier, name)
          or not supplies(before.parameters, before.steps[..at], name)
      })

      if at == before.steps.size {
        expect macro.results == left
      } else {
        expect removed.has(at) == (at == position or left != used)
      }
    }
  }
}

fn requests_without_settings(saved: [Macro<Int>]) -> List<Request<Int, Int>> {
  top = saved[saved.size - 1]
  target = List.filled_by(top.parameters.size, at => at)
  var replay = Replay.new(Library.of(saved), top.name, [target])
  var answered = 0
  drive(edit replay, (request, _) => {
    count = if request is :apply(command) { command.created_count } else { 0 }
    answered += 1
    Made { created: List.filled_by(count, at => 10 * answered + at) }
  })
}

test "making and removing settings doesn't change a replay that gives none" (seed: u64) {
  var rng = random.new(seed)
  callee = random_macro(edit rng, "callee", [])
  var macro = random_macro(edit rng, "m", [callee])
  expected = requests_without_settings([callee, macro])
  for _ in 0..30 {
    before = copy macro
    setting = "x{rng.below(5)}"
    if rng.chance(0.3) {
      expect macro.remove_setting(setting) == before.settings.has(setting)
      expect macro.settings.keys() == before.settings.keys().filter(name => name != setting)
    } else {
      macro.make_setting(rng.below(macro.steps.size + 1), "x{rng.below(3)}", setting) catch _ {
        expect macro == before
      }
    }

    expect requests_without_settings([callee, macro]) == expected
  }
}

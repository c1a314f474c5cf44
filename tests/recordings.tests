// Compares recordings of random reports with those of a slow version that follows the README.

import macros { Macro, NotAResult, Recording, Report, Step }
import random { Rng }

// A made object is known by its report, and by its place among all that the report made.
type Object = outside(id: Int) | made(by: Int, place: Int)

fn all_made(report: Report<Int, Int>) -> List<Int> { report.also_created + report.created }

// A call may list objects of its own as deleted.
fn earlier_deleted(report: Report<Int, Int>) -> List<Int> {
  report.deleted.filter(id => report.operation is :command(_) or not all_made(report).has(id))
}

fn made_by(reports: [Report<Int, Int>], at: Int) -> List<Object> {
  List.filled_by(all_made(reports[at]).size, place => Object.made(at, place))
}

// The objects that these identifiers stood for, just before the report at `at`.
fn objects_of(reports: [Report<Int, Int>], at: Int, ids: [Int]) -> List<Object> {
  ids.map(id => {
    maker =
      reports[..at].find_last_where(one => all_made(one).has(id)) else return Object.outside(id)
    place = all_made(reports[maker]).find_last_where(made => made == id) else panic("it was found")
    Object.made(maker, place)
  })
}

fn changed_by(reports: [Report<Int, Int>], at: Int) -> List<Object> {
  altered = reports[at].used.filter(id => not reports[at].only_read.has(id))
  objects_of(reports, at, altered + earlier_deleted(reports[at])) + made_by(reports, at)
}

// Whether the object was made, and the last change to it was its deletion.
fn is_temporary(reports: [Report<Int, Int>], object: Object) -> Bool {
  for at in reverse 0..reports.size {
    if changed_by(reports, at).has(object) {
      return object is :made(_, _)
        and objects_of(reports, at, earlier_deleted(reports[at])).has(object)
    }
  }

  false
}

// Whether some identifier still stands for the object at the end.
fn is_latest(reports: [Report<Int, Int>], object: Object) -> Bool {
  objects_of(reports, reports.size, reports.flat_map(report => all_made(report))).has(object)
}

fn is_input_gone(reports: [Report<Int, Int>], input: Int) -> Bool {
  var is_deleted = false
  for report in reports {
    is_handed_back = report.operation is :call(_)
      and report.used.has(input)
      and not (report.deleted + report.also_created).has(input)
    if all_made(report).has(input) and not is_handed_back { return true }
    if report.used.has(input) and not report.only_read.has(input) { is_deleted = false }
    if report.deleted.has(input) { is_deleted = true }
  }

  is_deleted
}

fn kept_positions(reports: [Report<Int, Int>]) -> List<Int> {
  var kept = List<Int>(), touched = Set<Object>()
  for _ in reports {
    for at, report in reports {
      changed = changed_by(reports, at)
      if report.has_other_effects
          or report.operation is :call(_)
          or changed.is_empty()
          or changed.any(object => touched.has(object) or not is_temporary(reports, object)) {
        kept.push_unique(at)
        touched.extend(changed + objects_of(reports, at, report.used))
      }
    }
  }

  kept.sorted()
}

fn plain_recording(reports: [Report<Int, Int>]) -> Recording<Int, Int> fails NotAResult {
  var macro = Macro<Int> { name: "m" }, inputs = List<Int>(), handed_back = List<Object>()
  for at in kept_positions(reports) {
    var step = Step { operation: reports[at].operation }
    for name, text in reports[at].values { step.values[name] = :fixed(text) }
    for object in objects_of(reports, at, reports[at].used) {
      match object {
        :outside(id) => {
          inputs.push_unique(id)
          step.used.push("input{(inputs.find(id) else panic("it was added")) + 1}")
        }
        :made(maker, _) => {
          callee = if reports[maker].operation is :call(name) { some(name) } else { none }
          number = handed_back.find(object) else fail NotAResult { step: at, callee }
          step.used.push("object{number + 1}")
        }
      }
    }

    for object in made_by(reports, at).last_items(reports[at].created.size) {
      handed_back.push(object)
      step.created.push("object{handed_back.size}")
      if not is_temporary(reports, object) and is_latest(reports, object) {
        macro.results.push("object{handed_back.size}")
      }
    }

    macro.steps.push(step)
  }

  macro.parameters = List.filled_by(inputs.size, at => "input{at + 1}")
  gone = List.filled_by(inputs.size, at => at).filter(at => is_input_gone(reports, inputs[at]))
  Recording { macro, inputs, gone: Set.of(gone) }
}

fn random_ids(edit rng: Rng, chance: F64) -> List<Int> {
  if not rng.chance(chance) { return [] }
  List.filled_by(if rng.chance(0.3) { 2 } else { 1 }, _ => rng.below(4))
}

// A generated Report is seldom scratch work, so these have short lists and few other effects.
fn random_report(edit rng: Rng, at: Int) -> Report<Int, Int> {
  used = random_ids(edit rng, 0.6)
  Report {
    operation: if rng.chance(0.1) { :call("{at}") } else { :command(at) },
    values: Map.of(used, id => ("v{id}", "{at}")),
    used,
    created: random_ids(edit rng, 0.5),
    also_created: random_ids(edit rng, 0.1),
    deleted: used.filter(_ => rng.chance(0.4)) + random_ids(edit rng, 0.4),
    only_read: used.filter(_ => rng.chance(0.4)) + random_ids(edit rng, 0.1),
    has_other_effects: rng.chance(0.1),
  }
}

fn compare(reports: [Report<Int, Int>]) {
  expected = plain_recording(reports) catch refusal {
    expect Recording.of("m", reports) fails found and found == refusal
    return
  }

  expect Recording.of("m", reports) == expected
}

test "a recording agrees with a plain version, after each report" (seed: u64) {
  var rng = random.new(seed), reports = List<Report<Int, Int>>()
  for at in 0..8 {
    reports.push(random_report(edit rng, at))
    compare(reports)
  }
}

// Translates reports into aliases, which no undo changes, and their recording back again.

part of identities

// The same report, with aliases in place of its identifiers.
pub fn Identities.aliased<Id: Owned + Key + Copy, Action: Owned + Copy>(
  self,
  report: Report<Action, Id>,
  numbers: Trace,
) -> Report<Action, Int> {
  var aliases = Map<Id, Int>()
  for at, id in report.used { aliases[id] = @objects[numbers.used[at]].alias }
  for at, id in report.deleted { aliases[id] = @objects[numbers.deleted[at]].alias }
  for at, id in made_ids(report) { aliases[id] = @objects[numbers.made[at]].alias }
  Report {
    operation: report.operation,
    values: report.values,
    used: report.used.map(id => aliases[id]),
    created: report.created.map(id => aliases[id]),
    also_created: report.also_created.map(id => aliases[id]),
    deleted: report.deleted.map(id => aliases[id]),
    only_read: report.only_read.filter(id => aliases.has(id)).map(id => aliases[id]),
    has_other_effects: report.has_other_effects,
  }
}

// The recording that was made from aliased reports, as it stands with today's identifiers. Aliases
// hide that an undo gave an input's identifier to another object, so that's accounted for here.
pub fn Identities.unaliased<Id: Owned + Key + Copy, Action: Owned>(
  self,
  take aliased: Recording<Action, Int>,
) -> Recording<Action, Id> {
  // An input wasn't made while recording, so its alias is its number.
  Recording { macro, inputs: numbers, gone: gone_by_reports, .. } = take aliased
  Recording {
    macro,
    inputs: numbers.map(number => @objects[number].id),
    gone: gone_by_reports.union(@displaced(numbers)),
    superseded: @superseded(numbers),
  }
}

// The positions of the inputs whose identifier now stands for some other object.
fn Identities.displaced(self, inputs: [Int]) -> Set<Int> {
  Set.of(List.filled_by(inputs.size, at => at).filter(at => not @is_holder(inputs[at])))
}

// The positions of the inputs whose identifier has passed to another of them.
fn Identities.superseded(self, inputs: [Int]) -> Set<Int> {
  positions = Set.of(inputs)
  var superseded = Set<Int>()
  for _, numbers in @holders {
    var sharers = numbers.filter_map(number => positions.position(number))
    _ = sharers.pop()
    superseded.extend(sharers)
  }

  superseded
}

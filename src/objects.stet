// Works out which object each identifier in a report stands for.

part of recording

// An object that isn't from outside was created by the report at that position.
type Origin = outside | handed_back(by: Int) | withheld(by: Int)

type Object<Id: Owned> { id: Id, origin: Origin, is_deleted: Bool = false }

// Numbers the objects of a recording. An identifier won't do for that, since a host may reuse one.
type Objects<Id: Owned + Key> { all: List<Object<Id>> = [], newest: Map<Id, Int> = Map() }
  claim every id, number in @newest { 0 <= number < @all.size and @all[number].id == id }
  claim every number, object in @all { @newest.get(object.id) is some(newest) and number <= newest }

fn Objects.add<Id: Owned + Key + Copy>(edit self, id: Id, origin: Origin) -> Int {
  number = @all.size
  @all.push(Object { id, origin })
  @newest[id] = number
  number
}

fn Objects.add_made<Id: Owned + Key + Copy>(edit self, ids: [Id], origin: Origin) -> List<Int> {
  claim @has_added(old self, ids, origin)
  claim result.size == ids.size and every at, number in result { number == old @all.size + at }
  claim every number in old @all.size..@all.size { result.has(number) }

  ids.map(id => @add(id, origin))
}

fn Objects.number_of<Id: Owned + Key + Copy>(edit self, id: Id) -> Int {
  if @newest.get(id) is some(number) { return number }
  @add(id, :outside)
}

// Whether an object is still there at the end. If its identifier was given out again, then either
// it's gone, or a call handed it back and it lives on under a later number.
fn Objects.remains<Id: Owned + Key>(self, number: Int) -> Bool {
  @all.get(number) is some(object) and not object.is_deleted and @newest.get(object.id) == number
}

// Says of each object whether it was made while recording, and ended up deleted.
fn Objects.are_temporary<Id: Owned + Key>(self) -> List<Bool> {
  @all.map(object => object.is_deleted and object.origin is not :outside)
}

// Returns the objects that the report used, and adds those that it may have altered to `changed`.
fn Objects.follow_uses<Id: Owned + Key + Copy, Action: Owned>(
  edit self,
  report: Report<Action, Id>,
  edit changed: List<Int>,
) -> List<Int> {
  proved require @has_all(changed)

  claim @has_marked(
    old self,
    report.used.filter(id => not report.only_read.has(id)),
    false,
    changed,
  )
  claim result.size == report.used.size
    and every at, number in result { @newest.get(report.used[at]) == number }
  claim changed == old changed or any id in report.used { report.changes(id) }

  only_read = Set.of(report.only_read)
  var used = List<Int>()
  for at, id in report.used {
    invariant @has_marked(
      old self,
      report.used[..at].filter(other => not report.only_read.has(other)),
      false,
      changed,
    )
    invariant used.size == at and every i, number in used { @newest.get(report.used[i]) == number }

    object = @number_of(id)
    used.push(object)
    if not only_read.has(id) {
      changed.push(object)
      @all[object].is_deleted = false  // A command may bring an object back, as from a trash can.
    }
  }

  used
}

fn Objects.follow_deletions<Id: Owned + Key + Copy>(edit self, ids: [Id], edit changed: List<Int>) {
  proved require @has_all(changed)

  claim @has_marked(old self, ids, true, changed)
  claim every number in old changed { changed.has(number) }
  claim changed.size == old changed.size + ids.size

  for at, id in ids {
    invariant @has_marked(old self, ids[..at], true, changed)

    object = @number_of(id)
    changed.push(object)
    @all[object].is_deleted = true
  }
}

fn Objects.follow<Id: Owned + Key + Copy, Action: Owned>(
  edit self,
  report: Report<Action, Id>,
  position: Int,
) -> Footprint {
  proved require @are_made_before(position)

  spec was = old self

  claim @extends(was, position)
  claim every id: Id {
    @maker_of(id) == if report.makes(id) { some(position) } else { was.maker_of(id) }
  }

  claim every number, object in @all {
    if object.is_deleted and object.origin is not :outside {
      was.all.get(number) is some(earlier)
        and if was.newest.get(object.id) == number and report.changes(object.id) {
          report.deletes(object.id)
        } else {
          earlier.is_deleted
        }
    }
  }

  claim every id, number in @newest {
    if @all[number].origin is not :outside and not @all[number].is_deleted {
      report.makes(id)
        or (was.newest.get(id) == number
          and if report.changes(id) {
            not report.deletes(id)
          } else {
            not was.all[number].is_deleted
          })
    }
  }

  claim @has_all(result.used) and @has_all(result.changed)
  claim result.used.size == report.used.size
    and every at, id in report.used { @stands_for(result.used[at], id, was.maker_of(id)) }
  claim every id: Id {
    if report.changes(id) {
      any number in result.changed { @stands_for(number, id, was.maker_of(id)) }
    }
  }

  claim @lists_made(result, report, position)
  claim result.is_essential or report.has_only_listed_effects()

  var changed = List<Int>()
  used = @follow_uses(report, edit changed)
  deleted = report.earlier_deleted()
  @follow_deletions(deleted, edit changed)

  spec marked = self

  // The results come last, so that they win if an identifier is in both lists.
  changed.extend(@add_made(report.also_created, :withheld(position)))
  created = @add_made(report.created, :handed_back(position))
  changed.extend(created)

  prove every id, number in marked.newest { @stands_for(number, id, was.maker_of(id)) }
  prove every id: Id {
    if report.changes(id) {
      marked.newest.get(id) is some(number) and changed.has(number)
    }
  }

  prove every number in marked.all.size..@all.size { changed.has(number) }
  prove every id: Id {
    if report.makes(id) {
      @newest.get(id) is some(number) and changed.has(number) and @stands_for(number, id, position)
    }
  }

  prove if deleted.first() is some(id) { report.changes(id) }
  prove if report.also_created.first() is some(id) { report.makes(id) }
  Footprint { used, created, changed, is_essential: report.is_essential(changed) }
}

fn Objects.follow_all<Id: Owned + Key + Copy, Action: Owned>(
  edit self,
  reports: [Report<Action, Id>],
) -> List<Footprint> {
  proved require @all.is_empty()

  claim result.size == reports.size and @has_followed(reports, result)

  var footprints = List<Footprint>()
  for at, report in reports {
    invariant footprints.size == at and @has_followed(reports, footprints)

    spec earlier = self
    footprint = @follow(report, at)
    proof numbers_stay_right(self, earlier, at)
    prove @is_footprint(footprint, reports, at)

    footprints.push(footprint)
  }

  footprints
}

spec fn Object.maker(self) -> Int? {
  match @origin {
    :outside => none
    :handed_back(by) | :withheld(by) => by
  }
}

spec fn Objects.maker_of(self, id: Id) -> Int? { @all[try @newest.get(id)].maker() }

// Whether this is the number of the object with that identifier and maker. If a report lists an
// identifier as made twice, the last one counts.
spec fn Objects.stands_for(self, number: Int, id: Id, made_by: Int?) -> Bool {
  @all.get(number) is some(object)
    and object.id == id
    and object.maker() == made_by
    and every later, other in @all {
      if other.id == id and other.maker() == made_by { later <= number }
    }
}

spec fn Objects.has_all(self, numbers: [Int]) -> Bool {
  every number in numbers { 0 <= number < @all.size }
}

spec fn Objects.are_made_before(self, end: Int) -> Bool {
  every object in @all {
    if object.maker() is some(made_by) { 0 <= made_by < end }
  }
}

// Whether all that was known still holds, and any new object is from outside or from this report.
spec fn Objects.extends(self, earlier: Objects<Id>, position: Int) -> Bool {
  @all.size >= earlier.all.size and every number, object in @all {
    match earlier.all.get(number) {
      some(same) => object.id == same.id and object.origin == same.origin
      none => object.maker() == position
        or (object.origin is :outside and not earlier.newest.has(object.id))
    }
  }
}

spec fn Objects.has_added(self, earlier: Objects<Id>, ids: [Id], origin: Origin) -> Bool {
  start = earlier.all.size
  @all.size == start + ids.size
    and (every number, object in @all {
      object
        == if number < start {
          earlier.all[number]
        } else {
          Object { id: ids[number - start], origin }
        }
    })
    and every id: Id {
      if ids.has(id) {
        @newest.get(id) is some(number) and number >= start
      } else {
        @newest.get(id) == earlier.newest.get(id)
      }
    }
}

// Whether just these objects were marked as deleted or not, and are in `changed`.
spec fn Objects.has_marked(
  self,
  earlier: Objects<Id>,
  ids: [Id],
  is_deleted: Bool,
  changed: [Int],
) -> Bool {
  @all.size >= earlier.all.size
    and @has_all(changed)
    and (every id, number in earlier.newest { @newest.get(id) == number })
    and (every id in ids { @newest.get(id) is some(number) and changed.has(number) })
    and every number, object in @all {
      match earlier.all.get(number) {
        some(same) => object
          == if earlier.newest.get(same.id) == number and ids.has(same.id) {
            Object { ..same, is_deleted }
          } else {
            same
          }
        none => object.origin is :outside
      }
    }
}

// Whether the footprint has all that the report at this position made.
spec fn Objects.lists_made<Id: Owned + Key, Action: Owned>(
  self,
  footprint: Footprint,
  report: Report<Action, Id>,
  position: Int,
) -> Bool {
  footprint.created.size == report.created.size
    and (every at, number in footprint.created {
      number == footprint.created[0] + at
        and @all.get(number) is some(object)
        and object.id == report.created[at]
        and object.origin is :handed_back(by)
        and by == position
    })
    and (every number, object in @all {
      if object.maker() == position {
        footprint.changed.has(number)
          and if object.origin is :withheld(_) {
            every later in footprint.created { number < later }
          } else {
            footprint.created.has(number)
          }
      }
    })
    and every id: Id {
      if report.makes(id) {
        any number in footprint.changed { @stands_for(number, id, position) }
      }
    }
}

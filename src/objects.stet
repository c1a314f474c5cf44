// Works out which object each identifier in a report stands for.

part of recording

// A withheld object was created by the report at that position, and not handed back.
type Origin = outside | handed_back | withheld(by: Int)

type Object<Id: Owned> { id: Id, origin: Origin, is_deleted: Bool = false }

// Numbers the objects of a recording. An identifier won't do for that, since a host may reuse one.
type Objects<Id: Owned + Key> { all: List<Object<Id>> = [], newest: Map<Id, Int> = Map() }
  claim every id, number in @newest { 0 <= number < @all.size and @all[number].id == id }

// Whether the identifier now stands for an object that the recording made.
spec fn Objects.is_made(self, id: Id) -> Bool {
  @newest.get(id) is some(number) and @all[number].origin is not :outside
}

// Whether all that was known of where the objects came from still holds.
spec fn Objects.extends(self, earlier: Objects<Id>) -> Bool {
  @all.size >= earlier.all.size
    and every at, object in earlier.all {
      @all[at].id == object.id and @all[at].origin == object.origin
    }
    and every id: Id {
      if earlier.is_made(id) { @is_made(id) }
    }
}

fn Objects.add<Id: Owned + Key + Copy>(edit self, id: Id, origin: Origin) -> Int {
  claim every other: Id {
    @is_made(other) == if other == id { origin is not :outside } else { (old self).is_made(other) }
  }

  number = @all.size
  @all.push(Object { id, origin })
  @newest[id] = number
  number
}

fn Objects.add_made<Id: Owned + Key + Copy>(edit self, ids: [Id], origin: Origin) -> List<Int> {
  require origin is not :outside

  claim @extends(old self)
  claim every id in ids { @is_made(id) }
  claim every number in result { 0 <= number < @all.size }

  ids.map(id => @add(id, origin))
}

fn Objects.number_of<Id: Owned + Key + Copy>(edit self, id: Id) -> Int {
  claim @extends(old self)
  claim @newest.get(id) == result

  if @newest.get(id) is some(number) { return number }
  @add(id, :outside)
}

fn Objects.follow<Id: Owned + Key + Copy, Action: Owned>(
  edit self,
  report: Report<Action, Id>,
  position: Int,
) -> Footprint {
  claim @extends(old self)
  claim every id: Id {
    if report.makes(id) { @is_made(id) }
  }

  claim every number: Int {
    if result.touches(number) { 0 <= number < @all.size }
  }

  claim every number in result.used {
    @all.get(number) is some(object)
      and report.used.has(object.id)
      and not (object.origin is :outside and (old self).is_made(object.id))
  }

  only_read = Set.of(report.only_read)
  var used = List<Int>(), changed = List<Int>()
  for id in report.used {
    object = @number_of(id)
    used.push(object)
    if not only_read.has(id) {
      changed.push(object)
      @all[object].is_deleted = false  // A command may bring an object back, as from a trash can.
    }
  }

  for id in report.deleted {
    object = @number_of(id)
    changed.push(object)
    @all[object].is_deleted = true
  }

  // The results come last, so that they win if an identifier is in both lists.
  changed.extend(@add_made(report.also_created, :withheld(position)))
  created = @add_made(report.created, :handed_back)
  changed.extend(created)
  Footprint { used, created, changed, is_essential: report.is_essential(changed) }
}

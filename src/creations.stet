// Tells apart the objects that have had the same identifier while one target was being replayed.

// Refers to the object that had this identifier once the target had created `since` objects.
pub data Handle<Id: Owned> { id: Id, since: Int }

pub fn handles<Id: Owned + Copy>(ids: [Id], since: Int) -> List<Handle<Id>> {
  ids.map(id => Handle { id, since })
}

pub fn ids_of<Id: Owned + Copy>(objects: [Handle<Id>]) -> List<Id> {
  objects.map(object => object.id)
}

// What one target's commands have created.
pub type Creations<Id: Owned + Key> {
  pub readonly ids: List<Id> = [],
  // Each identifier's last position in `ids`.
  latest: Map<Id, Int> = Map(),
}
  claim every id, at in @latest { 0 <= at < @ids.size and @ids[at] == id }
  claim every at, id in @ids { @latest.get(id) is some(latest) and at <= latest }

pub fn Creations.new() -> Creations<Id> { Creations {} }

pub fn Creations.add<Id: Owned + Key + Copy>(edit self, created: [Id]) -> List<Handle<Id>> {
  claim @ids == old @ids + created
  claim result == handles(created, @ids.size)

  for id in created {
    @latest[id] = @ids.size
    @ids.push(id)
  }

  handles(created, @ids.size)
}

// Whether the object's identifier has gone to a newer one.
pub fn Creations.has_replaced(self, object: Handle<Id>) -> Bool {
  claim result == is_replaced(object, @ids)

  @latest.get(object.id) is some(at) and at >= object.since
}

pub spec fn is_replaced<Id: Owned + Equal>(object: Handle<Id>, created: [Id]) -> Bool {
  any at, id in created { at >= object.since and id == object.id }
}

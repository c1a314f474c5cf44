// Tells apart the objects that have had the same identifier while one target was being replayed.

// Refers to the object that had this identifier once the target had made `since` objects.
pub data Handle<Id: Owned> { id: Id, since: Int }

pub fn handles<Id: Owned + Copy>(ids: [Id], since: Int) -> List<Handle<Id>> {
  ids.map(id => Handle { id, since })
}

pub fn ids_of<Id: Owned + Copy>(objects: [Handle<Id>]) -> List<Id> {
  objects.map(object => object.id)
}

// All that one target's commands have made, whether it was answered as `created` or `also_created`.
pub type Creations<Id: Owned + Key> {
  pub readonly ids: List<Id> = [],
  // Each identifier's last position in `ids`.
  latest: Map<Id, Int> = Map(),
}
  claim every id, at in @latest { 0 <= at < @ids.size and @ids[at] == id }
  claim every at, id in @ids { @latest.get(id) is some(latest) and at <= latest }

pub fn Creations.new() -> Creations<Id> { Creations {} }

pub fn Creations.add<Id: Owned + Key + Copy>(edit self, made: [Id]) -> List<Handle<Id>> {
  claim @ids == old @ids + made
  claim result == handles(made, @ids.size)

  for id in made {
    @latest[id] = @ids.size
    @ids.push(id)
  }

  handles(made, @ids.size)
}

// Whether the object's identifier has gone to a newer one.
pub fn Creations.has_replaced(self, object: Handle<Id>) -> Bool {
  claim result == is_replaced(object, @ids)

  @latest.get(object.id) is some(at) and at >= object.since
}

pub spec fn is_replaced<Id: Owned + Equal>(object: Handle<Id>, made: [Id]) -> Bool {
  any at, id in made { at >= object.since and id == object.id }
}

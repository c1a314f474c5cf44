// Works out which object each of an undo's pairs means, and gives it its new identifier. A pair is
// an old identifier and a new one.

part of identities

// When a command first ran. `order` is as in its Trace.
type Timing = before_recording | recorded(order: Int)

// The commands from before the recording can't be told apart, so they count as simultaneous.
fn Timing.is_after(self, other: Timing) -> Bool {
  match (self, other) {
    (:before_recording, _) => false
    (:recorded(_), :before_recording) => true
    (:recorded(order), :recorded(other_order)) => order > other_order
  }
}

// What's known of the command that's being undone.
type UndoneCommand { timing: Timing, used: Set<Int> = Set(), deleted: Set<Int> = Set() }

fn UndoneCommand.lists(self, number: Int) -> Bool { @used.has(number) or @deleted.has(number) }

// The object that each pair means. The pairs count all at once, so every object is found before any
// is renumbered.
fn Identities.resolve<Id: Owned + Key + Copy>(
  edit self,
  pairs: [(Id, Id)],
  undone: UndoneCommand,
) -> List<Int> {
  pairs.map(((old_id, _)) => {
    @deleted_or_used(old_id, undone) else @loser_of(old_id, undone) else @number_of(old_id)
  })
}

// Which of an undone command's objects an old identifier means. What it surely deleted comes first,
// even if another object has that identifier by now.
fn Identities.deleted_or_used(self, id: Id, undone: UndoneCommand) -> Int? {
  numbers = try @holders.get(id)
  surely_deleted = numbers.last_where(number => {
    undone.deleted.has(number) and not @objects[number].presence.is_unconfirmed
  })

  try (surely_deleted else numbers.last_where(number => undone.lists(number)))
}

// The latest object that lost this identifier to an undo, though no report had shown that it was
// gone. Some command must have taken it along, and that may be the undone one.
fn Identities.loser_of(self, id: Id, undone: UndoneCommand) -> Int? {
  numbers = try @holders.get(id)
  holder = try numbers.last()
  for at in reverse 1..numbers.size {
    lost_to = @objects[numbers[at]].presence.placed_by_undo_of else continue
    loser = numbers[at - 1]
    if not @may_exist(loser) { continue }

    // If it was gone before the undone command ran, it can't be the one that's back. An outside
    // object mustn't then be chosen over one of the recording's own, which would become an input.
    was_gone_before = not lost_to.is_after(undone.timing)
    if was_gone_before and @objects[holder].is_made and not @objects[loser].is_made { return none }
    return loser
  }

  none
}

// A command from before the recording may bring back an object that the recorder never saw. If its
// old identifier is one that an undo gave to a known object, the pair could mean either. The known
// one is then in doubt, and stays where it is while a new one stands for whichever has moved.
//
// Returns the object to renumber, given the one that the pair was resolved to.
fn Identities.raise_doubt<Id: Owned + Key + Copy>(edit self, meant: Int, old_id: Id) -> Int {
  holder = @number_of(old_id)
  if not @objects[holder].is_renumbered { return meant }
  @objects[holder].in_doubt_before = @report_count
  if meant != holder { return meant }

  moved = @add(old_id, is_made: false)
  @objects[moved].is_renumbered = true
  moved
}

pub fn Identities.is_unclear(self, report: Trace) -> Bool {
  report.used.any(number => report.order < @objects[number].in_doubt_before)
}

// Gives each pair's new identifier to the object at the same position.
fn Identities.renumber<Id: Owned + Key + Copy>(
  edit self,
  numbers: [Int],
  pairs: [(Id, Id)],
  undone: UndoneCommand,
) {
  for at, (old_id, new_id) in pairs {
    number = numbers[at]
    @confirm(number)
    @give_by_undo(number, new_id, undone.timing)
    if new_id != old_id { @objects[number].is_renumbered = true }
    @objects[number].was_taken_along = not undone.lists(number)
    @have_changed = true
  }
}

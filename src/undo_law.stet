// A law about a recorder. Nothing calls this function, which is only here for its proof.

part of recorder

// A command that's undone leaves no trace, and a redo takes back exactly what the undo did.
pub fn undo_and_redo_cancel_out(start: Recorder<Int, Int>, report: Report<Int, Int>) -> Bool {
  claim succeeds and result

  var undone = copy start
  undone.record(report)
  undone.undo()

  var redone = copy start
  redone.undo()
  spec between = redone
  redone.redo()

  prove if between.earlier_undone == 0 {
    identical(redone.kept, start.kept) and identical(redone.entries, start.entries)
  } by {
    if between.undone.last() is some(last) {
      parts_settle_the_whole(last.positions, start.kept, redone.kept, last.reports, between.kept)
      parts_settle_the_whole(
        last.positions, start.entries, redone.entries, last.entries, between.entries,
      )
    }
  }

  undone.kept == start.kept
    and Recorder { ..redone, identities: start.identities } == start
    and redone.identities.has_same_objects(start.identities)
}

# Notes

## Open questions
- Should a pair ever mean an object that was gone before the undone command ran? The owner's rule says that it means one that lost the identifier to an undo, even if a later command took along the one that has it now. That clashes with rules 1, 7 and 9 if the first is from outside and the second was made while recording, so just there the pair means the second. Elsewhere the owner's rule stands, and later steps can get the wrong object, as README.md warns. Making the exception for all objects would mend that.

## Rules that must always hold
1. A replayed step works on the target that I chose and on what this replay made for it, and never on an object from the recording or from another target.
2. What I undid while recording isn't replayed.
3. Nothing that I kept is lost: replaying on the objects that I started from gives what I made by hand.
4. A target gets the whole macro or none of it, and a failure doesn't spoil the targets that are done.
5. No macro can call itself, directly or through others.
6. An edit that would break a macro, or one that calls it, is refused, and my saved macros stay as they were.
7. Nothing that was reported as made during my recording, by me or by a macro that I ran, becomes an input of the recorded macro.
8. A step that I kept is either replayed on the right objects or I'm told that it can't be. It's never silently left out.
9. No undo turns an object that I made while recording into an input.
10. An undo leaves out what my editor took back. If anything else has to go with it, I can be told.
11. Saving one macro with the same names in another order never changes what its callers do.
12. Each value that a replayed command gets is its step's fixed one, or what its own target or call gave for that setting, or else the default. It never comes from another target or call.
13. Making or removing a setting never changes what a replay without settings does. A call that passes a setting counts as giving it.
14. However I have my replay run, and however often I retry or cancel, no target is applied twice, and an applied one never loses its outcome.

## Other rules
- Parameters are in order of first use. A recorded macro's results are the objects that it created or that a call handed back, in order, unless they were deleted or their identifier was given out again.
- A created identifier stands for the new object from then on, even if the host had used it before. So if a recorded call hands back an object that it was given, later steps and the results use the call's name for it.
- The host makes a replay's identifiers. They aren't tested for being new, since a host may reuse the identifier of an object that's gone.
- A target that fails with `:input_gone` is begun and rolled back like any other. It fails even if no step uses that parameter.
- A command that replaces a shared input and keeps its identifier has made a new object, so the later targets that share it fail.
- A target whose macro hands back an object that it deleted is still applied.
- Undoing a command from before the recording, or redoing that, doesn't change the macro, though the undo may put an object in doubt. Redoing one that was undone before the recording fails.
- In an undo's pairs, the old identifier is the last one that the object had. An object that lost an identifier to an undo has it again once the one that took it has moved on.
- Steps that are reported after an object was put in doubt may use either identifier of that pair, and each stands for an outside object of its own. Both count as new identifiers, so another such undo can put either in doubt.
- If a recording has both an object in doubt and one that wasn't handed back, it's refused for the one in doubt.
- `recorder.kept` and `undo` give each report with the identifiers that it came with, even if its objects have new ones by now.
- A macro that only reads, and has no results, may be recorded as not on the undo stack too.
- A call that lists an identifier as both used and created has handed that object back, so the object outlasts an undo of the call. If it's in `deleted` or `also_created` too, the call made a new one.
- A recorded call is never scratch work, and nor is a command that changed no object. A deleted object that a later command changes counts as brought back.
- What a recorded call made isn't scratch work either. So a step that uses and changes an object that the call didn't hand back is refused, even if that step or a later one deletes the object.
- A report's deletions come before its creations, so an identifier in both stands for a new object that's still there. A call may list objects of its own as `deleted`, and that keeps no earlier scratch work in the macro.
- If a call lists an identifier as `deleted` and `also_created`, but not as used or as a result, that's a guide: an object that it made and deleted again. No undo or redo brings it back. But if a later report or pair names that object, the call replaced an earlier one instead.
- If a plain command reports `also_created`, those objects are treated like a call's, and a refusal names no macro.
- A refused step's number counts every report that hasn't been undone or left out, including scratch work and commands that aren't on the undo stack.
- Macros call each other by name, so a caller runs the latest version. A replay keeps the versions that it started with.
- A save is only refused as `:reordered` if nothing else is wrong with it.
- If any target has the wrong number of identifiers, the replay doesn't start. The error is about the first target with that fault or an unknown setting, and its identifiers are checked first.
- A command that creates more or fewer objects than its step names fails its target. Its other objects don't count toward that.
- If a savepoint can't be set, that target fails with no rollback. If a rollback fails, the other targets are skipped.
- A cancel doesn't take back a commit that was already handed out.
- During a retry, a target shows its previous outcome until it has a new one. The previous one doesn't count for another retry, which is refused until this one is over.
- If a rollback has failed and a target has no outcome yet, a retry is refused because the replay isn't over.
- A retried target fails with `:input_gone` if any applied target has created one of its identifiers, even one that's later in the list or was applied before the retry.
- A macro doesn't know which steps delete. If a step uses an object after its deletion, it's up to the host to fail that command, unless the replay has seen the identifier go to a new object.
- An object may be renamed to a name that steps use but that nothing creates, as after an edit. Those steps then use that object.
- An input is gone if the reports that weren't undone leave it deleted, or if one of them, even scratch work, made an object with its identifier, or if an undo gave that to another object. It keeps its last identifier in `inputs`.
- If several inputs have one identifier, `targets` replaces the one that got it last, and `superseded` lists the rest. Those are gone, so it refuses.
- Making a setting from a step that isn't there is refused, as for a step with no such fixed value.
- A new setting may take a name that values refer to but that the macro lacks, as after an edit. Those values then use that setting.
- If a host that takes no values runs a replay whole, a command that has some fails its target.

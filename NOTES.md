# Notes

## Rules that must always hold
1. A replayed step works on the target that I chose and on what this replay made for it, and never on an object from the recording or from another target.
2. What I undid while recording isn't replayed. An undo leaves out what my editor took back, and if anything else has to go with it, I can be told.
3. Nothing that I kept is lost: replaying on the objects that I started from gives what I made by hand. If a step can't be replayed on the right objects, I'm told, and it's never silently left out.
4. Nothing that was reported as made during my recording, by me or by a macro that I ran, becomes an input of the recorded macro, whatever I undo.
5. A target gets the whole macro or none of it, and is never applied twice. Once it's applied, it keeps its work and its outcome, whatever fails later, however I have my replay run, and however often I retry or cancel.
6. No macro can call itself, directly or through others.
7. An edit that would break a macro, or one that calls it, is refused, and my saved macros stay as they were. So saving one macro with the same names in another order never changes what its callers do.
8. Each value that a replayed command gets is its step's fixed one, or what its own target or call gave for that setting, or else the default. It never comes from another target or call.
9. Making or removing a setting never changes what a replay without settings does. A call that passes a setting counts as giving it.

## Other rules
**Reports**
- A report's deletions come before its creations, so an identifier in both stands for a new object that's still there.
- A created identifier stands for the new object from then on. So if a recorded call hands back an object that it was given, later steps and the results use the call's name for it.
- A call that lists an identifier as both used and created has handed that object back, so the object outlasts an undo of the call. If it's in `deleted` or `also_created` too, the call made a new one.
- A call's object counts as a guide if it's listed as `deleted` and `also_created`, but not as used or as a result. If a later report or pair names that object, the call replaced an earlier one instead.
- If a plain command reports `also_created`, those objects are treated like a call's, and a refusal names no macro.
- A macro that only reads, and has no results, may be recorded as not on the undo stack too.

**Undos**
- Undoing a command from before the recording, or redoing that, doesn't change the macro, though the undo may put an object in doubt. Redoing one that was undone before the recording fails.
- In an undo's pairs, the old identifier is the last one that the object had. An object that lost an identifier to an undo has it again once the one that took it has moved on.
- Steps that are reported after an object was put in doubt may use either identifier of that pair, and each stands for an outside object of its own. Both count as new identifiers, so another such undo can put either in doubt.
- `recorder.kept` and `undo` give each report with the identifiers that it came with, even if its objects have new ones by now.

**Making a macro**
- Parameters are in order of first use, and results are in the order that they were created or handed back.
- A recorded call is never scratch work, and nor is a command that changed no object. A deleted object that a later command changes counts as brought back.
- What a recorded call made isn't scratch work either. So a step that uses and changes an object that the call didn't hand back is refused, even if that step or a later one deletes the object.
- A call that lists objects of its own as `deleted` keeps no earlier scratch work in the macro.
- If a recording has both an object in doubt and one that wasn't handed back, it's refused for the one in doubt.
- An input is gone if the reports that weren't undone leave it deleted, or if one of them, even scratch work, made an object with its identifier, or if an undo gave that to another object. It keeps its last identifier in `inputs`.
- If several inputs have one identifier, `targets` replaces the one that got it last, and `superseded` lists the rest. Those are gone, so it refuses.

**Editing**
- Macros call each other by name, so a caller runs the latest version.
- A save is only refused as `:reordered` if nothing else is wrong with it.
- An object may be renamed to a name that steps use but that nothing creates, as after an edit. Those steps then use that object. Likewise, a new setting may take a name that values refer to but that the macro lacks.
- Making a setting from a step that isn't there is refused, as for a step with no such fixed value.

**Replaying**
- If a replay doesn't start, the error is about the first target with the wrong number of identifiers or an unknown setting. Its identifiers are checked first.
- A target that fails with `:input_gone` is begun and rolled back like any other. It fails even if no step uses that parameter.
- A command that creates more or fewer objects than its step names fails its target. Its other objects don't count toward that.
- If a savepoint can't be set, that target fails with no rollback.
- A cancel doesn't take back a commit that was already handed out.

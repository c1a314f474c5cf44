# Reviews

## 2027-01-08, at 22c47e0
I called the package from a separate program. I tried retries (repeated, canceled, with no targets, and mixed with `run_replay`), undos that change identifiers, undos past the start of the recording, saving a called macro again, odd text and damaged JSON, and the README's examples. I also ran 30,000 more of the random histories, and some that begin with commands from before the recording. Those only ran into gap 3, and I stopped there. At 100,000 objects, steps, macros or targets, nothing took more than 2.4 s. I found two bugs in recording, and none in retrying.

In both bugs, the editor gives each object that's made or brought back the lowest free identifier, from 1, and tells `undo` of every change.

### Bug 1: a replay changes the recording's own label, after a delete that took it along
The valve is 2 and the tank is 3. Deleting a valve deletes its label too. The host doesn't report `deleted`, which README.md leaves optional. It's the same if the host lists just the object that each delete used.

1. Label the valve: `used: [2], created: [1]`.
2. Delete the valve, and with it the label: `used: [2]`.
3. Delete the tank: `used: [3]`.
4. `undo([(3, 1)])`. The tank is back as 1.
5. `undo([(1, 3)])`. The valve is back as 2, and the label as 3.
6. Make the label bold: `used: [3]`.
7. Replay the macro on `targets(2, [7, 8])`.

**Right answer:** the only input is 2, and each target's new label is made bold. That's what happens if no identifier changes, or if step 2 lists the label as deleted. SPEC.md says that a replayed step never refers to an object from the recording, and so do rules 1, 7 and 9 in NOTES.md.

**What it did:** the inputs are `[2, 3]`, and none is gone. The replay hands out label on 7, **bold on 3**, label on 8 and **bold on 3**, and both targets are applied. The recording's label is changed twice, and the new ones not at all.

### Bug 2: undoing a delete from before the recording points a step at another object
Before the recording, the user deleted the pump, which was 1. The valve is 2. Every recorded deletion is reported.

1. Export the valve: `record_without_undo` with `[2]`.
2. Delete the valve: `used: [2], deleted: [2]`.
3. `undo([(2, 1)])`. The valve is back as 1.
4. `undo([(1, 2)])`. This takes back the earlier delete, and the pump is back as 2.
5. Fill the valve: `used: [1]`.
6. Replay the macro on `targets(1, [7, 8])`.

**Right answer:** the only input is the valve, and each target is exported and filled, as happens if no identifier changes. README.md says that the macro is what it would have been had none changed, and NOTES.md that undoing a command from before the recording doesn't change it. The limit in README.md is about what such a command *made*, and this one made nothing.

**What it did:** the inputs are `[2, 1]`, and none is gone. The replay hands out **export of 2**, fill of 7, **export of 2** and fill of 8, and both targets are applied. Each exports the pump, which no recorded command touched.

It needs no export. Fill 2, delete 2, `undo([(2, 1)])`, `undo()`, `undo([(1, 2)])`, `redo()`, `redo()` and bold 1 give a replay that fills 2 for every target, though that's the pump, deleted again.

### Gaps for the owner to decide
README.md or NOTES.md names each of these, at least in part. I saw each give a wrong document with every target reported as applied.

1. **`run_replay` can get a target applied twice.** Run `[[2], [3], [4]]` with `run_replay` while 3 is locked. `retry` then says "the replay isn't over yet", and a host that answers that with `finish_replay` applies 2 and 4 again. Likewise, after `finish_replay` and `retry`, each `run_replay` applies 3 again. README.md warns of it, but its first example uses `run_replay`, so that's what a host will have when it adds a Retry button. Should a replay that was run whole be impossible to run again?
2. **Recording a called macro again can swap its callers' objects.** Record `punch` as cut of 1 with 2, and `plate` as a call of it. Record `punch` again as sharpen 2, then the same cut. `define` accepts it, and `plate` on `[7, 8]` now cuts 8 with 7. The recorder named the parameters `input1` and `input2` both times, so no name moved. README.md only warns of a rename and a move in one save, and this user renamed nothing. Should such a save be refused or confirmed?
3. **Objects made before the recording get mixed up in more ways than README.md says.** Say that an earlier command replaced object 3 with a new 3. Fill 3, `undo()`, `undo([(3, 1)])`, `redo()` twice and bold 3 give the inputs `[1, 3]`, so every target fills object 1. With no pairs, `undo()`, export 3, `redo()` and fill 3 take the two objects for one. Should `recording` refuse when it can't tell?
4. **A retry works on whatever has the identifier by then.** Valve 3 fails. The user deletes it and draws a pump, which gets 3. The retry fills the pump. Should a host be able to report what happened between runs?
5. **An export can lose work that the user kept.** After box, fill, export of the box, undo, export of something else and redo, both the user's document and their file have a filled box. A replay exports it blank. This is as its ticket asked.
6. **An object that the host doesn't report as made becomes a shared input,** so every target changes the recording's own. This too is as its ticket asked.

## 2027-01-08, at 81973c0
I looked where the review above didn't, and didn't try its bugs again. From a separate program, I tried undos that rebuild an object, calls that make and delete objects of their own, plain commands with `also_created`, rollbacks that change identifiers, and saving a macro while a recording calls it. I ran 600,000 random histories, most with repeated identifiers in a report, a call's guides made at other times, or a redo that doesn't make the guides again. The last of those found bug 5. Six types of `Action` came back from JSON unchanged, and records and text work as `Id`.

Wide commands, long cycles and 1,000 retries were quick. The slowest was 100,000 undos with a pair, all on one reused identifier and with no deletions reported. That took 9.5 s in a development build, but no real recording is that long.

I found three bugs. The numbers go on from those above. The editor gives each new object the lowest free identifier, from 1. In bugs 3 and 5, it undoes a change by building the object again and then dropping the changed one, and tells `undo` of the new identifier. `center(shape)` draws a guide, aligns the shape to it and deletes the guide.

### Bug 3: a replay changes the recording's own box, after an undo of a call that deleted its guide
The pump is 1. Every creation, deletion and new identifier is reported.

1. Box on the pump: `used: [1], created: [2]`.
2. Run `center` on the box: `:call("center"), used: [2], also_created: [3], deleted: [3]`.
3. Fill the box: `used: [2]`.
4. `undo([(2, 3)])`. The box is now 3.
5. `undo([(3, 2)])`. This takes back the call, and the box is 2 again.
6. Make the box bold: `used: [2]`.
7. Replay the macro on `targets(1, [7, 8])`.

**Right answer:** the only input is 1, and each target's new box is made bold. That's what happens if no identifier changes, or if step 2 leaves out `deleted`. The pair in step 5 can only mean the box, since the guide didn't exist before the call. SPEC.md says that a replayed step never refers to an object from the recording, and so do rules 1, 7 and 9 in NOTES.md.

**What it did:** the inputs are `[1, 2]`, and none is gone. The replay hands out box on 7, **bold on 2**, box on 8 and **bold on 2**, and both targets are applied. Unlike bugs 1 and 2, this needs no unreported deletion, and no command from before the recording.

### Bug 4: a target works on what another target made, if a plain command has `also_created`
NOTES.md says that a plain command may report `also_created`. Here `explode` deletes a shape, and makes a handle and a body. The pump is 1, the valve 2 and the tank 3.

1. Explode the pump: `used: [1], deleted: [1], created: [4], also_created: [1]`.
2. Replay the macro on `targets(1, [2, 3, 2])`, which lists the valve twice. The valve's handle gets 2.

**Right answer:** the first two targets are applied, and the third fails with `:input_gone`. README.md says so for a target whose identifier an applied one has created, and rule 1 says that no step works on an object from another target.

**What it did:** there's no answer that the host can give to get that. If `apply` returns just the body, the third target **explodes the first one's handle**, and all three are applied. If it returns both objects, every target fails with "created 2 objects instead of 1".

### Bug 5: after a redo of a call, a sound recording is refused
1. Box on the pump: `used: [1], created: [2]`.
2. Run `center` on the box, reported as in bug 3.
3. `undo([(2, 3)])`. The box is now 3.
4. `redo()`. The editor moves the box back to the center, still as 3, and has no need to draw the guide again.
5. Make the box bold: `used: [3]`.

**Right answer:** the macro is box, `center` and bold of that box, as it is if the box comes back as 4. README.md says that the macro is what it would have been had no identifier changed. It only asks for `record` in place of `redo` if the redo gives an object another identifier, and this one gave none.

**What it did:** `recording` fails with "step 3 uses an object made by center, so the object has to be among that macro's results". In the random histories, an input that came back in this way was listed as `gone`, though it was still there.

### More gaps for the owner to decide
I saw each of these. The first four give a wrong macro or document with no warning.

7. **A call that replaces its input is taken to have handed it back.** `trace` deletes shape 1 and draws its outline, which gets 1. Reported as README.md's table says, with no `deleted`, that's `used: [1], created: [1]`. Align 2 to the outline. `targets(2, [3, 4])` isn't refused, and the first target traces the recording's own outline, and is applied. Or export the outline and undo: the export stays, now of the input, and `undo` returns nothing. Both are right if the outline is in `also_created` too, which only NOTES.md explains. Should README.md require that?
8. **A rollback can't say that it changed identifiers, though an undo can.** The demo suggests the undo stack for a savepoint. A macro aligns a valve to guide 1, deletes the guide and note 2, and fails on the locked valve. The rollback brings the note back as 1 and the guide as 2. The retry aligns the valve to the note, and is applied. Should the answer to `:roll_back` take pairs, or README.md require the same identifiers?
9. **A recording doesn't count as a caller until it's saved.** Record a call of `punch(shape, cutter)`, save `punch` as `(cutter, shape)`, and then save the recording. Both saves are accepted, and its replay cuts the cutter with the shape. Should rule 11 cover that?
10. **A pair can't tell two objects with one old identifier apart.** Draw box 2 and guide 3. Merge the box into the guide (`used: [3, 2], deleted: [2]`), fill 3, and `undo([(3, 2)])`. The next undo rebuilds the guide as 3 and brings the box back as 2. After `undo([(2, 3)])`, bold 3 is recorded on the box. With `[(2, 3), (2, 2)]`, the guide becomes an input. NOTES.md says that the pair means the object that was "deleted or used", and here there's one of each. Should `recording` refuse?
11. **A failed target may have exported already.** With the steps export and fill, a locked target writes its file and is then reported as `:failed`, and each retry exports again. Rule 4 says that it gets the whole macro or none of it. Should README.md warn that a savepoint has to hold back such commands?
12. **Under `:stop`, a retry never gets past `:input_gone`.** A macro replaces its shape and keeps the identifier, and the targets are `[[1], [1], [2], [3]]`. Every retry fails on the second and skips the last two, whatever the user does. Should a retry pass over a target that can never be applied?

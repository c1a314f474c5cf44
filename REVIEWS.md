# Reviews

## 2027-01-08, at 22c47e0
I called the package from a separate program. I tried retries (repeated, canceled, with no targets, and mixed with `run_replay`), undos that change identifiers, undos past the start of the recording, saving a called macro again, odd text and damaged JSON, and the README's examples. I also ran 30,000 more of the random histories, and some that begin with commands from before the recording. Those only ran into gap 3, and I stopped there. At 100,000 objects, steps, macros or targets, nothing took more than 2.4 s. I found two bugs in recording, and none in retrying.

In both bugs, the editor gives each object that's made or brought back the lowest free identifier, from 1, and tells `undo` of every change.

### Bug 1: a replay changes the recording's own label, after a delete that took it along
The valve is 2 and the tank is 3. Deleting a valve deletes its label too. The host doesn't report `deleted`, which README.md leaves optional. It's the same if the host lists just the object that each delete used.

1. Label the valve: `used: [2], created: [1]`.
2. Delete the valve, and with it the label: `used: [2]`.
3. Delete the tank: `used: [3]`.
4. `undo([(3, 1)])`. The tank is back as 1.
5. `undo([(1, 3)])`. The valve is back as 2, and the label as 3.
6. Make the label bold: `used: [3]`.
7. Replay the macro on `targets(2, [7, 8])`.

**Right answer:** the only input is 2, and each target's new label is made bold. That's what happens if no identifier changes, or if step 2 lists the label as deleted. SPEC.md says that a replayed step never refers to an object from the recording, and so do rules 1, 7 and 9 in NOTES.md.

**What it did:** the inputs are `[2, 3]`, and none is gone. The replay hands out label on 7, **bold on 3**, label on 8 and **bold on 3**, and both targets are applied. The recording's label is changed twice, and the new ones not at all.

### Bug 2: undoing a delete from before the recording points a step at another object
Before the recording, the user deleted the pump, which was 1. The valve is 2. Every recorded deletion is reported.

1. Export the valve: `record_without_undo` with `[2]`.
2. Delete the valve: `used: [2], deleted: [2]`.
3. `undo([(2, 1)])`. The valve is back as 1.
4. `undo([(1, 2)])`. This takes back the earlier delete, and the pump is back as 2.
5. Fill the valve: `used: [1]`.
6. Replay the macro on `targets(1, [7, 8])`.

**Right answer:** the only input is the valve, and each target is exported and filled, as happens if no identifier changes. README.md says that the macro is what it would have been had none changed, and NOTES.md that undoing a command from before the recording doesn't change it. The limit in README.md is about what such a command *made*, and this one made nothing.

**What it did:** the inputs are `[2, 1]`, and none is gone. The replay hands out **export of 2**, fill of 7, **export of 2** and fill of 8, and both targets are applied. Each exports the pump, which no recorded command touched.

It needs no export. Fill 2, delete 2, `undo([(2, 1)])`, `undo()`, `undo([(1, 2)])`, `redo()`, `redo()` and bold 1 give a replay that fills 2 for every target, though that's the pump, deleted again.

### Gaps for the owner to decide
README.md or NOTES.md names each of these, at least in part. I saw each give a wrong document with every target reported as applied.

1. **`run_replay` can get a target applied twice.** Run `[[2], [3], [4]]` with `run_replay` while 3 is locked. `retry` then says "the replay isn't over yet", and a host that answers that with `finish_replay` applies 2 and 4 again. Likewise, after `finish_replay` and `retry`, each `run_replay` applies 3 again. README.md warns of it, but its first example uses `run_replay`, so that's what a host will have when it adds a Retry button. Should a replay that was run whole be impossible to run again?
2. **Recording a called macro again can swap its callers' objects.** Record `punch` as cut of 1 with 2, and `plate` as a call of it. Record `punch` again as sharpen 2, then the same cut. `define` accepts it, and `plate` on `[7, 8]` now cuts 8 with 7. The recorder named the parameters `input1` and `input2` both times, so no name moved. README.md only warns of a rename and a move in one save, and this user renamed nothing. Should such a save be refused or confirmed?
3. **Objects made before the recording get mixed up in more ways than README.md says.** Say that an earlier command replaced object 3 with a new 3. Fill 3, `undo()`, `undo([(3, 1)])`, `redo()` twice and bold 3 give the inputs `[1, 3]`, so every target fills object 1. With no pairs, `undo()`, export 3, `redo()` and fill 3 take the two objects for one. Should `recording` refuse when it can't tell?
4. **A retry works on whatever has the identifier by then.** Valve 3 fails. The user deletes it and draws a pump, which gets 3. The retry fills the pump. Should a host be able to report what happened between runs?
5. **An export can lose work that the user kept.** After box, fill, export of the box, undo, export of something else and redo, both the user's document and their file have a filled box. A replay exports it blank. This is as its ticket asked.
6. **An object that the host doesn't report as made becomes a shared input,** so every target changes the recording's own. This too is as its ticket asked.

# macros
Records a run of a user's commands as a macro, and repeats it on other objects. Your program, the *host*, reports each command with the identifiers that it used and created. The package drops abandoned work, turns outside objects into parameters, and reconnects what the run itself created. A replay hands you the commands one at a time, under a savepoint for each target.

Add it with `stet add DIR my/macros`, where DIR is this folder. You choose two types: an `Id` for your objects, which has to be a `Key`, and an `Action`, which is a command **without** its identifiers.

```stet
import my/macros { Host, HostError, Library, Recorder, Replay, Report }

type Action = draw_box | fill(Text)
type Canvas { objects: List<Text>, savepoint: List<Text> = [] }

Canvas is Host {
  Action = Action
  Id = Int

  fn begin(edit self) { @savepoint = @objects }
  fn commit(edit self) { @savepoint.clear() }
  fn roll_back(edit self) { @objects = @savepoint }

  // Runs a command, and returns the objects that it created.
  fn apply(edit self, action: Action, used: [Int]) -> List<Int> {
    object = @objects.get(used[0]) else fail HostError { reason: "no such object" }
    match action {
      :draw_box => {
        @objects.push("box around {object}")
        [@objects.size - 1]
      }
      :fill(color) => {
        @objects[used[0]] = "{color} {object}"
        []
      }
    }
  }
}

fn main() {
  var canvas = Canvas { objects: ["pump", "valve", "tank"] }

  // The user draws a box around the pump, and fills it.
  var recorder = Recorder<Action, Int>.new()
  box = canvas.apply(:draw_box, [0])
  recorder.record(Report { operation: :command(:draw_box), used: [0], created: box })
  _ = canvas.apply(:fill("blue"), box)
  recorder.record(Report { operation: :command(:fill("blue")), used: box })

  recording = recorder.recording("boxed")
  library = Library.of([recording.macro])

  // The same is done with objects 1, 99 and 2 in place of object 0.
  replay = Replay.new(library, "boxed", recording.targets(0, [1, 99, 2]))
  for outcome in canvas.run_replay(replay) {
    match outcome {
      :applied(results) => Console.print(canvas.objects[results[0]])
      :failed(failure) => Console.print("rolled back: {failure}")
      :rollback_failed(_, reason) => Console.print("left half done: {reason}")
      :skipped => Console.print("not tried")
    }
  }
}
```
It prints:
```
blue box around valve
rolled back: step 1 of boxed: no such object
blue box around tank
```
demo/main.stet goes further, with nine steps, an undo, edits, a macro that calls another, and forty targets.

## Recording
| Call | What it does |
|-|-|
| `recorder.record(report)` | Adds a command that succeeded. If the user ran a macro, send one report with `:call(name)`, its inputs as `used`, its results as `created`, and every other object that it created as `also_created`. |
| `recorder.record_without_undo(operation, used)` | Adds a command that isn't on your undo stack, such as an export. It may only read its objects. |
| `recorder.undo()`, `redo()` | Follow the user's undo and redo, one command at a time. `undo` returns any other reports that had to go with it. If `redo` fails, `record` the command again. If your redo gives a recorded command's objects other identifiers than they had last, call `record` in place of `redo`. |
| `recorder.undo([(10, 20)])` | An undo that brought objects back under new identifiers, as pairs of old and new. |
| `recorder.recording(name)` | Returns the `macro` so far, and the `inputs` that its parameters stood for. It can fail with `NotAResult`, as below. |
| `recording.targets(original, objects)` | Makes a target for each object, in place of one input. The other inputs, such as a layer, stay the same. |

**Each `record` has to be one entry on your undo stack.** If that doesn't suit you, keep the list of reports yourself, and call `Recording.of(name, reports)`. For an export, or any other command that you give to `record_without_undo`:
- An undo passes over it, and recording it doesn't prevent a redo.
- If an undo takes back the command or call that made one of its objects, it's left out too. `undo` returns its report, so **tell the user**. `redo` brings it back, but a `record` in place of that doesn't.
- A redo restores the order as it was. But if such a command was recorded since that undo, what's redone goes at the end.
- **A replayed export doesn't show work that was undone after it.** After box, fill, export and undo, the user's file has a filled box, and a replay's has a blank one.

**Tell `undo` which objects came back under new identifiers**, or they're taken for outside objects. The pairs count all at once, so two objects may trade identifiers. Use the new ones in later reports. The macro is what it would have been had none changed, and `inputs` and `targets` go by the identifiers that the objects have now.

**Report all that a macro created**, including through the macros that it calls. An object that you don't report is taken for an outside one: if a step uses it, it becomes an input, and a replay would work on the recording's own object. An `:applied` outcome lists only the results, so collect the identifiers as you run the commands. You can pass them all as `also_created`, since one that's in `created` too counts as a result.

A replay can refer only to a called macro's results. So if a step that would stay in the macro uses one of the other objects, even just to read it, `recording` fails with `NotAResult`. Its `step` is the first such report's position in `recorder.kept`, and its `callee` is the macro that made the object:
```
step 2 uses an object made by tag, so the object has to be among that macro's results
```
The recorder is unchanged, so the user can undo and go on. Undone steps and dropped scratch work cause no refusal, and nor does a step that lists such an object as `deleted` without using it.

If your reports list what they `deleted`, scratch work is dropped too: objects that were made and deleted again without affecting any other. A command is assumed to change all that it uses, apart from what it lists as `only_read`. Once you report deletions, **set `has_other_effects` on a command such as cut or export**, or it may be dropped along with its object.

## Editing
A `Macro` is plain data, with `parameters`, `steps` and `results`, and its objects have names such as `input1` and `object2`. Insert, move or change steps as in any list. A step's `operation` is `:command(action)` or `:call(name)`. A macro is `Json` if your `Action` is. **Load one with `json.decode_strict`**, which catches a misspelled field. `json.decode` skips it, so `"step"` for `"steps"` would load as an empty macro.

| Call | What it does |
|-|-|
| `macro.rename_object(from, to)` | Renames an object wherever it appears. |
| `macro.remove_with_dependents(position)` | Removes a step and those that need what it created, and returns their positions. A step or a result stays if a parameter or an earlier step that stays supplies the same name, so you can take out a pasted copy. |
| `macro.check_wiring()` | Fails if an object is used before it exists, or two share a name. |
| `library.define(macro)`, `remove(name)` | Add, replace or remove a macro. They refuse bad wiring, a cycle, and a call that's left without a matching macro. |
| `library.get(name)`, `macros()` | Return macros to show, edit or save. |
| `Library.new()`, `Library.of(macros)` | Make a library. `of` takes macros in any order, so use it to load them, or to change a macro and its callers together. |

Calls pass objects by position. So `define` refuses to replace a macro that another calls if one of its old parameters or results is now at a position where it wasn't before. The refusal is `:reordered`, and names a caller, its step and the macro. Giving one a new name is fine. To reorder a macro along with its callers, use `Library.of`. **A parameter or result that's renamed and moved in one save isn't noticed.**

## Replaying
`Replay.new(library, name, targets)` takes a list of identifiers for each target, one for each parameter. Pass `on_failure: :stop` to skip the targets after one that fails.

Targets may share objects, and you may reuse the identifier of an object that's gone. If an applied target has created an object with an identifier that a later one lists, the later one fails with `:input_gone` before any of its commands is run. And if a target's own command takes the identifier of an object that a later step uses, that step fails with `:object_gone`. So list an object as `created` only if it's new, and not if a command changed it in place.

`host.run_replay(replay)` does the whole job. To show progress, wait for a server or offer a Cancel button, drive it yourself instead. Call `replay.next()` until it returns none, and answer each request with `replay.succeeded()` or `replay.failed(reason)` before you ask for another. `replay.outcomes` has one entry for each target that's over.

| Request | What you do |
|-|-|
| `:begin(target)` | Set a savepoint. |
| `:apply(command)` | Run `command.action` on `command.used`, and answer `succeeded(created)`. |
| `:commit` | Keep the changes, and release the savepoint. |
| `:roll_back` | Go back to the savepoint, and release it. |

`replay.cancel()` has the current target rolled back and skips the rest, so keep answering after it. The package only asks for a rollback. Restoring the document is your job, as it is if you drop a replay partway.

## What's proved
These are proved with Int for `Id`, and Int or the demo's type for `Action`. They're about calls that return, and they take the host's reports and answers at their word.

**Recording** (the rules are in src/recording_rules.stet)
- An undo takes the latest command that can be undone off the list that the macro is made from. Nothing else goes but the later commands that were found to use an object which it made, and it returns just those. Finding which object an identifier means is only tested.
- If that undo changed no identifier, a redo right after it restores the list, in order, and the objects that each report meant.
- Each report on that list becomes a step, in order, unless it's scratch work: a plain command with no other effects, which made or changed only objects that were made while recording, ended up deleted, and weren't made, used or deleted by any step that stays.
- Each step names the objects that its report used, even if an identifier was reused. An object that was made while recording goes by the name that its own step gave it, and only an outside one goes by a parameter.
- Each input is an identifier that a report used before any listed it as `created` or `also_created`.
- The macro's results are the objects that were listed as `created`, apart from any that ended up deleted or whose identifier a later report gave out again.
- A recorded macro passes `check_wiring`. Making one never panics, and it's only refused if the step that's named uses an object that wasn't handed back.
- `targets` puts each object in place of the original, and keeps the other inputs, including any that the recording lists as `superseded`.

Once an undo has changed an identifier, the macro is made from a copy of the list in which that change is hidden. The rules hold for that copy, and making it is only tested.

**Editing**
- `check_wiring` passes exactly if each object exists before it's used, and no two share a name.
- `rename_object` changes that name everywhere, and nothing else. It fails exactly if that would merge two objects.
- `remove_with_dependents` removes just the step, the steps that need it directly or through others, and the results that only they created. A step doesn't need it for a name that a parameter or an earlier step that stays supplies. Both edits leave a well wired macro well wired.
- Every macro in a library is well wired, and each call has the right number of parameters and results for a macro that's there. No chain of calls leads back to the macro that it started from.
- If a macro has a caller, no `define` moves a name to another position among its parameters, or among its results.
- A `define`, `remove` or `rename_object` that fails changes nothing.
- A `define` or `remove` that succeeds saves or removes that macro and changes no other. `Library.of` keeps each macro that it's given, and `macros()` returns them all. That sorting the macros leaves none out is checked on every call, with a panic.

**Replaying**, whatever the host answers and whenever it cancels (the laws are in src/*_law.stet)
- A target is handed the commands of its macro and of those that it calls, each once and in order, and the commit comes only after the last. Each identifier in a command or in the results is exactly the one that its name stands for in that call. src/meaning.stet defines this as a plain recursion.
- Each such identifier was reported as created since that target's savepoint, or is one of the target's own that no applied target has created.
- No command is handed an object whose identifier the target has since given to a newer one. The command is held back with `:object_gone` instead, and only then.
- If a command fails or is held back, the failure's `path` is that command's step, after the calls that led to it. Any other failure has no path.
- Commands are handed out only under a savepoint. After a command or a commit fails, the next request is a rollback, and after a rollback fails there are no more. A replay doesn't end with a savepoint unresolved, unless its rollback failed.
- A target is only rolled back after a failure, a cancel or a command that's held back, or if an applied target has created one of its identifiers. It's only skipped after a cancel, a failed rollback, or a failure under `:stop`, and after those no target is begun.
- When a replay ends, every target has an outcome, in order. It's `:applied` exactly if its commit succeeded, and `:rollback_failed` exactly if its rollback failed.
- `Replay.new` accepts any macro in the library with targets of the right size. `next`, `succeeded` and `failed` never panic if they're called in turn, and `next` never loops forever.

These laws are about identifiers, since a replay isn't told what a command deletes. A step that uses a deleted object is still handed out if the replay hasn't seen its identifier reused, so fail it. And a macro that lists a deleted object as a result hands back its old identifier.

Calling `next` or answering out of turn is checked at run time, and panics. So does removing a step that isn't there.

## What's only tested
- That recording and then replaying gives the document that the user would have made by hand. Undoing, making the macro and replaying it are proved separately, and no proof joins them up or knows what a command does. Generated sessions in a small editor, with undos, failures and calls three deep, are replayed and compared with doing the same by hand (tests/sessions.tests). They also have to come out the same whether or not the editor reuses identifiers, even on targets that overlap.
- That changed identifiers don't change the macro, so that no undo makes an input of an object that was made while recording, and that `inputs` and `targets` follow them. So is the order after several undos and redos. Random histories with exports, in an editor that hands out any free identifier, are compared with the same ones in serial numbers (tests/histories.tests).
- That *all* scratch work is dropped, the order of a recorded macro's parameters and results, that none is listed twice, and that a refusal names the first step that would stay and the right macro. Random reports are compared with a plain version (tests/recordings.tests).
- That a library accepts every sound change, and that a refusal gives a true reason. Random macros with parameters and results are compared with a plain list (tests/libraries.tests).
- That `run_replay` passes each request and answer on faithfully, and a failure's `cause`. Random calls up to five deep, with each kind of failure, are compared with a plain interpreter (tests/nested.tests).
- JSON, and the messages.
- Size: 300,000 reports, calls nested 100,000 deep, and 100,000 recorded calls, changed identifiers, left-out exports, removed steps or targets each take under half a second (test/large.stet). An undo or a redo goes through every export that it passes over. Replacing or removing a macro checks the whole library again.

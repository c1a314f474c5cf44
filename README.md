# macros
Records a run of a user's commands as a macro, and repeats it on other objects. Your program, the *host*, reports each command with the identifiers that it used and created. The package drops abandoned work, turns outside objects into parameters, and reconnects what the run itself created. A replay hands you the commands one at a time, under a savepoint for each target.

Add it with `stet add DIR my/macros`, where DIR is this folder. You choose two types: an `Id` for your objects, which has to be a `Key`, and an `Action`, which is a command **without** its identifiers.

```stet
import my/macros { Host, HostError, Library, Recorder, Replay, Report }

type Action = draw_box | fill(Text)
type Canvas { objects: List<Text>, savepoint: List<Text> = [] }

Canvas is Host {
  Action = Action
  Id = Int

  fn begin(edit self) { @savepoint = @objects }
  fn commit(edit self) { @savepoint.clear() }
  fn roll_back(edit self) { @objects = @savepoint }

  // Runs a command, and returns the objects that it created.
  fn apply(edit self, action: Action, used: [Int]) -> List<Int> {
    object = @objects.get(used[0]) else fail HostError { reason: "no such object" }
    match action {
      :draw_box => {
        @objects.push("box around {object}")
        [@objects.size - 1]
      }
      :fill(color) => {
        @objects[used[0]] = "{color} {object}"
        []
      }
    }
  }
}

fn main() {
  var canvas = Canvas { objects: ["pump", "valve", "tank"] }

  // The user draws a box around the pump, and fills it.
  var recorder = Recorder<Action, Int>.new()
  box = canvas.apply(:draw_box, [0])
  recorder.record(Report { operation: :command(:draw_box), used: [0], created: box })
  _ = canvas.apply(:fill("blue"), box)
  recorder.record(Report { operation: :command(:fill("blue")), used: box })

  recording = recorder.recording("boxed")
  library = Library.of([recording.macro])

  // The same is done with objects 1, 99 and 2 in place of object 0.
  var replay = Replay.new(library, "boxed", recording.targets(0, [1, 99, 2]))
  for outcome in canvas.run_replay(edit replay) {
    match outcome {
      :applied(results) => Console.print(canvas.objects[results[0]])
      :failed(failure) => Console.print("rolled back: {failure}")
      :rollback_failed(_, reason) => Console.print("left half done: {reason}")
      :skipped => Console.print("not tried")
    }
  }
}
```
It prints:
```
blue box around valve
rolled back: step 1 of boxed: no such object
blue box around tank
```
demo/main.stet goes further, with nine steps, an undo, edits, a macro that calls another, forty targets with captions of their own, and a retry.

## Recording
| Call | What it does |
|-|-|
| `recorder.record(report)` | Adds a command that succeeded, with any `values`. If the user ran a macro, send one report with `:call(name)`, its inputs as `used`, its results as `created`, and every other object that it created as `also_created`. |
| `recorder.record_without_undo(operation, used, values)` | Adds a command that isn't on your undo stack, such as an export. It may only read its objects. `values` can be left out. |
| `recorder.undo()`, `redo()` | Follow the user's undo and redo, one command at a time. `undo` returns any other reports that had to go with it. If `redo` fails, `record` the command again. If your redo gives a recorded command's objects other identifiers than they had last, call `record` in place of `redo`. |
| `recorder.undo([(10, 20)])` | An undo that brought objects back under new identifiers, as pairs of old and new. |
| `recorder.recording(name)` | Returns the `macro` so far, and the `inputs` that its parameters stood for. It can fail with `UnclearObject` or `NotAResult`, as below. |
| `recording.targets(original, objects)` | Makes a target for each object, in place of one input. The other inputs, such as a layer, stay the same. It can fail with `SharedInputGone`, as below. |

**Each `record` has to be one entry on your undo stack.** If that doesn't suit you, keep the list of reports yourself, and call `Recording.of(name, reports)`. For an export, or any other command that you give to `record_without_undo`:
- An undo passes over it, and recording it doesn't prevent a redo.
- If an undo takes back the command or call that made one of its objects, it's left out too. `undo` returns its report, so **tell the user**. `redo` brings it back, but a `record` in place of that doesn't.
- A redo restores the order as it was. But if such a command was recorded since that undo, what's redone goes at the end.
- **A replayed export doesn't show work that was undone after it.** After box, fill, export and undo, the user's file has a filled box, and a replay's has a blank one.
- **The recorder doesn't know what a command from before the recording made.** If the user exports an object and then undoes the earlier command that made it, the export stays, with that object as an input. And if another outside object then comes back with the same identifier, the two may be confused.

**Tell `undo` which objects came back under new identifiers**, or they're taken for outside objects. The pairs count all at once, so two objects may trade identifiers. Use the new ones in later reports. The macro is what it would have been had none changed, and `inputs` and `targets` go by the identifiers that the objects have now.

If several objects had a pair's old identifier last, it means the first of these:
1. One that the undone command deleted, or else used.
2. The latest one that lost it to an undo without being reported as deleted, such as a label that went along with its valve.
3. The one that has it now.

**The second is a guess, so list all that a command deletes if you can.** Otherwise a pair can be taken for the wrong object with no warning, and a replay may then work on the recording's own:
- Say that a tank came back with the label's identifier, and a later command takes the tank along too. When that's undone, the tank's pair is taken for the label's. There's one exception: an outside object that was gone before the undone command ran is never chosen over one that was made while recording.
- An object that was taken along loses to one that the same command listed, if both had the identifier. And if no report ever mentioned it, its pair is taken for whatever has its identifier now.
- If a call lists such an object's identifier as both made and deleted, the recorder may not be able to tell a guide from a replacement.

**Undoing a command from before the recording can put an object in doubt.** That happens if an earlier undo gave the object a new identifier, and this one has that as a pair's old identifier while the object still has it. The pair could mean that object, or one that the recorder never saw. `recording` then fails with `UnclearObject` if the object is used by a step that would stay, and that was reported before this undo. Its `step` is the first such report's position in `recorder.kept`:
```
an undo left it unclear which object step 1 means
```
The recorder is unchanged, so the user can undo that step and go on. An export can't be undone, so that takes a new recording. The check has limits:
- It refuses even if the pair did mean that object, and the macro would have been right.
- **It doesn't cover an object that no undo gave a new identifier.** If commands from before the recording reused its identifier, a pair for another object can still be taken for it.
- The recorder isn't told what such a command deletes when it's redone, so the warnings above about objects that were taken along apply to those too.

**Targets can't share an input that's gone**, because the recording left it deleted or its identifier went to another object. `targets` then fails with `SharedInputGone`, which names the first such parameter, and `recording.gone` has the positions of them all. The input that's being replaced may be gone. One that an undo brought back, or that a call only handed back, isn't. Targets that you write by hand aren't checked.

**Report all that a macro created**, including through the macros that it calls. An object that you don't report is taken for an outside one: if a step uses it, it becomes an input, and a replay would work on the recording's own object. An `:applied` outcome lists only the results, so collect the identifiers as you run the commands. You can pass them all as `also_created`, since one that's in `created` too counts as a result.

If the macro deleted one of those again, such as a guide, list it as `deleted` too. It's then gone for good, and other objects may take its identifier in an undo and keep it through a redo. List an identifier once for each object that had it.

A replay can refer only to a called macro's results. So if a step that would stay in the macro uses one of the other objects, even just to read it, `recording` fails with `NotAResult`. Its `step` is the first such report's position in `recorder.kept`, and its `callee` is the macro that made the object:
```
step 2 uses an object made by tag, so the object has to be among that macro's results
```
The recorder is unchanged, so the user can undo and go on. Undone steps and dropped scratch work cause no refusal, and nor does a step that lists such an object as `deleted` without using it.

If your reports list what they `deleted`, scratch work is dropped too: objects that were made and deleted again without affecting any other. A command is assumed to change all that it uses, apart from what it lists as `only_read`. Once you report deletions, **set `has_other_effects` on a command such as cut or export**, or it may be dropped along with its object.

## Editing
A `Macro` is plain data, with `parameters`, `settings`, `steps` and `results`, and its objects have names such as `input1` and `object2`. Insert, move or change steps as in any list. A step's `operation` is `:command(action)` or `:call(name)`. A macro is `Json` if your `Action` is. **Load one with `json.decode_strict`**, which catches a misspelled field. `json.decode` skips it, so `"step"` for `"steps"` would load as an empty macro.

| Call | What it does |
|-|-|
| `macro.rename_object(from, to)` | Renames an object wherever it appears. |
| `macro.remove_with_dependents(position)` | Removes a step and those that need what it created, and returns their positions. A step or a result stays if a parameter or an earlier step that stays supplies the same name, so you can take out a pasted copy. |
| `macro.make_setting(position, value, setting)` | Has one fixed value of a step refer to a setting, and makes it the default. It fails if the step has no such fixed value, or the setting already has another default. |
| `macro.remove_setting(setting)` | Fixes each value that referred to it at the default. Returns false if there's no such setting. |
| `macro.check_wiring()` | Fails if an object is used before it exists, two share a name, or a value refers to a setting that the macro lacks. |
| `library.define(macro)`, `remove(name)` | Add, replace or remove a macro. They refuse bad wiring, a cycle, a call that's left without a matching macro, and one that passes a setting which its macro lacks (`:missing_setting`). |
| `library.get(name)`, `macros()` | Return macros to show, edit or save. |
| `Library.new()`, `Library.of(macros)` | Make a library. `of` takes macros in any order, so use it to load them, or to change a macro and its callers together. |

Calls pass objects by position. So `define` refuses to replace a macro that another calls if one of its old parameters or results is now at a position where it wasn't before. The refusal is `:reordered`, and names a caller, its step and the macro. Giving one a new name is fine. To reorder a macro along with its callers, use `Library.of`. **A parameter or result that's renamed and moved in one save isn't noticed.**

## Replaying
`Replay.new(library, name, targets)` takes a list of identifiers for each target, one for each parameter. Pass `on_failure: :stop` to skip the targets after one that fails.

Targets may share objects, and you may reuse the identifier of an object that's gone. If an applied target has created an object with an identifier that a later one lists, the later one fails with `:input_gone` before any of its commands is run. And if a target's own command takes the identifier of an object that a later step uses, that step fails with `:object_gone`. So list an object as `created` only if it's new, and not if a command changed it in place.

**If a command makes objects besides those that its report listed as `created`, answer with those too,** as `also_created`. There can be any number. They count as that target's in both of those checks, but no step gets them and they aren't results. One that's in both lists counts as created. For a replay that's run whole, give your host this method, which then gets every command:
```
fn apply_with_others(edit self, action: Action, used: [Int], values: Map<Text, Text>) -> Made<Int> {
  …
  Made { created: [body], also_created: [handle] }
}
```

`host.run_replay(edit replay)` does the whole job, and returns the outcomes. `host.finish_replay(edit replay)` is the same, but returns nothing. Either way, your replay knows afterward what was done. To show progress, wait for a server or offer a Cancel button, drive it yourself instead. Call `replay.next()` until it returns none, and answer each request with `replay.succeeded()` or `replay.failed(reason)` before you ask for another. `replay.outcomes` has one entry for each target that's over, or for every target during a retry.

| Request | What you do |
|-|-|
| `:begin(target)` | Set a savepoint. |
| `:apply(command)` | Run `command.action` on `command.used` with `command.values`, and answer `succeeded(created)`, or `succeeded(created, also_created)`. |
| `:commit` | Keep the changes, and release the savepoint. |
| `:roll_back` | Go back to the savepoint, and release it. |

`replay.cancel()` has the current target rolled back and skips the rest, so keep answering after it. The package only asks for a rollback. Restoring the document is your job, as it is if you drop a replay partway.

## Retrying
Once a replay is over, `replay.retry()` starts it again on just the targets that failed or were skipped. Then drive it as before, or have it run whole.

```stet
import my/macros { Host, HostError, Library, Macro, Replay, Step }

type Plant { locked: List<Int> }

Plant is Host {
  Action = Text
  Id = Int

  fn begin(edit self) {}
  fn commit(edit self) {}
  fn roll_back(edit self) {}

  fn apply(edit self, action: Text, used: [Int]) -> List<Int> {
    if @locked.has(used[0]) { fail HostError { reason: "locked" } }
    Console.print("{action} valve {used[0]}")
    []
  }
}

fn main() {
  step = Step<Text> { operation: :command("close"), used: ["valve"] }
  library = Library.of([Macro { name: "shut", parameters: ["valve"], steps: [step] }])

  var plant = Plant { locked: [3] }
  var replay = Replay<Text, Int>.new(library, "shut", [[2], [3], [4]])
  plant.finish_replay(edit replay)
  Console.print("applied: {replay.outcomes.map(outcome => outcome is :applied(_))}")

  // The user unlocks the valve, and presses Retry.
  plant.locked.clear()
  replay.retry()
  plant.finish_replay(edit replay)
  Console.print("applied: {replay.outcomes.map(outcome => outcome is :applied(_))}")
}
```
It prints:
```
close valve 2
close valve 4
applied: [true, false, true]
close valve 3
applied: [true, true, true]
```
- Each target keeps its objects, its settings and its position, both in `:begin` and in `outcomes`. The macros and `on_failure` are those that the replay started with.
- An applied target keeps its outcome throughout. Each of the others shows its previous one until it has a new one, so **follow a retry's progress by its requests**, and not by `outcomes.size`.
- An earlier cancel doesn't carry over. If you cancel the retry, or it stops at a failure, the targets that it had left to try are `:skipped`, even if they had failed before.
- You can retry as often as you like. If every target is applied, there are no requests.
- `retry` fails with a `RetryError`, and changes nothing, while the replay or its latest retry is `:not_over`. After that, it fails with `:rollback_failed(target)` if a rollback did. After a cancel, keep calling `next` until it returns none, and then retry.
- A target fails with `:input_gone` if any applied one has created an object with one of its identifiers, even one that's later in the list. **The replay isn't told what the user does in between.** If they undo an applied target, or a new object takes the identifier of one that a target lists, start a new replay.

## Values for each target
An action is the same for every target. So report what may differ, such as a label's text or a file's name, as named `values`. A recorded step keeps them as `:fixed(text)`, until `make_setting` turns one into a `:setting(name)`. Then start the replay with `Replay.with_settings`, whose targets may each give some of the settings.

```stet
import my/macros { Host, Library, Recorder, Replay, Report, Target }

type Printer {}

Printer is Host {
  Action = Text
  Id = Int

  fn begin(edit self) {}
  fn commit(edit self) {}
  fn roll_back(edit self) {}

  fn apply(edit self, action: Text, used: [Int]) -> List<Int> {
    @apply_with_values(action, used, Map())
  }

  fn apply_with_values(edit self, action: Text, used: [Int], values: Map<Text, Text>) -> List<Int> {
    for name, text in values { Console.print("{action} {used[0]} with {name} {text}") }
    []
  }
}

fn main() {
  var recorder = Recorder<Text, Int>.new()
  values = Map<Text, Text>.of_pairs([("text", "Pump")])
  recorder.record(Report { operation: :command("label"), values, used: [1] })
  recorder.record_without_undo(:command("export"), [1], Map.of_pairs([("file", "pump.png")]))

  var recording = recorder.recording("publish")
  recording.macro.make_setting(0, "text", "caption")
  recording.macro.make_setting(1, "file", "path")

  var targets = recording.targets(1, [2, 3]).map(objects => Target { objects })
  targets[0].settings = Map.of_pairs([("caption", "Valve"), ("path", "valve.png")])
  targets[1].settings["path"] = "spare.png"

  var printer = Printer {}
  var replay = Replay.with_settings(Library.of([recording.macro]), "publish", targets)
  _ = printer.run_replay(edit replay)
}
```
It prints:
```
label 2 with text Valve
export 2 with file valve.png
label 3 with text Pump
export 3 with file spare.png
```
- A replay that's run whole hands every command to `apply_with_values`, unless your host has `apply_with_others`. If your host has only `apply`, a command with values fails its target.
- If a target gives a setting that the macro lacks, the replay doesn't start, and `:unknown_setting` names the first such target and the setting.
- A call's values go to the called macro's settings of those names. The rest take that macro's own defaults, even if the caller has settings of the same names. So when the user runs a macro while recording, **report just the settings that they gave**.
- A call that passes a setting counts as giving it. So **joining another value to that setting may change what the caller does**, even for a target that gives nothing: the value now gets what the call passes. `define` accepts that save.
- You can add to a called macro's settings, reorder them or change a default. Renaming objects and removing steps leave settings alone.
- In JSON they look like `"settings":{"caption":"Pump"}` and `"values":{"text":{"setting":"caption"},"tip":{"fixed":"Pump"}}`. Both are always written, and either may be missing, so older macros still load.

## What's proved
These are proved with Int for `Id`, and Int or the demo's type for `Action`. They're about calls that return, and they take the host's reports and answers at their word.

**Recording** (the rules are in src/recording_rules.stet)
- An undo takes the latest command that can be undone off the recorder's list of reports. The only others that go are the later commands that were found to use an object which it made, and it returns just those. Finding them is only tested.
- If that undo changed no identifier, a redo right after it restores the list, in order.
- Each report becomes a step, in order and with just its values, all fixed. Only scratch work is left out: a plain command with no other effects, which made or changed only scratch objects. A scratch object is one that was made while recording and ended up deleted, and that no step which stays made, used or deleted.
- Each step names the objects that its report used, even if an identifier was reused. An object that was made while recording goes by the name that its own step gave it, and only an outside one goes by a parameter.
- No object that was reported as `created` or `also_created` becomes an input.
- The macro's results are the objects that were listed as `created`, apart from any that ended up deleted or whose identifier a later report gave out again.
- A recorded macro passes `check_wiring`. Making one never panics, and it's only refused if the step that's named uses an object that wasn't handed back.
- An input is listed as `gone` exactly if the last report to change it deleted it, or a report made a new object with its identifier. A call that only hands it back makes none.
- `targets` puts each object in place of the original, and keeps the other inputs. For an original that's an input, it fails exactly if one of the others is listed as `gone`, and names the first.

The rules on steps, inputs and results are proved for `Recording.of`, which takes a list of reports. That `recorder.recording` gives it the right list is only tested. **Once an undo has changed an identifier**, the recorder has to rewrite that list, so it isn't proved that steps name the right objects, or that `inputs` and `gone` are right. It may also refuse with `UnclearObject`, which is only tested.

**Editing**
- `check_wiring` passes exactly if each object exists before it's used, no two share a name, and the macro has each setting that a value refers to.
- `rename_object` changes that name everywhere, and nothing else. It fails exactly if that would merge two objects.
- `remove_with_dependents` removes just the step, the steps that need it directly or through others, and the results that only they created. A step doesn't need it for a name that a parameter or an earlier step that stays supplies.
- Renaming an object or removing a step leaves a well wired macro well wired, and its settings as they were.
- `make_setting` changes just that value and that setting, and fails exactly for the two reasons above. `remove_setting` changes just that setting and the values that referred to it, and nothing if there's no such setting. After either, a well wired macro is still well wired, and each value comes to the same text if the macro is given no settings.
- Every macro in a library is well wired, and each call has the right number of parameters and results for a macro that's there, and passes only settings that it has. No chain of calls leads back to the macro that it started from.
- If a macro has a caller, no `define` moves a name to another position among its parameters, or among its results. That the names keep their meaning isn't checked. If you record a macro again and touch its objects in another order, `input1` stands for another of them, and the save is accepted.
- A `define`, `remove`, `rename_object` or `make_setting` that fails changes nothing.
- A `define` or `remove` that succeeds saves or removes that macro and changes no other. `Library.of` keeps each macro that it's given, and `macros()` returns them all. That sorting the macros leaves none out is checked on every call, with a panic.

**Replaying**, whatever the host answers and whenever it cancels or retries (the laws are in src/*_law.stet)
- A target is handed the commands of its macro and of those that it calls, each once and in order, and the commit comes only after the last. Each identifier in a command or in the results is exactly the one that its name stands for in that call. src/meaning.stet defines this as a plain recursion.
- Each such identifier was answered as `created` since that target's savepoint, or is one of the target's own that no applied target has made. Here and below, a command's other objects count as made.
- A command gets just its step's values. Each is the fixed text, or what its own target or call gave for that setting, or else its own macro's default.
- No command is handed an object whose identifier the target has since given to a newer one. The command is held back with `:object_gone` instead, and only then.
- If a command fails or is held back, the failure's `path` is that command's step, after the calls that led to it. Any other failure has no path.
- Commands are handed out only under a savepoint. After a command or a commit fails, the next request is a rollback, and after a rollback fails there are no more. A replay doesn't end with a savepoint unresolved, unless its rollback failed.
- A target is only rolled back after a failure, a cancel or a command that's held back, or if an applied target has made one of its identifiers.
- A target is only skipped after a cancel, a failed rollback, or a failure under `:stop`. After any of those, no target is begun unless a retry is accepted.
- When a replay or a retry ends, every target has an outcome, in order. It's `:applied` exactly if its commit succeeded, and `:rollback_failed` exactly if its rollback failed.
- A retry goes through just the targets that aren't applied, in order and under their original positions, with the objects, settings and macros that the replay started with.
- Once a target's commit has succeeded, that replay hands out no more requests for it, and its outcome never changes or goes missing. A copy that you make yourself is another replay, and neither knows what the other does.
- A retry is refused exactly if the replay or its latest retry isn't over, or a rollback failed. The refusal says which, and changes nothing.
- `Replay.new` accepts any macro in the library with targets of the right size. So does `with_settings`, exactly if they give only settings that the macro has. `next`, `succeeded` and `failed` never panic if they're called in turn, nor does `retry` at any time, and `next` never loops forever.

These laws are about identifiers, since a replay isn't told what a command deletes, or what the user does before a retry. A step that uses a deleted object is still handed out if the replay hasn't seen its identifier reused, so fail it. And a macro that lists a deleted object as a result hands back its old identifier.

Calling `next` or answering out of turn is checked at run time, and panics. So does removing a step that isn't there.

## What's only tested
- That recording and then replaying gives the document that the user would have made by hand. Undoing, making the macro and replaying it are proved separately, and no proof joins them up or knows what a command does. Generated sessions in a small editor, with undos, failures and calls three deep, are replayed and compared with doing the same by hand (tests/sessions.tests). They also have to come out the same whether or not the editor reuses identifiers, even on targets that overlap or are retried.
- That changed identifiers don't change the macro, so that no undo makes an input of an object that was made while recording, and that `inputs`, `gone` and `targets` follow them. So is the order after several undos and redos. Random histories with exports, in an editor that hands out any free identifier, are compared with the same ones in serial numbers (tests/histories.tests). They have guides, objects that are taken along, and undos of deletes from before the recording, after which `UnclearObject` has to name the right step. They leave out the cases that the section on recording warns of, those in which a command's rebuilt and deleted objects share an identifier, and any other command from before the recording.
- That *all* scratch work is dropped, the order of a recorded macro's parameters and results, that none is listed twice, and that a refusal names the first step that would stay and the right macro. Random reports are compared with a plain version (tests/recordings.tests).
- That a library accepts every sound change, and that a refusal gives a true reason. Random macros with parameters and results are compared with a plain list (tests/libraries.tests).
- That `run_replay` and `finish_replay` pass each request and answer on faithfully, and a failure's `cause`. Random calls up to five deep, with each kind of failure and several retries, are compared with a plain interpreter (tests/nested.tests). Answers with other objects are in tests/other_objects.tests.
- That running a replay whole leaves your own replay knowing what was done, so that no mix of whole runs, driving by hand, cancels and retries applies a target twice (tests/whole_runs.tests).
- That a whole replay without settings is the same after making or removing a setting of its macro. The proof is about one macro's values. Random macros with calls are replayed after each edit (tests/edits.tests).
- Which target and setting a replay's refusal names, JSON, and the messages.
- Size: 300,000 reports, calls nested 100,000 deep, and 100,000 recorded calls, changed identifiers, labels taken along, objects in doubt, other objects, left-out exports, removed steps, gone inputs, settings, targets or retried targets each take about a second or less (test/large.stet). An undo or a redo goes through every export that it passes over. A pair may go through every object that has had its old identifier. Each retry goes through the whole list of outcomes. Replacing or removing a macro checks the whole library again.

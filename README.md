# macros
This package lets the user of an editor do something once by hand, and then have it repeated on other objects. Having built one labeled box, they can have the same nine steps done to forty more shapes.

Your program, the *host*, sends the package a *report* of each command, with the identifiers of the objects that it used and created. The package leaves out what the user undid or abandoned, and makes a *macro* of the rest. The outside objects that the commands used are the recording's *inputs*, and each becomes a *parameter* of the macro. The objects that the commands created and kept are its *results*.

A *replay* runs the macro on a list of *targets*. A target has one object for each parameter. The replay hands you the commands one at a time, with that target's identifiers filled in. It asks you for a savepoint before each target, and for a rollback if the target fails.

## A first example
Add the package with `stet add DIR my/macros`, where DIR is this folder. You choose two types. `Id` identifies your objects, and has to be a `Key`. `Action` is a command without its identifiers.

```stet
import my/macros { Host, HostError, Library, Recorder, Replay, Report }

type Action = draw_box | fill(Text)
type Canvas { objects: List<Text>, savepoint: List<Text> = [] }

Canvas is Host {
  Action = Action
  Id = Int

  fn begin(edit self) { @savepoint = @objects }
  fn commit(edit self) { @savepoint.clear() }
  fn roll_back(edit self) { @objects = @savepoint }

  // Runs a command, and returns the objects that it created.
  fn apply(edit self, action: Action, used: [Int]) -> List<Int> {
    object = @objects.get(used[0]) else fail HostError { reason: "no such object" }
    match action {
      :draw_box => {
        @objects.push("box around {object}")
        [@objects.size - 1]
      }
      :fill(color) => {
        @objects[used[0]] = "{color} {object}"
        []
      }
    }
  }
}

fn main() {
  var canvas = Canvas { objects: ["pump", "valve", "tank"] }

  // The user draws a box around the pump, and fills it.
  var recorder = Recorder<Action, Int>.new()
  box = canvas.apply(:draw_box, [0])
  recorder.record(Report { operation: :command(:draw_box), used: [0], created: box })
  _ = canvas.apply(:fill("blue"), box)
  recorder.record(Report { operation: :command(:fill("blue")), used: box })

  recording = recorder.recording("boxed")
  library = Library.of([recording.macro])

  // The same is done with objects 1, 99 and 2 in place of object 0.
  var replay = Replay.new(library, "boxed", recording.targets(0, [1, 99, 2]))
  for outcome in canvas.run_replay(edit replay) {
    match outcome {
      :applied(results) => Console.print(canvas.objects[results[0]])
      :failed(failure) => Console.print("rolled back: {failure}")
      :rollback_failed(_, reason) => Console.print("left half done: {reason}")
      :skipped => Console.print("not tried")
    }
  }
}
```
It prints:
```
blue box around valve
rolled back: step 1 of boxed: no such object
blue box around tank
```
demo/main.stet goes further, with an undo, edits, a macro that calls another, forty targets with captions of their own, and a retry. Before you write a real host, read [What a host must do](#what-a-host-must-do) and [Limits](#limits).

## Recording
Make a `Recorder`, and tell it what the user does.

| Call | When to use it |
|-|-|
| `recorder.record(report)` | A command succeeded, or the user ran a macro. |
| `recorder.record_without_undo(operation, used, values)` | The user ran a command that isn't on your undo stack, and that only reads its objects. This page calls any such command an *export*. You can leave `values` out. |
| `recorder.undo()`, `recorder.redo()` | The user undid or redid one command. |
| `recorder.undo([(10, 20)])` | An undo brought objects back under new identifiers. Each *pair* has an object's old identifier and its new one. |

At any time, `recorder.recording(name)` returns the `macro` so far, and its `inputs` under their latest identifiers. It fails if a step [couldn't be replayed on the right object](#when-a-recording-is-refused).

`recording.targets(original, objects)` then makes a target for each object, in which it takes the place of one input. The targets share the other inputs, such as a layer. They can't share one that's *gone*, which means that the recording left it deleted or that its identifier went to another object. `targets` then fails with `SharedInputGone`, which names the first such parameter, and `recording.gone` has the positions of them all. The input that's being replaced may be gone.

If your reports list what they `deleted`, the macro also leaves out *scratch work*, which is work on objects that were made and deleted again without affecting any other. A command is assumed to change all that it uses, apart from what it lists as `only_read`.

An undo passes over exports, and recording one doesn't prevent a redo. But if the undone command made an object that an export used, that export is left out too, until a redo. A redo restores the order as it was, unless an export was recorded since the undo. Then what's redone goes at the end.

## Replaying
Put the macro in a `Library`, along with any that it calls, and start with `Replay.new(library, name, targets)`. A target that fails is rolled back, and the others go on. Pass `on_failure: :stop` to skip them instead. They're always skipped if a rollback fails. A replay keeps the macros that it started with, even if you edit them.

If your host implements `Host`, as in the example, `host.run_replay(edit replay)` runs the replay whole, and returns an outcome for each target. `host.finish_replay(edit replay)` does the same, and leaves you to read `replay.outcomes`.

To show progress, wait for a server or offer a Cancel button, drive the replay yourself. Call `replay.next()` until it returns none, and answer each request with `replay.succeeded()` or `replay.failed(reason)`. `replay.outcomes` gains an entry as each target ends.

| Request | What you do |
|-|-|
| `:begin(target)` | Set a savepoint. |
| `:apply(command)` | Run `command.action` on `command.used` with `command.values`, and answer `succeeded(created)`. |
| `:commit` | Keep the changes, and release the savepoint. |
| `:roll_back` | Go back to the savepoint, and release it. |

`replay.cancel()` has the current target rolled back, and skips the rest.

Targets may share objects, and you may reuse the identifier of an object that's been deleted. If an applied target has made an object with an identifier that another target lists, the other fails with `:input_gone` before any of its commands is run. If a target's own command takes the identifier of an object that a later step uses, that step fails with `:object_gone`.

### Retrying
Once a replay is over, `replay.retry()` starts it again on just the targets that failed or were skipped. Run it or drive it as before. You can retry as often as you like.

- Each target keeps its position, and the macros and `on_failure` are those that the replay started with.
- Each target shows its previous outcome until it has a new one, so follow a retry's progress by its requests.
- An earlier cancel doesn't carry over. If the retry is canceled or stops, the targets that it had left to try are `:skipped`, even if they had failed before.
- The check for `:input_gone` counts every applied target, even one that's later in the list.
- `retry` fails with `:not_over` while the replay or its latest retry is under way. After that, it fails with `:rollback_failed(target)` if a rollback failed.

### Values for each target
An action is the same for every target. So report what may differ, such as a label's text or a file's name, as named `values`. A recorded step keeps them as `:fixed(text)`, until `make_setting` has one refer to a *setting* of the macro. If you start with `Replay.with_settings`, each target may give its own text for a setting, and otherwise gets the default. A `Host` receives the values in `apply_with_values`.

```stet
import my/macros { Host, Library, Recorder, Replay, Report, Target }

type Printer {}

Printer is Host {
  Action = Text
  Id = Int

  fn begin(edit self) {}
  fn commit(edit self) {}
  fn roll_back(edit self) {}

  fn apply(edit self, action: Text, used: [Int]) -> List<Int> {
    @apply_with_values(action, used, Map())
  }

  fn apply_with_values(edit self, action: Text, used: [Int], values: Map<Text, Text>) -> List<Int> {
    for name, text in values { Console.print("{action} {used[0]} with {name} {text}") }
    []
  }
}

fn main() {
  var recorder = Recorder<Text, Int>.new()
  values = Map<Text, Text>.of_pairs([("text", "Pump")])
  recorder.record(Report { operation: :command("label"), values, used: [1] })
  recorder.record_without_undo(:command("export"), [1], Map.of_pairs([("file", "pump.png")]))

  var recording = recorder.recording("publish")
  recording.macro.make_setting(0, "text", "caption")
  recording.macro.make_setting(1, "file", "path")

  var targets = recording.targets(1, [2, 3]).map(objects => Target { objects })
  targets[0].settings = Map.of_pairs([("caption", "Valve"), ("path", "valve.png")])
  targets[1].settings["path"] = "spare.png"

  var printer = Printer {}
  var replay = Replay.with_settings(Library.of([recording.macro]), "publish", targets)
  _ = printer.run_replay(edit replay)
}
```
It prints:
```
label 2 with text Valve
export 2 with file valve.png
label 3 with text Pump
export 3 with file spare.png
```
If a target gives a setting that the macro lacks, the replay doesn't start, and fails with `:unknown_setting`. When one macro calls another, the call's values go to the called macro's settings of those names. Its other settings take their own defaults, even if the caller has settings of the same names.

## Editing and saving
A `Macro` is plain data, with `parameters`, `settings`, `steps` and `results`, and its objects have names such as `input1` and `object2`. You can insert, move or change steps as in any list. A step's `operation` is `:command(action)`, or `:call(name)` to run another macro.

| Call | What it does |
|-|-|
| `macro.rename_object(from, to)` | It renames an object wherever it appears, and fails if that would merge two objects. |
| `macro.remove_with_dependents(position)` | It removes a step, with the steps and results that need what it created, and returns the steps' positions. They stay if a parameter or an earlier step that stays supplies the same name, so you can take out a pasted copy. |
| `macro.make_setting(position, value, setting)` | It has one fixed value of a step refer to a setting, and makes its text the default. It fails if the step has no such fixed value, or the setting already has another default. |
| `macro.remove_setting(setting)` | It fixes each value that referred to the setting at the default, or returns false if there's no such setting. |
| `macro.check_wiring()` | It fails if an object is used before it exists, two share a name, or a value refers to a setting that the macro lacks. A macro that passes is *well wired*. |
| `library.define(macro)`, `remove(name)` | They add, replace or remove a macro. They refuse bad wiring, a cycle, a call that's left without a matching macro, and one that passes a setting which its macro lacks. |
| `library.get(name)`, `macros()` | They return macros to show, edit or save. |
| `Library.new()`, `Library.of(macros)` | They make a library. `of` takes macros in any order, so use it to load them, or to change a macro and its callers together. |

Calls pass objects by position. So if a macro has a caller, `define` refuses with `:reordered` to move the name of one of its parameters or results to another position. You may give one a new name. You may also add settings, reorder them or change a default.

A macro is `Json` if your `Action` is. Settings and values look like `"settings":{"caption":"Pump"}` and `"values":{"text":{"setting":"caption"},"tip":{"fixed":"Pump"}}`. Both are always written, and either may be missing, so older macros still load.

## What a host must do
The package never sees your document, so it takes your reports and answers at their word.

**When you report a command**
- Keep identifiers out of the `Action`, since a replay replaces only those in the report's lists.
- Make each `record` one entry on your undo stack. If that doesn't suit you, keep the list of reports yourself, and call `Recording.of(name, reports)`.
- List a command's object as `created` only if it's new, and not if it was changed in place.
- Report every object that was made, as `created` if later steps may use it and otherwise as `also_created`. One that's in both lists counts as created. One that's in neither is taken for an outside object, and a replay would work on the recording's own.
- List all that a command `deleted`, if you can. That includes what it *takes along*, such as a label that goes when its valve is deleted.
- If you report deletions, set `has_other_effects` on a command such as cut, or it may be dropped as scratch work.

**When the user runs a macro while recording**
- Send one report with `:call(name)`, its inputs as `used` and its results as `created`. Its `values` are just the settings that the user gave.
- List every other object that it made as `also_created`, including those of the macros that it calls. An outcome has only the results, so collect the identifiers as you run the commands.
- List a *guide*, which is an object that the call made and deleted again, as both `also_created` and `deleted`. No undo or redo brings it back. List an identifier once for each object that had it.
- If a call replaces its input and keeps the identifier, list that as `deleted` or `also_created` too. Otherwise the call is taken to have handed the same object back.

**When the user undoes or redoes**
- Give `undo` a pair for each object that came back under a new identifier, or it's taken for an outside object. Use the new identifiers in later reports. The pairs count all at once, so two objects may trade identifiers.
- Tell the user of the exports that `undo` returns, since they've been left out of the macro.
- Call `record` again if `redo` fails. Call it in place of `redo` if your redo gives a command's objects other identifiers than they had last. That doesn't bring back the exports that were left out.

**When you replay**
- Answer each request before you ask for the next, or the call panics. After a cancel, keep answering until `next` returns none.
- Answer a command with the objects that it created, in the same order as in its report.
- Answer with any other objects that it made too, by `succeeded(created, also_created)`. They count toward `:input_gone` and `:object_gone`, but no step gets them, and they aren't results.
- Give a `Host` the method `apply_with_values` if commands have values, or each such command fails its target. Give it `apply_with_others`, which returns a `Made { created, also_created }`, if they make other objects. The last of these that it has gets every command.
- Fail a command whose object has been deleted. The replay isn't told what commands delete.
- Restore the document in a rollback, with the same identifiers as before. A replay can't be told of new ones, so later targets and retries would get the wrong objects. You also have to restore it if you drop a replay partway.
- Start a new replay in place of a retry if the user has undone an applied target, or if a new object has taken an identifier that a target lists. The replay isn't told what happens in between.

**When you load a macro**
- Use `json.decode_strict`, which catches a misspelled field. `json.decode` skips one, so `"step"` for `"steps"` would load as an empty macro.

## Limits
### When a recording is refused
`recorder.recording` has two refusals. Each has a `step`, which is the position of the first report at fault in `recorder.kept`. That list has every report that no undo took out, including exports and scratch work. Undone steps and scratch work cause neither. The recorder is unchanged, so the user can undo that step and go on. An export can't be undone, so that may take a new recording.

- `NotAResult` means that a step uses an object that was only listed as `also_created`, even just to read it. Its `callee` is the macro that would need the object among its results. A step may still list such an object as `deleted`, if it doesn't use it.
- `UnclearObject` means that a step uses an object that's *in doubt*. That happens if one undo gave the object a new identifier, and the undo of a command from before the recording then has that as a pair's old identifier while the object still has it. The pair could mean that object, or one that the recorder never saw. Steps that were reported before the second undo are refused, even if the macro would have been right.

### Objects that the recorder can confuse
These only arise if your editor reuses identifiers. There's no warning, and a replay may then work on the wrong object, even the recording's own.

If several objects had a pair's old identifier last, the pair means the first of these:
1. It means one that the undone command deleted, or else one that it used.
2. It means the latest one that lost the identifier to an undo without being reported as deleted, such as a label that was taken along. As the one exception, an outside object that was gone before the undone command ran is never chosen over one that was made while recording.
3. It means the one that has the identifier now.

That can be the wrong object, and some reports are unclear too:
- If an undo rebuilds an object that the command used, and brings back a deleted one with the same old identifier, a pair can't say which it means. The two can be confused.
- Say that a label was taken along, a tank came back with its identifier, and a later command takes the tank along too. When that's undone, the tank's pair is taken for the label's.
- An object that was taken along loses to one that the same command listed, if both had the identifier. If no report ever mentioned it, its pair is taken for whatever has its identifier now.
- If a call lists such an object's identifier as both made and deleted, the recorder may not be able to tell a guide from a replacement.
- If a command from before the recording replaced an object and kept its identifier, and the user undoes or redoes it, the old object and the new one can be confused.
- Only an object that an undo gave a new identifier is ever put in doubt. If commands from before the recording reused any other object's identifier, a pair can still be taken for it. What those commands delete when they're redone counts as taken along.

### Exports
- A replayed export doesn't show work that was undone after it. After box, fill, export and undo, the user's file has a filled box, and a replay's has a blank one.
- If the user exports an object and then undoes the command that made it before the recording began, the export stays, with that object as an input. Another outside object that comes back with its identifier may be confused with it.
- A target that fails may have exported already, since a rollback only restores what your savepoint covers. A retry then exports again.

### Macros that call others
- Recording a called macro again can swap a caller's objects. Parameters are named in order of first use, so if the user touches the objects in another order, `input1` stands for another of them, and the save is accepted.
- Reordering a macro can swap them too, while only an unsaved recording calls it. A recording doesn't count as a caller until it's in the library.
- A parameter or a result that's renamed and moved in one save isn't noticed.
- Joining a value to a setting that a caller passes may change what the caller does, since the value now gets what's passed. `define` accepts that save.

### Replays
- Under `:stop`, a retry never gets past `:input_gone`. That target fails again each time, so the ones after it need a new replay.
- Targets that you write by hand aren't checked for inputs that the recording left gone.
- A macro that lists a deleted object as a result is still applied, and hands back its old identifier.

## What's proved
The proofs use Int for `Id`, and Int or the demo's type for `Action`. They're about calls that return, and they take the host's reports and answers at their word.

**Undoing** (src/recorder.stet and src/undo_law.stet)
- An undo takes the latest command that can be undone off the list of reports. The only others that go are the later ones that were found to use an object which it made, and it returns just those. Finding them is only tested.
- If that undo had no pairs, a redo right after it restores the list, in order.

**Making a macro** (src/recording_rules.stet and src/targets.stet)
- Each report becomes a step, in order and with just its values, all fixed. Only scratch work is left out: a plain command with no other effects, which made or changed only objects that were made while recording, ended up deleted, and that no step which stays made, used or deleted.
- Each step names the objects that its report used, even if an identifier was reused. No object that was reported as made becomes an input.
- The results are the objects that were listed as `created`, apart from any that ended up deleted or whose identifier a later report gave out again.
- The macro is well wired. Making it never panics, and it's only refused if the step that's named uses an object that was only `also_created`.
- An input is listed as `gone` exactly if the last report to change it deleted it, or a report made a new object with its identifier. A call that only hands it back makes none.
- `targets` puts each object in place of the original, and keeps the other inputs. It fails exactly if the original isn't an input, or one of the others is listed as `gone`, and then names the first of those.

All but the last are proved for `Recording.of`, which takes a list of reports. That `recorder.recording` gives it the right list is only tested. Once an undo has come with a pair, the recorder rewrites that list, so the steps' objects, `inputs`, `gone` and `UnclearObject` are then only tested too.

**Editing** (src/definition.stet, src/settings.stet and src/library.stet)
- The five calls on a macro in the table above do just what it says, and fail exactly when it says. Removing a step that isn't there panics.
- Each of those edits leaves a well wired macro well wired. Renaming an object or removing a step leaves its settings alone. After making or removing a setting, each value comes to the same text as before if no settings are given.
- Every macro in a library is well wired. Each call has the right number of parameters and results for a macro that's there, and passes only settings that it has. No macro calls itself, directly or through others.
- If a macro has a caller, no `define` moves a name among its parameters, or among its results. That the names keep their meaning isn't checked.
- A `define`, `remove`, `rename_object` or `make_setting` that fails changes nothing. A `define` or `remove` that succeeds saves or removes that macro, and changes no other.
- `Library.of` keeps each macro that it's given, and `macros()` returns them all. That sorting the macros leaves none out is checked on every call, with a panic.

**Replaying** (src/order_law.stet, src/savepoint_law.stet and src/retry_law.stet)

These hold whatever the host answers, and whenever it cancels or retries.
- A target is handed the commands of its macro and of those that it calls, each once and in order, and the commit comes only after the last. Each identifier in a command or in the results is the one that its name stands for in that call. src/meaning.stet defines this as a plain recursion.
- So each such identifier is one of the target's own, or was answered as `created` since its savepoint. A target gets no command and no commit if an applied one has made an object with one of its identifiers.
- A command gets just its step's values. Each is the fixed text, or what its own target or call gave for that setting, or else its own macro's default.
- No command is handed an object whose identifier the target has since given to a newer one. The command is held back with `:object_gone` instead, and only then.
- If a command fails or is held back, the failure's `path` is its step, after the calls that led to it. Any other failure has no path.
- Commands are handed out only under a savepoint. After a command or a commit fails, the next request is a rollback, and after a rollback fails there are no more. Otherwise a replay never ends with a savepoint open.
- A target is only rolled back after a failure, a cancel, or an object's loss of its identifier as above. It's only skipped after a cancel, a failed rollback, or a failure under `:stop`. After any of those three, no target is begun unless a retry is accepted.
- When a replay or a retry ends, every target has an outcome, in order. It's `:applied` exactly if its commit succeeded, and `:rollback_failed` exactly if its rollback failed.
- Once a target is applied, it gets no more requests, and its outcome never changes. A copy of a replay is another replay, and neither knows what the other does.
- A retry goes through just the targets that aren't applied, in order, with the objects, settings and macros that the replay started with. It's refused exactly for the two reasons above, and then changes nothing.
- A replay starts exactly if its macro is in the library, and each target has the right number of objects and gives only settings that the macro has. `next`, `succeeded` and `failed` never panic if they're called in turn, nor does `retry` at any time, and `next` never loops forever.

## What's only tested
- Recording and then replaying gives the document that the user would have made by hand. No proof joins the parts up, or knows what a command does. tests/sessions.tests compares the two for generated sessions in a small editor, with and without reused identifiers.
- Changed identifiers don't change the macro, `inputs`, `gone` and `targets` follow them, and `UnclearObject` names the right step. The order is also right after several undos and redos. tests/histories.tests compares random histories with the same ones in numbers that never change. They leave out the confusions under Limits, and their only commands from before the recording are deletes.
- *All* scratch work is dropped, parameters and results are in order with none listed twice, and `NotAResult` names the first step and the right macro. tests/recordings.tests compares random reports with a plain version.
- A library accepts every sound change, and a refusal gives a true reason (tests/libraries.tests).
- `run_replay` and `finish_replay` pass each request and answer on faithfully, and a failure has the right `cause` (tests/nested.tests and tests/other_objects.tests). No mix of whole runs, driving by hand, cancels and retries applies a target twice (tests/whole_runs.tests).
- A whole replay without settings is the same after making or removing a setting of its macro (tests/edits.tests).
- Macros survive JSON, the messages are right, and a replay's refusal names the right target and setting.
- Large jobs are quick. In test/large.stet, 300,000 reports, calls nested 100,000 deep, and 100,000 targets, undos or settings each take about a second or less. But an undo or a redo goes through every export that it passes over, and a pair may go through every object that has had its old identifier. Each retry goes through all the outcomes, and replacing or removing a macro checks the whole library again.

// A host shows these to its user, so they count steps and targets from 1.

import macros {
  Cause, Failure, Library, LibraryError, Macro, NotAResult, Replay, RetryError, SettingError,
  SharedInputGone, StartError, Target,
}
import ./reports { command, recorded }

fn library_message(error: LibraryError) -> Text { "{error}" }

test library_message {
  :bad_wiring("m", :used_before_created(0, "x")) => "in m, step 1 uses x, which doesn't exist yet"
  :bad_wiring("m", :unknown_result("x"))         => "in m, the result x is never created"
  :bad_wiring("m", :duplicate_name("x"))         => "in m, two objects are named x"
  :bad_wiring("m", :unknown_setting(0, "x"))     => "in m, step 1 refers to x, which isn't a setting"
  :duplicate_macro("m")                          => "two macros are named m"
  :missing_macro("m", 1, "n")                    => "step 2 of m needs the macro n"
  :mismatched_call("m", 1, "n")                  => "step 2 of m doesn't match the parameters and results of n"
  :missing_setting("m", 1, "n", "x")             => "step 2 of m passes x, which isn't a setting of n"
  :reordered("m", 1, "n")                        => "step 2 of m relies on the order of the parameters and results of n"
}

fn setting_message(error: SettingError) -> Text { "{error}" }

test setting_message {
  :no_fixed_value(1, "tip")  => "step 2 has no fixed value named tip"
  :different_default("path") => "the setting path already has a different default"
}

fn recording_message(step: Int, callee: Text?) -> Text { "{NotAResult { step, callee }}" }

test recording_message {
  1, "tag" => "step 2 uses an object made by tag, so the object has to be among that macro's results"
  1, none  => "step 2 uses an object that an earlier command made but didn't hand back"
}

expect "{SharedInputGone { parameter: "cutter" }}"
  == "the targets can't share cutter, which was deleted or replaced"

fn start_message(error: StartError) -> Text { "{error}" }

test start_message {
  :unknown_macro("m")         => "there's no macro named m"
  :wrong_input_count(0, 2, 1) => "target 1 has 1 object instead of 2"
  :unknown_setting(2, "size") => "target 3 gives size, which isn't a setting"
}

fn retry_message(error: RetryError) -> Text { "{error}" }

test retry_message {
  :not_over           => "the replay isn't over yet"
  :rollback_failed(1) => "target 2 couldn't be rolled back"
}

fn failure_message(cause: Cause) -> Text { "{Failure { cause }}" }

test failure_message {
  :begin_failed("busy")      => "couldn't set a savepoint: busy"
  :input_gone("cutter")      => "an earlier target deleted or replaced the object for cutter"
  :object_gone               => "one of its objects was deleted or replaced"
  :wrong_created_count(1, 2) => "created 2 objects instead of 1"
  :commit_failed("full")     => "couldn't commit: full"
  :canceled                  => "canceled"
}

test "a redo with no undo, and targets for an object that wasn't used, say why they fail" {
  var recorder = recorded([command("fill", [1])])
  expect recorder.redo() fails error
    and "{error}" == "the recorder didn't see that command being undone"
  expect recorder.recording("m").targets(9, [2]) fails refusal
    and "{refusal}" == "the recording didn't use that object"
}

test "a replay's refusal is about the first bad target, and its objects before its settings" {
  library = Library.of([Macro<Text> { name: "m", parameters: ["shape"] }])
  settings = Map<Text, Text>.of_pairs([("size", "9")])
  both: List<Target<Int>> = [Target { objects: [1], settings }, Target { objects: [2, 3] }]
  expect Replay.with_settings(library, "m", both) fails first
    and "{first}" == "target 1 gives size, which isn't a setting"
  expect Replay.with_settings(library, "m", [Target<Int> { objects: [2, 3], settings }]) fails only
    and "{only}" == "target 1 has 2 objects instead of 1"
}

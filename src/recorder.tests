// Plays a string of keys, in which < is an undo, > is a redo and a letter is a command.
fn typed(keys: Str) -> Text {
  var recorder = Recorder<Char, Int>.new()
  for key in keys.chars {
    match key {
      '<' => recorder.undo()
      '>' => recorder.redo()
      else => recorder.record(Report { operation: :command(key) })
    }
  }

  var actions = ""
  for step in recorder.recording("m").macro.steps {
    if step.operation is :command(key) { actions.push_char(key) }
  }

  actions
}

test typed {
  ""         => ""
  "abc"      => "abc"
  "abc<<"    => "a"
  "abc<<>"   => "ab"
  "abc<<>>"  => "abc"
  "abc<<d"   => "ad"
  "<<a"      => "a"
  "ab<<<>"   => ""
  "ab<<<>>"  => "a"
  "ab<<<c<>" => "c"
}

test "a redo needs an undo that the recorder saw" {
  expect typed(each(">", "a>", "a<>>", "ab<c>", "<a>", "<>>")) fails NothingToRedo {}
}

test "an object that only an undone step used isn't a parameter" {
  var recorder = Recorder<Text, Int>.new()
  recorder.record(Report { operation: :command("box"), used: [1], created: [10] })
  recorder.undo()
  recorder.record(Report { operation: :command("circle"), used: [2], created: [10] })
  recording = recorder.recording("m")
  expect recording.inputs == [2] and recording.macro.results == ["object1"]
}

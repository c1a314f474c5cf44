// Both macros have objects named "shape" and "box", to show that their names are kept apart.
fn samples() -> Library<Text> {
  Library.of([
    Macro {
      name: "frame",
      parameters: ["shape"],
      steps: [
        Step { operation: :command("box"), used: ["shape"], created: ["box", "shadow"] },
        Step { operation: :command("align"), used: ["shadow", "shape"] },
      ],
      results: ["box"],
    },
    Macro { name: "swap", parameters: ["a", "b"], results: ["b", "a"] },
    Macro {
      name: "double",
      parameters: ["shape"],
      steps: [
        Step { operation: :call("frame"), used: ["shape"], created: ["inner"] },
        Step { operation: :call("frame"), used: ["inner"], created: ["box"] },
        Step { operation: :call("swap"), used: ["shape", "box"], created: ["first", "second"] },
        Step { operation: :command("link"), used: ["first", "second", "inner"] },
      ],
      results: ["box", "shape"],
    },
  ])
}

// Numbers new objects from 100.
fn transcript(library: Library<Text>, name: Str, target: [Int]) -> List<Text> {
  macro = library.get(name) else return ["no macro named {name}"]
  var walk = Walk.new(macro, target), lines = List<Text>(), next_id = 100
  loop {
    match walk.advance(library) {
      :command(command) => {
        path = walk.path().map(place => "{place.macro}.{place.step}").join("/")
        lines.push("{path} {command.action} {command.used}")
        walk.complete_step(library, List.filled_by(command.created_count, i => next_id + i))
        next_id += command.created_count
      }
      :finished(results) => return lines + ["results {results}"]
    }
  }
}

test "each call gets its own objects, and hands its results to its caller" {
  expect transcript(samples(), "double", [7]) == [
    "double.0/frame.0 box [7]",
    "double.0/frame.1 align [101, 7]",
    "double.1/frame.0 box [100]",
    "double.1/frame.1 align [103, 100]",
    "double.3 link [102, 7, 100]",
    "results [102, 7]",
  ]
}

test "a macro may have no commands" {
  expect transcript(samples(), "swap", [1, 2]) == ["results [2, 1]"]
}

test "a caller runs the latest version of a macro" {
  var library = samples()
  library.define(Macro { name: "frame", parameters: ["shape"], results: ["shape"] })
  expect transcript(library, "double", [7]) == ["double.3 link [7, 7, 7]", "results [7, 7]"]
}

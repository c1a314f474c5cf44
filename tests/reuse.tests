// Replays on a host that gives a new object the identifier of one that's gone.

import macros { Failure, Host, HostError, Library, Macro, Made, Place, Replay, Request, Step }
import ./hosts { Journal, drive }
import ./reports { step }

type Sheet { objects: Map<Int, Text>, savepoint: Map<Int, Text> = Map() }

Sheet is Host {
  Action = Text
  Id = Int

  fn begin(edit self) { @savepoint = @objects }
  fn commit(edit self) {}
  fn roll_back(edit self) { @objects = @savepoint }

  // A punch uses up its cutter, and makes an object with the lowest free identifier.
  fn apply(edit self, _action: Text, used: [Int]) -> List<Int> {
    cutter = @objects.swap_remove(used[1]) else fail HostError { reason: "no cutter" }
    shape = @objects.get(used[0]) else fail HostError { reason: "no shape" }
    var id = 0
    while @objects.has(id) { id += 1 }
    @objects[id] = "{shape} minus {cutter}"
    [id]
  }
}

fn sheet_with(objects: [Text]) -> Sheet {
  Sheet { objects: Map.of_pairs(List.filled_by(objects.size, id => (id, objects[id]))) }
}

fn punches(take targets: List<List<Int>>) -> Replay<Text, Int> {
  punch = step("punch", ["shape", "cutter"], ["part"])
  macro = Macro { name: "m", parameters: ["shape", "cutter"], steps: [punch], results: ["part"] }
  Replay.new(Library.of([macro]), "m", targets)
}

test "a finished target's object isn't taken for the input that had its identifier" {
  var sheet = sheet_with(["star", "a", "b", "c"])
  var replay = punches([[1, 0], [2, 0], [3, 0]])
  outcomes = sheet.run_replay(edit replay)
  expect sheet.objects == sheet_with(["a minus star", "a", "b", "c"]).objects

  gone = Failure { cause: :input_gone("cutter") }
  expect outcomes == [:applied([0]), :failed(gone), :failed(gone)]
}

test "a target that's rolled back gives up the identifiers that it took" {
  var replay = punches([[1, 0], [2, 3], [4, 0]])
  _ = replay.next()
  replay.succeeded()
  _ = replay.next()
  replay.succeeded([0])
  expect replay.next() is some(:commit)
  replay.failed("full")

  var sheet = sheet_with(["star", "a", "b", "moon", "c"])
  sheet.savepoint = sheet.objects
  expect sheet.run_replay(edit replay) is [:failed(_), :applied(_), :applied(_)]
  expect sheet.objects == sheet_with(["c minus star", "a", "b", "b minus moon", "c"]).objects
}

test "a retry doesn't take a later target's object for the input that had its identifier" {
  var replay = punches([[1, 0], [2, 0]])
  _ = replay.next()
  replay.failed("busy")

  var sheet = sheet_with(["star", "a", "b"])
  sheet.finish_replay(edit replay)
  for _ in 0..2 {
    replay.retry()
    sheet.finish_replay(edit replay)
    expect replay.outcomes == [:failed(Failure { cause: :input_gone("cutter") }), :applied([0])]
    expect sheet.objects == sheet_with(["b minus star", "a", "b"]).objects
  }
}

test "a step isn't run on an object that a called macro used up" {
  punch = step("punch", ["shape", "cutter"], ["part"])
  call = Step<Text> { operation: :call("once"), used: ["shape", "cutter"] }
  once = Macro { name: "once", parameters: ["shape", "cutter"], steps: [punch] }
  library = Library.of([once, Macro { ..once, name: "twice", steps: [call, call] }])

  var sheet = sheet_with(["star", "a"])
  path: List<Place> = [Place { macro: "twice", step: 1 }, Place { macro: "once", step: 0 }]
  var replay = Replay.new(library, "twice", [[1, 0]])
  expect sheet.run_replay(edit replay) == [:failed(Failure { cause: :object_gone, path })]
  expect sheet.objects == sheet_with(["star", "a"]).objects
}

fn outlining(parameters: [Text]) -> Library<Text> {
  outline = step("outline", ["shape"], ["outline"])
  Library.of([Macro { name: "m", parameters, steps: [outline], results: ["outline"] }])
}

// Drives the replay to its end, gives every new object this identifier, and returns the requests.
fn requests_creating(id: Int, edit replay: Replay<Text, Int>) -> List<Request<Text, Int>> {
  drive(edit replay, (request, _) => {
    count = if request is :apply(command) { command.created_count } else { 0 }
    Made { created: List.filled(count, id) }
  })
}

test "under :stop, a retry never gets past a target whose input is gone" {
  var replay = Replay<Text, Int>.new(outlining(["shape"]), "m", [[1], [1], [2], [3]], :stop)
  _ = requests_creating(1, edit replay)
  outcomes = copy replay.outcomes
  gone = Failure { cause: :input_gone("shape") }
  expect outcomes == [:applied([1]), :failed(gone), :skipped, :skipped]

  for _ in 0..2 {
    replay.retry()
    expect requests_creating(1, edit replay) == [:begin(1), :roll_back]
    expect replay.outcomes == outcomes
  }
}

test "a target fails for an input that's gone, even if no step uses it" {
  var replay = Replay<Text, Int>.new(outlining(["shape", "layer"]), "m", [[1, 9], [2, 1]])
  requests = requests_creating(1, edit replay)
  expect requests is [:begin(0), :apply(_), :commit, :begin(1), :roll_back]
  expect replay.outcomes == [:applied([1]), :failed(Failure { cause: :input_gone("layer") })]
}

test "a macro that deletes its own result is applied, and hands back the old identifier" {
  steps = [step("box", ["shape"], ["box"]), step("delete", ["box"])]
  macro = Macro { name: "m", parameters: ["shape"], steps, results: ["box"] }
  var journal = Journal { next_id: 10 }
  var replay = Replay<Text, Int>.new(Library.of([macro]), "m", [[1]])
  expect journal.run_replay(edit replay) == [:applied([10])]
  expect journal.commands == ["box 1", "delete 10"]
}

// Records generated sessions in a small editor, and compares their replays with doing the same
// things by hand. It uses the package only as another program would.

import macros {
  Host, HostError, Library, Macro, NotAResult, Recorder, Recording, Replay, Report, Step,
}

type Action = draw | duplicate | split | paint(u8) | blend | erase | cut | paste

// An object's look spells out all that has happened to it, so any wrong wiring shows. Looks are
// frozen because each gesture copies the document.
data Document { looks: Map<Int, Frozen<Text>> = Map(), clipboard: Text = "" }

type Editor {
  document: Document = Document {},
  savepoint: Document? = none,
  reuses_ids: Bool,
  next_id: Int = 0,
  commands_run: Int = 0,
  // The command with this number does its work and then fails.
  failing_command: Int? = none,
}

fn Editor.add(edit self, take look: Text) -> Int {
  if @reuses_ids { @next_id = 0 }
  while @document.looks.has(@next_id) { @next_id += 1 }
  id = @next_id
  @next_id += 1
  @document.looks[id] = Frozen.of(look)
  id
}

fn Editor.perform(edit self, action: Action, used: [Int]) -> Report<Action, Int> {
  looks = used.map(id => @document.looks[id].value)
  var report = Report<Action, Int> { operation: :command(action), used }
  match action {
    :draw => report.created = [@add("dot")]
    :duplicate => {
      report.created = [@add("copy({looks[0]})")]
      report.only_read = used
    }
    :split => {
      @document.looks[used[0]] = Frozen.of("rest({looks[0]})")
      report.created = [@add("left({looks[0]})"), @add("right({looks[0]})")]
    }
    :paint(color) => @document.looks[used[0]] = Frozen.of("{color}({looks[0]})")
    :blend => {
      @document.looks[used[0]] = Frozen.of("blend({looks[0]}, {looks[1].first_bytes(60)})")
      if used[0] != used[1] { report.only_read = [used[1]] }
    }
    :erase | :cut => {
      @document.looks.retain((id, _) => id != used[0])
      report.deleted = used
    }
    :paste => report.created = [@add("pasted({@document.clipboard})")]
  }

  if action is :cut {
    @document.clipboard = looks[0]
    report.has_other_effects = true
  }

  report
}

Editor is Host {
  Action = Action
  Id = Int

  fn begin(edit self) {
    expect @savepoint is none
    @savepoint = @document
  }

  fn apply(edit self, action: Action, used: [Int]) -> List<Int> {
    expect @savepoint is not none
    if not used.all(id => @document.looks.has(id)) { fail HostError { reason: "it's gone" } }
    report = @perform(action, used)
    @commands_run += 1
    if @failing_command == @commands_run { fail HostError { reason: "jammed" } }
    report.created
  }

  fn commit(edit self) { expect @savepoint.take() is not none }
  fn roll_back(edit self) { @document = @savepoint.take() else panic("no savepoint") }
}

// Splits an object, and hands back only one of the two pieces.
fn chip_macro() -> Macro<Action> {
  step = Step<Action> { operation: :command(:split), used: ["whole"], created: ["left", "right"] }
  Macro { name: "chip", parameters: ["whole"], steps: [step], results: ["left"] }
}

// Reports a split as a run of that macro.
fn as_chip(split: Report<Action, Int>) -> Report<Action, Int> {
  Report {
    operation: :call("chip"),
    used: split.used,
    created: split.created[..1],
    also_created: split.created[1..],
  }
}

// graft calls sprig, which calls chip. Each keeps some objects back, and they share their names.
fn graft_macros() -> List<Macro<Action>> {
  [
    Macro {
      name: "sprig",
      parameters: ["left"],
      steps: [
        Step { operation: :command(:duplicate), used: ["left"], created: ["whole"] },
        Step { operation: :call("chip"), used: ["whole"], created: ["right"] },
      ],
      results: ["right", "whole"],
    },
    Macro {
      name: "graft",
      parameters: ["whole", "right"],
      steps: [
        Step { operation: :call("sprig"), used: ["right"], created: ["twig", "spare"] },
        Step { operation: :command(:blend), used: ["whole", "twig"] },
        Step { operation: :command(:erase), used: ["spare"] },
        Step { operation: :call("chip"), used: ["whole"], created: ["left"] },
      ],
      results: ["left", "twig"],
    },
  ]
}

// Does graft's work by hand, and reports it as a run of that macro.
fn Editor.graft(edit self, base: Int, donor: Int) -> Report<Action, Int> {
  spare = @perform(:duplicate, [donor]).created
  twigs = @perform(:split, spare).created
  _ = @perform(:blend, [base, twigs[0]])
  _ = @perform(:erase, spare)
  pieces = @perform(:split, [base]).created
  Report {
    operation: :call("graft"),
    used: [base, donor],
    created: [pieces[0], twigs[0]],
    also_created: spare + twigs + pieces,
    deleted: spare,
  }
}

// Paints an object, and hands that same object back twice.
fn polish_macro() -> Macro<Action> {
  step = Step<Action> { operation: :command(:paint(0)), used: ["whole"] }
  Macro { name: "polish", parameters: ["whole"], steps: [step], results: ["whole", "whole"] }
}

// Reports a paint as a run of that macro.
fn as_polish(paint: Report<Action, Int>) -> Report<Action, Int> {
  Report { operation: :call("polish"), used: paint.used, created: paint.used + paint.used }
}

fn library_with(macro: Macro<Action>) -> Library<Action> {
  Library.of(graft_macros() + [chip_macro(), polish_macro(), macro])
}

// The path to each command that a replay hands out, as in "session.2/chip.0".
fn command_paths(macro: Macro<Action>) -> List<Text> {
  var paths = List<Text>()
  for at, step in macro.steps {
    inner: List<Text> = match step.operation {
      :command(_) => [""]
      :call("chip") => ["/chip.0"]
      :call("polish") => ["/polish.0"]
      :call(_) => [
        "/graft.0/sprig.0", "/graft.0/sprig.1/chip.0", "/graft.1", "/graft.2", "/graft.3/chip.0",
      ]
    }

    paths.append(inner.map(path => "{macro.name}.{at}{path}"))
  }

  paths
}

// A Pick chooses among the objects that exist at the time, newest first.
type Pick = Int where 0 <= it <= 3

type Gesture =
  | command(Action, Pick, Pick)
  | chip(Pick)
  | graft(Pick, Pick)
  | polish(Pick)
  | undo
  | redo

data Version { document: Document, objects: List<Int> }

// Makes the gestures on some objects, and on those that come of them. Undo restores a copy of the
// document, so what's left owes nothing to the recorder. A careful user never picks an object that
// a macro kept back. Without one, most long sessions would be refused and never replayed.
fn by_hand(
  edit editor: Editor,
  objects: [Int],
  gestures: [Gesture],
  is_careful: Bool,
) -> Recorder<Action, Int> {
  var recorder = Recorder<Action, Int>.new()
  var versions: List<Version> = [Version { document: editor.document, objects }], now = 0
  for gesture in gestures {
    match gesture {
      :command(_, first, _) | :chip(first) | :graft(first, _) | :polish(first) => {
        var existing = copy versions[now].objects
        picks = match gesture {
          :command(:draw | :paste, _, _) => List<Int>()
          :command(:blend, _, second) | :graft(_, second) => [first, second]
          else => [first]
        }

        if existing.is_empty() and not picks.is_empty() { continue }
        used = picks.map(pick => existing[existing.size - 1 - pick % existing.size])
        report = match gesture {
          :command(action, _, _) => editor.perform(action, used)
          :graft(_, _) => editor.graft(used[0], used[1])
          :polish(_) => as_polish(editor.perform(:paint(0), used))
          else => as_chip(editor.perform(:split, used))
        }

        existing.retain(id => not report.deleted.has(id))
        for id in report.created { existing.push_unique(id) }
        for id in report.also_created {
          if not is_careful and editor.document.looks.has(id) { existing.push_unique(id) }
        }

        now += 1
        versions.truncate(now)
        versions.push(Version { document: editor.document, objects: existing })
        recorder.record(report)
      }
      :undo => if now > 0 {
        now -= 1
        recorder.undo()
      }
      :redo => if now < versions.size - 1 {
        now += 1
        recorder.redo()
      }
    }

    editor.document = versions[now].document
  }

  recorder
}

// Leaves out the identifiers, which differ once abandoned work has used some up.
fn Editor.appearance(self) -> (List<Frozen<Text>>, Text) {
  (@document.looks.values(), @document.clipboard)
}

fn latest_maker(reports: [Report<Action, Int>], id: Int) -> Report<Action, Int>? {
  reports.last_where(report => report.created.has(id) or report.also_created.has(id))
}

// Whether the latest object with this identifier is one that this macro didn't hand back.
fn is_withheld(reports: [Report<Action, Int>], id: Int, callee: Str) -> Bool {
  latest_maker(reports, id) is some(report)
    and not report.created.has(id)
    and report.operation == :call(callee)
}

// The objects that these reports handed to the user, and that are still in the document.
fn Editor.left_by(self, reports: [Report<Action, Int>]) -> List<Int> {
  @document.looks.keys()
    .filter(id => latest_maker(reports, id) is some(report) and report.created.has(id))
}

fn Editor.sorted_looks(self, objects: [Int]) -> List<Text> {
  objects.map(id => "{@document.looks.get(id)?.value else "gone"}").sorted()
}

fn check_session(gestures: [Gesture], reuses_ids: Bool, is_careful: Bool, failing_command: Int?) {
  var editor = Editor { reuses_ids }
  pairs = ["a", "b", "c", "d"].map(name => [editor.add("{name}1"), editor.add("{name}2")].list())
  recorder = by_hand(edit editor, pairs[0], gestures, is_careful)
  recording = recorder.recording("session") catch NotAResult(refusal) {
    expect not is_careful
    callee = refusal.callee else panic("only macros keep objects back here")
    expect recorder.kept[refusal.step].used.any(
      id => is_withheld(recorder.kept[..refusal.step], id, callee)
    )
    return
  }

  expect recording.inputs.all(input => pairs[0].has(input))
  others = pairs[1..]

  var expected = copy editor
  editor.failing_command = failing_command
  targets = others.map(pair => recording.inputs.map(input => pair[input]))
  var replay = Replay.new(library_with(recording.macro), "session", targets)
  outcomes = editor.run_replay(edit replay)

  expect outcomes.size == 3 and editor.savepoint is none
  paths = command_paths(recording.macro)
  for at, pair in others {
    if failing_command is some(number) and paths.get(number - 1 - at * paths.size) is some(path) {
      :failed(failure) = outcomes[at] else panic("target {at} should have failed")
      expect failure.cause == :command_failed("jammed")
      expect failure.path.map(place => "{place.macro}.{place.step}").join("/") == path
    } else {
      :applied(results) = outcomes[at] else panic("target {at} should have been applied")
      reports = by_hand(edit expected, pair, gestures, is_careful).kept
      expect editor.sorted_looks(results) == expected.sorted_looks(expected.left_by(reports))
    }
  }

  expect editor.appearance() == expected.appearance()
}

type CommandNumber = Int where 1 <= it <= 20

test "a replay does what the user would have done by hand" (
  gestures: [Gesture],
  reuses_ids: Bool,
  is_careful: Bool,
  failing_command: CommandNumber?,
) {
  check_session(gestures, reuses_ids, is_careful, failing_command)
}

const few_gestures: List<Gesture> = [
  :command(:draw, 0, 0),
  :command(:duplicate, 0, 0),
  :command(:blend, 0, 1),
  :command(:blend, 1, 0),
  :command(:erase, 0, 0),
  :command(:cut, 0, 0),
  :chip(0),
  :chip(1),
  :graft(1, 0),
  :polish(0),
  :undo,
  :redo,
]

test "so does the replay of every short session" {
  count = few_gestures.size
  for number in 0..count.pow(4) {
    gestures = List.filled_by(4, place => few_gestures[number / count.pow(place) % count])
    check_session(gestures, reuses_ids: true, is_careful: false, failing_command: none)
  }
}

fn recorded_on_two(gestures: [Gesture], reuses_ids: Bool) -> Recording<Action, Int> {
  var editor = Editor { reuses_ids }
  originals = [editor.add("a"), editor.add("b")]
  by_hand(edit editor, originals, gestures, is_careful: true).recording("session")
}

test "reusing identifiers doesn't change what's recorded" (gestures: [Gesture]) {
  expect recorded_on_two(gestures, reuses_ids: true) == recorded_on_two(gestures, reuses_ids: false)
}

// Says which targets were applied, and how the document looks afterward.
fn replay_on_four(
  macro: Macro<Action>,
  targets: [List<Int>],
  reuses_ids: Bool,
) -> (List<Bool>, (List<Frozen<Text>>, Text)) {
  var editor = Editor { reuses_ids }
  for name in ["a", "b", "c", "d"] { _ = editor.add(name) }
  var replay = Replay.new(library_with(macro), macro.name, targets)
  outcomes = editor.run_replay(edit replay)
  (outcomes.map(outcome => outcome is :applied(_)), editor.appearance())
}

// Targets may share objects, or list one twice.
test "reusing identifiers doesn't change what a replay does to targets that overlap" (
  gestures: [Gesture],
  pairs: [[Pick; 2]; 3],
) {
  check_overlap(gestures, pairs)
}

test "nor does it for any short session" {
  count = few_gestures.size
  for number in 0..count.pow(3) {
    gestures = List.filled_by(3, place => few_gestures[number / count.pow(place) % count])
    check_overlap(gestures, [[0, 1], [0, 1], [2, 2]])
  }
}

fn check_overlap(gestures: [Gesture], pairs: [[Pick; 2]]) {
  recording = recorded_on_two(gestures, reuses_ids: false)
  targets = pairs.map(pair => recording.inputs.map(input => Int(pair[input])))
  expect replay_on_four(recording.macro, targets, reuses_ids: true)
    == replay_on_four(recording.macro, targets, reuses_ids: false)
}

test "a target's own new object isn't taken for an input that an earlier target deleted" {
  gestures: List<Gesture> = [:graft(0, 0), :command(:erase, 0, 0), :command(:cut, 2, 0)]
  macro = recorded_on_two(gestures, reuses_ids: false).macro
  (applied, appearance) = replay_on_four(macro, [[1, 0], [1, 0]], reuses_ids: true)
  expect applied == [true, false]
  expect appearance == replay_on_four(macro, [[1, 0]], reuses_ids: true).1
}

// The first `busy` targets get no savepoint until the retry, so they run after the others.
fn retried_on_four(
  macro: Macro<Action>,
  targets: [List<Int>],
  busy: Int,
  reuses_ids: Bool,
) -> (List<Bool>, (List<Frozen<Text>>, Text)) {
  var replay = Replay.new(library_with(macro), macro.name, targets)
  for _ in 0..busy {
    _ = replay.next()
    replay.failed("busy")
  }

  var editor = Editor { reuses_ids }
  for name in ["a", "b", "c", "d"] { _ = editor.add(name) }
  editor.finish_replay(edit replay)
  replay.retry()
  editor.finish_replay(edit replay)
  (replay.outcomes.map(outcome => outcome is :applied(_)), editor.appearance())
}

test "reusing identifiers doesn't change what a retry does to targets that overlap" (
  gestures: [Gesture],
  pairs: [[Pick; 2]; 3],
  busy: Pick,
) {
  recording = recorded_on_two(gestures, reuses_ids: false)
  targets = pairs.map(pair => recording.inputs.map(input => Int(pair[input])))
  expect retried_on_four(recording.macro, targets, busy, reuses_ids: true)
    == retried_on_four(recording.macro, targets, busy, reuses_ids: false)
}

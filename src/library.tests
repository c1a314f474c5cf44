fn calling(name: Str, callees: [Text]) -> Macro<Int> {
  Macro { name, steps: callees.map(callee => Step { operation: :call(callee) }) }
}

fn chain() -> Library<Int> {
  Library.of([calling("a", ["b", "c"]), calling("b", ["c"]), calling("c", [])])
}

test "macros can be given in any order" {
  expect chain().macros().map(macro => macro.name) == ["c", "b", "a"]
  expect chain().get("b") == calling("b", ["c"]) and chain().get("d") is none
  expect Library.of([calling("a", []), calling("a", [])]) fails :duplicate_macro("a")
}

test "a macro can't call itself, directly or through others" {
  var library = chain()
  expect library.define(calling("d", ["d"])) fails :cycle(["d"])
  expect library.define(calling("c", ["c"])) fails :cycle(["c"])
  expect library.define(calling("c", ["a"])) fails :cycle(_)
  expect library.macros() == chain().macros()
  expect Library.of([calling("a", ["b"]), calling("b", ["a"])]) fails :cycle(["a", "b"])
  expect "{LibraryError.cycle(["a", "b"])}" == "a macro would call itself: a -> b -> a"
}

test "a macro that's called has to exist" {
  var library = chain()
  expect library.define(calling("d", ["a", "e"])) fails :missing_macro("d", 1, "e")
  expect library.remove("b") fails :missing_macro("a", 0, "b")
  expect library.remove("a") and library.remove("b") and not library.remove("b")
}

test "an edit that would break a caller is refused" {
  var library = chain()
  edited = each(
    Macro { ..calling("b", []), parameters: ["shape"] },
    Macro { name: "b", steps: [Step { operation: :command(1), created: ["x"] }], results: ["x"] },
  )

  expect library.define(edited) fails :mismatched_call("a", 0, "b")
  expect library.macros() == chain().macros()
}

test "a macro that's badly wired is refused" {
  var library = chain()
  name = each("a", "new")
  expect library.define(Macro { name, results: ["x"] }) fails :bad_wiring(_, :unknown_result("x"))
}

type Name = a | b | c | d
type Change = define(Name, List<Name>) | remove(Name)

// Whether some chain of calls is longer than `limit`, or leads to a macro that isn't there.
fn goes_wrong(calls: Map<Name, List<Name>>, from: Name, limit: Int) -> Bool {
  callees = calls.get(from) else return true
  limit == 0 or Set.of(callees).any(callee => goes_wrong(calls, callee, limit - 1))
}

test "a change is refused exactly when it leaves a cycle or a missing macro" (changes: [Change]) {
  var library = Library<Int>.new(), model = Map<Name, List<Name>>()
  for change in [Change.define(:a, []), :define(:b, [])].list() + changes {
    var proposed = copy model, is_refused = false
    match change {
      :define(name, callees) => {
        proposed[name] = callees
        library.define(calling(name.name, callees.map(callee => copy callee.name))) catch _ {
          is_refused = true
        }
      }
      :remove(name) => {
        proposed.swap_remove(name)
        _ = library.remove(name.name) catch _ { is_refused = true }
      }
    }

    expect is_refused == proposed.any((name, _) => goes_wrong(proposed, name, 4))
    if not is_refused { model = proposed }
    expect library.macros().size == model.size
    for name, callees in model {
      expect library.get(name.name) == calling(name.name, callees.map(callee => copy callee.name))
    }
  }
}

fn punch() -> Macro<Int> {
  step = Step<Int> { operation: :command(1), used: ["shape", "cutter"], created: ["part", "chip"] }
  Macro { name: "punch", parameters: step.used, steps: [step], results: step.created }
}

fn plate() -> Macro<Int> {
  Macro {
    name: "plate",
    parameters: ["sheet", "die"],
    steps: [
      Step { operation: :call("punch"), used: ["sheet", "die"], created: ["plate", "waste"] },
    ],
  }
}

test "a macro's parameters or results can only be reordered if nothing calls it" {
  reordered = each(
    Macro { ..punch(), parameters: ["cutter", "shape"] },
    Macro { ..punch(), results: ["chip", "part"] },
  )

  var library = Library.of([punch(), plate()])
  expect library.define(reordered) fails :reordered("plate", 0, "punch")
  expect library.macros() == [punch(), plate()]

  expect library.remove("plate")
  library.define(reordered)
  expect library.macros() == [reordered]
  expect Library.of([reordered, plate()]) succeeds
}

test "a called macro's parameter or result can be given a new name" {
  var library = Library.of([punch(), plate()]), renamed = punch()
  expect renamed.rename_object(each("cutter", "chip"), "tool")
  library.define(renamed)
  expect library.get("punch") == renamed
}

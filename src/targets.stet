// Makes a replay's targets from a recording's inputs.

part of recording

pub data NotAnInput {}

NotAnInput is Shown {
  fn text(self) -> Text { "the recording didn't use that object" }
}

// The targets would share an input that's gone, so a replay would fail, or work on whichever object
// has its identifier by then.
pub data SharedInputGone { parameter: Text }

SharedInputGone is Shown {
  fn text(self) -> Text {
    "the targets can't share {@parameter}, which was deleted or replaced"
  }
}

// Makes a target for each object, in which it takes the place of `original` and the other inputs
// stay as they were recorded. Only the original may be gone.
pub fn Recording.targets<Action: Owned, Id: Owned + Equal + Copy>(
  self,
  original: Id,
  objects: [Id],
) -> List<List<Id>> fails NotAnInput | SharedInputGone {
  claim (fails NotAnInput) == not @inputs.has(original)
  claim succeeds
    == (@inputs.has(original) and every at in 0..@inputs.size { not @shares_gone(at, original) })
  claim if fails SharedInputGone(refusal) {
    any at in 0..@inputs.size {
      @macro.parameters.get(at) == refusal.parameter
        and @shares_gone(at, original)
        and every earlier in 0..at { not @shares_gone(earlier, original) }
    }
  }

  claim if succeeds { result.size == objects.size }

  // Each target has its own object wherever the recording had the original.
  claim if succeeds {
    every at, target in result {
      target.size == @inputs.size and every i, input in @inputs {
        target.get(i)
          == if input == original and not @superseded.has(i) {
            objects.get(at)
          } else {
            @inputs.get(i)
          }
      }
    }
  }

  // No target is left with the identifier of an input that's gone.
  claim if succeeds {
    every at, target in result {
      every i, id in target { not @gone.has(i) or objects.get(at) == id }
    }
  }

  // Without this, every target would repeat the macro on the recording's own inputs.
  if not @inputs.has(original) { fail NotAnInput {} }
  is_original =
    List.filled_by(@inputs.size, at => @inputs[at] == original and not @superseded.has(at))
  for at in 0..@inputs.size {
    if @gone.has(at) and not is_original[at] {
      fail SharedInputGone { parameter: @macro.parameters[at] }
    }
  }

  objects.map(object => List.filled_by(@inputs.size, at => {
    if is_original[at] { object } else { @inputs[at] }
  }))
}

spec fn Recording.shares_gone<Action: Owned, Id: Owned + Equal>(
  self,
  at: Int,
  original: Id,
) -> Bool {
  @gone.has(at) and (@inputs.get(at) != original or @superseded.has(at))
}

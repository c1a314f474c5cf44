// What became of each target of a replay.

import ./walk { Place }

pub type Outcome<Id: Owned> =
  | applied(results: List<Id>)
  | failed(Failure)                                  // The target is as it was before.
  | rollback_failed(failure: Failure, reason: Text)  // The target may be partly changed.
  // The replay, or its latest retry, stopped before it got to this target. An earlier try may have
  // failed.
  | skipped

// `path` is the step at fault, after the calls that led to it. It's empty if no step was.
pub data Failure { cause: Cause, path: List<Place> = [] }

// The Text of each case that failed is the reason that the host gave.
pub type Cause =
  | begin_failed(Text)
  | input_gone(parameter: Text)  // An applied target made an object with its identifier.
  | object_gone  // The step uses an object whose identifier has since gone to a new one.
  | command_failed(Text)
  | wrong_created_count(expected: Int, found: Int)
  | commit_failed(Text)
  | canceled

Failure is Shown {
  fn text(self) -> Text {
    what = match @cause {
      :begin_failed(reason) => "couldn't set a savepoint: {reason}"
      :input_gone(parameter) => "an earlier target deleted or replaced the object for {parameter}"
      :object_gone => "one of its objects was deleted or replaced"
      :command_failed(reason) => reason
      :wrong_created_count(expected, found) => {
        "created {found.with_noun("object", "objects")} instead of {expected}"
      }
      :commit_failed(reason) => "couldn't commit: {reason}"
      :canceled => "canceled"
    }

    @path.map(place => "step {place.step + 1} of {place.macro}: ").join("") + what
  }
}

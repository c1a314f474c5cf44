// Records a run of a user's commands as a macro, and replays it on other objects.
//
// The types are generic in the host's own `Action`, which is a command without its identifiers, and
// `Id`, which identifies one of its objects.

pub module

import ./src/definition
import ./src/host
import ./src/library
import ./src/outcome
import ./src/recorder
import ./src/recording
import ./src/replay
import ./src/walk

pub type Macro<Action: Owned> = definition.Macro<Action>
pub type Step<Action: Owned> = definition.Step<Action>
pub type Operation<Action: Owned> = definition.Operation<Action>
pub type Value = definition.Value
pub type WiringError = definition.WiringError
pub type SettingError = definition.SettingError

pub type Recorder<Action: Owned, Id: Owned + Key> = recorder.Recorder<Action, Id>
pub type Report<Action: Owned, Id: Owned> = recording.Report<Action, Id>
pub type Recording<Action: Owned, Id: Owned> = recording.Recording<Action, Id>
pub type NothingToRedo = recorder.NothingToRedo
pub type UnclearObject = recorder.UnclearObject
pub type NotAResult = recording.NotAResult
pub type NotAnInput = recording.NotAnInput
pub type SharedInputGone = recording.SharedInputGone

pub type Library<Action: Owned> = library.Library<Action>
pub type LibraryError = library.LibraryError

pub type Replay<Action: Owned, Id: Owned + Key> = replay.Replay<Action, Id>
pub type Target<Id: Owned> = replay.Target<Id>
pub type OnFailure = replay.OnFailure
pub type StartError = replay.StartError
pub type RetryError = replay.RetryError
pub type Request<Action: Owned, Id: Owned> = replay.Request<Action, Id>
pub type Command<Action: Owned, Id: Owned> = walk.Command<Action, Id>
pub type Outcome<Id: Owned> = outcome.Outcome<Id>
pub type Failure = outcome.Failure
pub type Cause = outcome.Cause
pub type Place = walk.Place
pub trait Host = host.Host
pub type HostError = host.HostError
pub type Made<Id: Owned> = host.Made<Id>

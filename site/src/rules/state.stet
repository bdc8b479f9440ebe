// Every state that a lot can be in. Screens ask a lot or its inspection for its `state()`.
import ./inspection { Verdict }

pub type State =
  // It names a place to cut.
  | in_progress
  // It has no verdict, and all that it needs next is out of reach.
  | held_up
  | finished(Verdict)
  // Every bin has left or been split off, so it has no current inspection.
  | closed

pub fn State.is_unfinished(self) -> Bool { self is :in_progress | :held_up }

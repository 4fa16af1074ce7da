// Truth that may be unknown or contradictory, and that carries its reasons.

pub module

// What's known of a fact. It's :unknown if nobody has said, and :contradictory if sources disagree.
pub type Truth = yes | no | unknown | contradictory

// Converts a Bool, or an optional one, where none means unknown.
pub fn Truth.of(value: Bool?) -> Truth {
  claim result.to_bool() == value and result != :contradictory

  match value {
    some(true) => :yes
    some(false) => :no
    none => :unknown
  }
}

// Returns none unless the truth is definite.
pub fn Truth.to_bool(self) -> Bool? {
  match self {
    :yes => true
    :no => false
    :unknown | :contradictory => none
  }
}

pub fn Truth.is_definite(self) -> Bool { self is :yes | :no }

fn Truth.opposite(self) -> Truth {
  match self {
    :yes => :no
    :no => :yes
    :unknown | :contradictory => self
  }
}

pub data Fact<Label: Key + Copy + Owned> { label: Label, truth: Truth }

// A truth, with the facts that settled it or that are holding it up.
pub type Answer<Label: Key + Copy + Owned> {
  pub readonly truth: Truth,
  pub readonly reasons: Set<Fact<Label>>,
}
  // A yes or a no rests only on definite facts, and no definite fact holds an answer up.
  claim every reason in @reasons { reason.truth.is_definite() == @truth.is_definite() }

  // An answer that's held up names a fact to ask about, and a conflict is never passed off as a
  // gap.
  claim @truth.is_definite() or any reason in @reasons { reason.truth == @truth }
  claim if @truth == :unknown {
    every reason in @reasons { reason.truth == :unknown }
  }

// Returns the answer that one fact gives.
pub fn fact<Label: Key + Copy + Owned>(label: Label, truth: Truth) -> Answer<Label> {
  claim result.truth == truth
  claim every reason: Fact<Label> {
    result.reasons.has(reason) == (reason == Fact { label, truth })
  }

  Answer { truth, reasons: Set.of([Fact { label, truth }]) }
}

// Swaps yes and no. The reasons stay as they were given.
pub fn Answer.not(take self) -> Answer<Label> {
  Answer { truth: @truth.opposite(), reasons: @reasons }
}

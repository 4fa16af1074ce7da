// Truth that may be unknown or contradictory, and that carries its reasons.
//
// DEVELOPING.md maps the files, and explains the comments that begin "For a user's release".

pub module

part answer, connectives, facts, reason_order, rule, rule_answers

import printf
import ./brief
import ./formula { Formula }
import ./laws/kept_rules
import ./laws/lemmas/listing_order
import ./laws/terms/brevity
import ./laws/terms/judgment
import ./laws/terms/order { followed_by }
import ./layout { Layout }
import ./scenarios

// The claims only speak of calls that return, so a panic wouldn't break them.
must not panic

// What's known of a fact. It's :unknown if nobody has said, and :contradictory if sources disagree.
pub type Truth = yes | no | unknown | contradictory

// Converts a Bool, or an optional one, where none means unknown.
pub fn Truth.of(value: Bool?) -> Truth {
  claim result.to_bool() == value and result != :contradictory

  match value {
    some(true) => :yes
    some(false) => :no
    none => :unknown
  }
}

// Returns none unless the truth is definite.
pub fn Truth.to_bool(self) -> Bool? {
  claim (result == true) == (self == :yes) and (result == false) == (self == :no)

  match self {
    :yes => true
    :no => false
    :unknown | :contradictory => none
  }
}

pub fn Truth.is_definite(self) -> Bool {
  claim result == (@affirms() != @denies())

  self is :yes | :no
}

// Combines two reports of one fact. A report of :unknown adds nothing, and no majority outvotes a
// report that disagrees.
pub fn Truth.pool(self, other: Truth) -> Truth {
  claim result.affirms() == (@affirms() or other.affirms())
  claim result.denies() == (@denies() or other.denies())

  if self == :unknown { return other }
  if other == :unknown or other == self { self } else { :contradictory }
}

fn Truth.opposite(self) -> Truth {
  claim result.affirms() == @denies() and result.denies() == @affirms()

  match self {
    :yes => :no
    :no => :yes
    :unknown | :contradictory => self
  }
}

// The claims above are written in terms of these definitions.

// Whether some source has said yes.
pub spec fn Truth.affirms(self) -> Bool { self is :yes | :contradictory }

// Whether some source has said no.
pub spec fn Truth.denies(self) -> Bool { self is :no | :contradictory }

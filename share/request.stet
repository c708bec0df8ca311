// A request for held items and what comes of it, as the book keeps them.
import time
import ./book { LetterText, Prose }
import ./trail { PositiveCount }

pub data Asking { institution: Int, count: PositiveCount, dated: time.Date, text: LetterText }

pub type Outcome = agreed | declined | withdrawn
pub type EventKind = outcome(Outcome) | handover(PositiveCount)
pub data Event { kind: EventKind, dated: time.Date, words: Prose }

pub type Stage = open | declined | withdrawn | handed_over | struck

// Where a request stands. The dates are those of its latest agreement and its latest handover.
pub data Status {
  stage: Stage,
  handed_over: Int,
  outstanding: Int,
  agreed_on: time.Date?,
  handed_over_on: time.Date?,
}

// Names a request as someone saw it. Each change to its events raises its `revision`.
pub data RequestVersion { number: Int, revision: Int }

// What it means for replies and handovers to add up, in the words of NOTES.md. Only claims use
// this, and it's never run.
import time
import ./handovers { Handover }
import ./trail { Move, Statement, Trail }

// The statements are in the order that they were logged.
pub spec fn add_up(
  original: Int,
  first: Int,
  statements: [Statement],
  handovers: [Handover],
) -> Bool {
  moves = moves_in(statements)
  none_claims_too_many = every id: Int {
    held_by(statements, handovers, id)
        + returned_by(statements, handovers, id)
        + moved_from(moves, id)
      <= reached(original, first, moves, id)
  }

  none_holds_too_few = every id: Int { held_by(statements, handovers, id) >= 0 }
  none_held_too_many = every it in statements {
    it.figures.held <= reached(original, first, moves, it.institution)
  }

  none_claims_too_many
    and none_holds_too_few
    and none_held_too_many
    and has_an_order(original, first, moves)
}

// Each institution's account is just what these statements make it.
pub spec fn is_trail_of(
  trail: Trail,
  original: Int,
  first: Int,
  statements: [Statement],
  handovers: [Handover],
) -> Bool {
  moves = moves_in(statements)
  each_is_right = every id: Int {
    it = trail.account(id)
    it.received == reached(original, first, moves, id)
      and it.held == held_by(statements, handovers, id)
      and it.returned == returned_by(statements, handovers, id)
      and it.passed == moved_from(moves, id)
  }

  trail.original == original
    and trail.first == first
    and is_permutation(trail.moves, moves)
    and each_is_right
}

pub spec fn left_to_explain(
  original: Int,
  first: Int,
  statements: [Statement],
  handovers: [Handover],
  id: Int,
) -> Int {
  moves = moves_in(statements)
  reached(original, first, moves, id)
    - held_by(statements, handovers, id)
    - returned_by(statements, handovers, id)
    - moved_from(moves, id)
}

pub spec fn has_an_order(original: Int, first: Int, moves: [Move]) -> Bool {
  any order: List<Move> {
    is_permutation(order, moves) and is_supplied(original, first, order)
  }
}

// No move is larger than all that had reached its sender before it.
pub spec fn is_supplied(original: Int, first: Int, order: [Move]) -> Bool {
  every i in 0..order.size {
    order[i].transfer.count <= reached(original, first, order[..i], order[i].from)
  }
}

pub spec fn moves_in(statements: [Statement]) -> [Move] { statements.flat_map(it => moves_of(it)) }

pub spec fn moves_of(it: Statement) -> [Move] {
  it.figures.transfers.map(transfer => Move { reply: it.reply, from: it.institution, transfer })
}

pub spec fn reached(original: Int, first: Int, moves: [Move], id: Int) -> Int {
  (if id == first { original } else { 0 }) + moved_to(moves, id)
}

pub spec fn moved_to(moves: [Move], id: Int) -> Int {
  moves.sum(move => if move.transfer.to == id { move.transfer.count } else { 0 })
}

pub spec fn moved_from(moves: [Move], id: Int) -> Int {
  moves.sum(move => if move.from == id { move.transfer.count } else { 0 })
}

pub spec fn held_by(statements: [Statement], handovers: [Handover], id: Int) -> Int {
  own = handovers_from(handovers, id)
  latest = latest_from(statements, id) else return -own.sum(it => it.count)
  latest.figures.held - handed_after(own, latest.dated)
}

pub spec fn returned_by(statements: [Statement], handovers: [Handover], id: Int) -> Int {
  fewest_returned(statements.filter(it => it.institution == id), handovers_from(handovers, id))
}

pub spec fn handovers_from(handovers: [Handover], id: Int) -> [Handover] {
  handovers.filter(it => it.institution == id)
}

// The fewest items that one institution can have returned, if all its statements and handovers are
// true. So none is left out, and none is counted twice. The code follows NOTES.md instead, and has
// each reply confirm what it can.
pub spec fn fewest_returned(statements: [Statement], handovers: [Handover]) -> Int {
  most_shown(statements, handovers, statements.size)
}

// The most that are surely returned, going by the handovers alone or by the day of one of the first
// `count` statements.
spec fn most_shown(statements: [Statement], handovers: [Handover], count: Int) -> Int {
  require 0 <= count <= statements.size
  claim result >= handovers.sum(it => it.count)
  claim every i in 0..count {
    result >= surely_returned(statements, handovers, statements[i].dated)
  }

  claim result == handovers.sum(it => it.count) or any i in 0..count {
    result == surely_returned(statements, handovers, statements[i].dated)
  }

  if count == 0 { return handovers.sum(it => it.count) }
  max(
    most_shown(statements, handovers, count - 1),
    surely_returned(statements, handovers, statements[count - 1].dated),
  )
}

// What was reported by some day can't include what was handed over after it.
pub spec fn surely_returned(statements: [Statement], handovers: [Handover], day: time.Date) -> Int {
  reported_through(statements, day) + handed_after(handovers, day)
}

pub spec fn reported_through(statements: [Statement], day: time.Date) -> Int {
  statements.sum(it => if it.dated <= day { it.figures.returned } else { 0 })
}

pub spec fn handed_after(handovers: [Handover], day: time.Date) -> Int {
  handovers.sum(it => if it.dated > day { it.count } else { 0 })
}

pub spec fn said_returned_by(statements: [Statement], id: Int) -> Int {
  statements.sum(it => if it.institution == id { it.figures.returned } else { 0 })
}

pub spec fn said_held_by(statements: [Statement], id: Int) -> Int {
  latest_from(statements, id)?.figures.held else 0
}

// Of two with one date, this is the one that was logged last.
pub spec fn latest_from(statements: [Statement], id: Int) -> Statement? {
  claim if result is some(latest) { latest.institution == id and statements.has(latest) }
  claim every it in statements {
    if it.institution == id { result is some(latest) and it.dated <= latest.dated }
  }

  last = try statements.last()
  earlier = latest_from(statements[..statements.size - 1], id)
  if last.institution != id or (earlier is some(it) and it.dated > last.dated) {
    earlier
  } else {
    last
  }
}

// No return or handover goes uncounted, and nothing else is counted. Handovers never leave more to
// explain, and with none, the figures are just what the replies say.
pub proof fn handovers_lose_nothing(statements: [Statement], handovers: [Handover], id: Int) {
  spec held = held_by(statements, handovers, id)
  spec returned = returned_by(statements, handovers, id)
  spec reported = said_returned_by(statements, id)
  spec handed_over = handovers_from(handovers, id).sum(it => it.count)
  claim max(reported, handed_over) <= returned <= reported + handed_over
  claim held + returned >= said_held_by(statements, id) + reported
  claim if handovers.all(it => it.institution != id) {
    held == said_held_by(statements, id) and returned == reported
  }

  own = statements.filter(it => it.institution == id)
  if latest_from(statements, id) is some(latest) {
    prove own.has(latest) and reported_through(own, latest.dated) == reported
  } else {
    prove own.is_empty() and reported == 0
  }
}

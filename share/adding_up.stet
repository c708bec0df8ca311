// What it means for replies to add up. These are only for claims, and are never run.
import ./trail { Move }

pub spec fn moved_to(moves: [Move], id: Int) -> Int {
  moves.sum(move => if move.transfer.to == id { move.transfer.count } else { 0 })
}

pub spec fn moved_from(moves: [Move], id: Int) -> Int {
  moves.sum(move => if move.from == id { move.transfer.count } else { 0 })
}

// Puts transfers in an order in which none is larger than all that had reached its sender before
// it. Making one never stops another, so making each as soon as it can be finds an order if there
// is one.
import ./adding_up { has_an_order, is_supplied, moved_to, moves_in, reached }
import ./trail { Account, Move, PositiveCount, Statement }

pub type Supply {
  pub readonly original: PositiveCount,
  pub readonly first: Int,
  accounts: Map<Int, Account>,  // with just what the moves that are made have brought
  pub readonly made: List<Move> = [],
  pub readonly waiting: List<Move> = [],
}
  claim are_receipts(@accounts, @original, @first, @made)
  claim is_supplied(@original, @first, @made)

// Each account has what these moves brought it, and nothing else yet.
pub spec fn are_receipts(
  accounts: Map<Int, Account>,
  original: Int,
  first: Int,
  moves: [Move],
) -> Bool {
  (every id: Int {
    (accounts.get(id)?.received else 0) == reached(original, first, moves, id)
  })
    and (every _, it in accounts { it == Account { received: it.received } })
    and accounts.values().sum(it => it.received) == original + moves.sum(it => it.transfer.count)
}

pub fn Supply.of(original: PositiveCount, first: Int, statements: [Statement]) -> Supply {
  claim result.original == original and result.first == first
  claim is_permutation(result.made + result.waiting, moves_in(statements))
  claim result.waiting.is_empty() == has_an_order(original, first, moves_in(statements))

  var accounts = Map<Int, Account>()
  accounts[first] = Account { received: original }
  var supply = Supply { original, first, accounts }
  for done, statement in statements {
    invariant is_permutation(supply.made + supply.waiting, moves_in(statements[..done]))

    supply.add(statement.moves())
  }

  prove every order: List<Move> {
    if is_permutation(order, moves_in(statements)) and is_supplied(original, first, order) {
      supply.waiting.is_empty()
    }
  } by {
    no_order_gets_further(supply, order)
  }

  supply
}

pub fn Supply.received(self, id: Int) -> Int { @accounts.get(id)?.received else 0 }

spec fn Supply.can_make(self, move: Move) -> Bool {
  move.transfer.count <= reached(@original, @first, @made, move.from)
}

spec fn Supply.is_stuck(self) -> Bool {
  every move in @waiting { not @can_make(move) }
}

fn Supply.add(edit self, take moves: List<Move>) {
  claim @original == old @original and @first == old @first
  claim is_permutation(@made + @waiting, old @made + old @waiting + old moves)
  claim @is_stuck()

  @waiting.append(moves)
  loop {
    invariant is_permutation(@made + @waiting, old @made + old @waiting + old moves)

    made_before = @made.size
    @make_what_can_be_made()
    if @made.size == made_before { return }
  }
}

fn Supply.make_what_can_be_made(edit self) {
  claim @original == old @original and @first == old @first
  claim is_permutation(@made + @waiting, old @made + old @waiting)
  claim if @made.size == old @made.size { @is_stuck() }

  moves = replace(edit @waiting, [])
  for done, move in moves {
    invariant is_permutation(@made + @waiting, old @made + moves[..done])
    invariant @made.size >= old @made.size and (if @made.size == old @made.size { @is_stuck() })

    if move.transfer.count <= @received(move.from) { @make(move) } else { @waiting.push(move) }
  }
}

fn Supply.make(edit self, move: Move) {
  proved require @can_make(move)
  claim @original == old @original and @first == old @first
  claim @made == old @made + [move] and @waiting == old @waiting

  receive(edit @accounts, move)
  @made.push(move)
}

// All that's said to have reached each institution, even by a move that can't be made.
pub fn Supply.receipts(self) -> Map<Int, Account> {
  claim are_receipts(result, @original, @first, @made + @waiting)

  var accounts = @accounts
  for done, move in @waiting {
    invariant are_receipts(accounts, @original, @first, @made + @waiting[..done])

    receive(edit accounts, move)
  }

  accounts
}

fn receive(edit accounts: Map<Int, Account>, move: Move) {
  accounts.get_or_insert(move.transfer.to, Account {}).received += move.transfer.count
}

// If some order supplies every move, none can be stuck waiting.
proof fn no_order_gets_further(supply: Supply, order: [Move]) {
  require supply.is_stuck() and is_permutation(order, supply.made + supply.waiting)
  require is_supplied(supply.original, supply.first, order)
  claim supply.waiting.is_empty()

  can_make_start(supply, order, order.size)
}

// The moves before one in that order have all been made, so they've brought enough for it too.
proof fn can_make_start(supply: Supply, order: [Move], count: Int) {
  require supply.is_stuck() and is_permutation(order, supply.made + supply.waiting)
  require is_supplied(supply.original, supply.first, order) and 0 <= count <= order.size
  claim every move in order[..count] { supply.can_make(move) }

  if count > 0 {
    can_make_start(supply, order, count - 1)
    sender = order[count - 1].from

    // The moves that can be made bring it the same in either order, and none of them is waiting.
    permutation_sum(order, supply.made + supply.waiting, move => supply.brings(move, sender))
    prove moved_to(order[..count - 1], sender)
      == order[..count - 1].sum(move => supply.brings(move, sender))
    prove order[..count - 1].sum(move => supply.brings(move, sender))
      <= order.sum(move => supply.brings(move, sender))
    prove supply.waiting.sum(move => supply.brings(move, sender)) == 0
    prove supply.made.sum(move => supply.brings(move, sender)) <= moved_to(supply.made, sender)
  }
}

spec fn Supply.brings(self, move: Move, id: Int) -> Int {
  if @can_make(move) and move.transfer.to == id { move.transfer.count } else { 0 }
}

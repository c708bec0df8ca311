// Puts transfers in an order in which none is larger than all that had reached its sender before
// it. Making one never stops another, so making each as soon as it can be finds an order if there
// is one.
import ./trail { Account, Move, PositiveCount, Statement }

pub type Supply {
  accounts: Map<Int, Account>,  // with just what the moves that are made have brought
  pub readonly made: List<Move> = [],
  pub readonly waiting: List<Move> = [],
}

pub fn Supply.of(original: PositiveCount, first: Int, statements: [Statement]) -> Supply {
  var accounts = Map<Int, Account>()
  accounts[first] = Account { received: original }
  var supply = Supply { accounts }
  for statement in statements {
    supply.waiting.append(statement.moves())
    while supply.make_what_can_be_made() {}
  }

  supply
}

pub fn Supply.received(self, id: Int) -> Int { @accounts.get(id)?.received else 0 }

// Returns whether it made any.
fn Supply.make_what_can_be_made(edit self) -> Bool {
  moves = replace(edit @waiting, [])
  for move in moves {
    if move.transfer.count <= @received(move.from) {
      receive(edit @accounts, move)
      @made.push(move)
    } else {
      @waiting.push(move)
    }
  }

  @waiting.size < moves.size
}

// All that's said to have reached each institution, even by a move that can't be made.
pub fn Supply.receipts(self) -> Map<Int, Account> {
  var accounts = @accounts
  for move in @waiting { receive(edit accounts, move) }
  accounts
}

fn receive(edit accounts: Map<Int, Account>, move: Move) {
  accounts.get_or_insert(move.transfer.to, Account {}).received += move.transfer.count
}

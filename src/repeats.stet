// When two replies are one letter, logged twice. Its returns and transfers would then count twice.
import ../share/counting { Said }
import ../share/reply { Entry }
import ./records { Reply, said_in }

// Two people would word the gist differently, and might list the transfers in another order.
pub spec fn is_repeat(a: Said, b: Said) -> Bool {
  (some(ours), some(theirs)) = (a.entry.figures, b.entry.figures) else return false
  a.standing is not :struck
    and b.standing is not :struck
    and a.entry.institution == b.entry.institution
    and a.entry.dated == b.entry.dated
    and ours.held == theirs.held
    and ours.returned == theirs.returned
    and is_permutation(
      ours.transfers.map(it => (it.to, it.count)),
      theirs.transfers.map(it => (it.to, it.count)),
    )
}

pub spec fn repeats_another(replies: [Said], number: Int) -> Bool {
  require 1 <= number <= replies.size

  any i in 0..replies.size {
    i + 1 != number and is_repeat(replies[number - 1], replies[i])
  }
}

// The number of the first other reply that this one repeats.
pub fn find_repeated(replies: [Reply], number: Int) -> Int? {
  require 1 <= number <= replies.size
  claim (result is not none) == repeats_another(said_in(replies), number)

  reply = replies[number - 1]
  if reply.standing is :struck { return none }
  for i, other in replies {
    if i + 1 != number
        and other.standing is not :struck
        and is_same_letter(reply.entry, other.entry) {
      return i + 1
    }
  }

  none
}

fn is_same_letter(a: Entry, b: Entry) -> Bool {
  claim result
    == is_repeat(Said { entry: a, standing: :stands }, Said { entry: b, standing: :stands })

  (some(ours), some(theirs)) = (a.figures, b.figures) else return false
  a.institution == b.institution
    and a.dated == b.dated
    and ours.held == theirs.held
    and ours.returned == theirs.returned
    and ours.transfers.map(it => (it.to, it.count)).sorted()
      == theirs.transfers.map(it => (it.to, it.count)).sorted()
}

// Which of a collection's replies count. The server and the page each pick them with code of their
// own, and each claims to get this. It's never run.
import ./reply { Entry, Standing }
import ./trail { Statement }

// What a reply says now. In a list of these, a reply's number is its position, counting from 1.
pub data Said { entry: Entry, standing: Standing }

pub spec fn counted(replies: [Said]) -> [Statement] {
  // Each is the very figures of a reply that stands, so nothing set aside or struck out counts.
  claim every it in result {
    1 <= it.reply <= replies.size and counts_as(replies[it.reply - 1], it.reply) == it
  }

  // No reply that stands and gives figures is left out.
  claim every i, reply in replies {
    if counts_as(reply, i + 1) is some(it) { result.has(it) }
  }

  // They're in the order that they were logged, so none is there twice.
  claim every j in 0..result.size {
    every i in 0..j { result[i].reply < result[j].reply }
  }

  last = replies.last() else return []
  earlier = counted(replies[..replies.size - 1])
  if counts_as(last, replies.size) is some(it) { earlier + [it] } else { earlier }
}

pub spec fn counts_as(reply: Said, number: Int) -> Statement? {
  if reply.standing is not :stands { return none }
  Entry { institution, dated, figures, .. } = reply.entry
  Statement { reply: number, institution, dated, figures: try figures }
}

// It's the number of one of the replies, or the next number.
pub spec fn is_place_in(replies: [Said], number: Int) -> Bool {
  1 <= number <= min(replies.size + 1, Size.max_items())
}

pub spec fn with_reply(replies: [Said], number: Int, reply: Said) -> [Said] {
  require is_place_in(replies, number)

  if number > replies.size { replies + [reply] } else { replies.with_item_at(number - 1, reply) }
}

// Changing one reply changes only its own place among those that count.
pub proof fn counted_with_reply(replies: [Said], number: Int, reply: Said) {
  require is_place_in(replies, number)
  claim counted(with_reply(replies, number, reply))
    == counted(replies).filter(it => it.reply < number)
      + (if counts_as(reply, number) is some(it) { [it] } else { [] })
      + counted(replies).filter(it => it.reply > number)

  if number < replies.size {
    counted_with_reply(replies[..replies.size - 1], number, reply)
  }
}

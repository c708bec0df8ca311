import ../../share/trail { Statement, at_fault, said }

test "a card is to the right of all its senders, and two transfers share a ribbon" {
  statements = [said(1, passed: [(2, 5), (3, 6), (2, 4)]), said(3, passed: [(2, 1)])]
  drawing = draw(trail.trace(20, 1, statements, []))
  expect drawing.cards.map(card => (card.institution, card.corner.x))
    == [(1, 12), (2, 600), (3, 306)]
  expect drawing.ribbons.map(it => (it.link.from, it.link.to, it.link.count))
    == [(1, 2, 9), (1, 3, 6), (3, 2, 1)]
}

test "only the transfer that closes a loop goes back" {
  statements = [said(1, passed: [(2, 5)]), said(2, passed: [(3, 5)]), said(3, passed: [(1, 2)])]
  expect draw(trail.trace(5, 1, statements, [])).ribbons.map(it => it.link.goes_back)
    == [false, false, true]
}

type Site = Int where 1 <= it <= 7
type Few = Int where 1 <= it <= 9

fn touches(card: Card, point: Point) -> Bool {
  card.corner.x <= point.x <= card.corner.x + card_width
    and card.corner.y <= point.y <= card.corner.y + card.height
}

test "in any trail, no cards overlap, and a ribbon touches just its own two" (
  transfers: List<(Site, Site, Few)>,
) {
  between_two = transfers.filter(((from, to, _)) => from != to)
  var waiting = between_two.map(((from, to, count)) => said(from, passed: [(to, count)]))
  var counted = List<Statement>()
  while waiting.find_where(it => at_fault(60, counted + [it]).is_empty()) is some(next) {
    counted.push(waiting.remove(next))
  }

  traced = trail.trace(60, 1, counted, [])
  Drawing { width, height, cards, ribbons } = draw(traced)
  expect cards.map(card => card.institution) == traced.stops()
  for card in cards {
    expect card.corner.x >= 0 and card.corner.x + card_width <= width
    expect card.corner.y >= 0 and card.corner.y + card.height <= height
    expect cards.count(other => touches(other, card.corner)) == 1
    leaving = ribbons.filter(it => it.link.from == card.institution)
    expect leaving.sum(it => it.link.count) == traced.account(card.institution).passed
  }

  for ribbon in ribbons {
    touched = ribbon.points.flat_map(point => cards.filter(card => touches(card, point)))
    expect touched.map(card => card.institution) == [ribbon.link.from, ribbon.link.to]
  }
}

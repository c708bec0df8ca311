// Where everything goes in a trail's drawing. Institutions are cards in columns, each to the right
// of those that sent it items, and ribbons join them. A ribbon that skips a column gets a gap of
// its own there, so it never runs under a card.
import ../../share/trail { Trail }

pub const card_width = 210
const card_height = 128
const column_gap = 84
const row_gap = 18
const margin = 12

pub data Point { x: Int, y: Int }
pub data Card { key institution: Int, corner: Point, height: Int }

// All that one institution has passed to another. One that `goes_back` closes a loop, so it runs
// from right to left.
pub data Link { from: Int, to: Int, count: Int, goes_back: Bool }

// The points run from the sender's card to the receiver's.
pub data Ribbon { link: Link, thickness: Int, points: List<Point> }
pub data Drawing { width: Int, height: Int, cards: List<Card>, ribbons: List<Ribbon> }

// A place in a column, for a card or for a ribbon that's passing through.
data Slot { column: Int, institution: Int? = none, top: Int = 0, height: Int = 0 }

// The part of a link that crosses from a slot in one column to a slot in the next.
data Span { link: Int, left: Int, right: Int, thickness: Int }

data Grid { slots: List<Slot> = [], spans: List<Span> = [] }

pub fn draw(trail: Trail) -> Drawing {
  links = links_of(trail)
  var grid = grid_for(trail, links)
  column_count = (grid.slots.map(slot => slot.column).max() else 0) + 1
  for column in 0..column_count { grid.place(column) }
  highest = grid.slots.map(slot => slot.top).min() else 0
  for edit slot in grid.slots { slot.top += margin - highest }

  var ribbons = List<Ribbon>()
  for i, link in links { ribbons.push(grid.ribbon(i, link)) }
  Drawing {
    width: left_edge(column_count) - column_gap + margin,
    height: (grid.slots.map(slot => slot.top + slot.height).max() else 0) + margin,
    cards: grid.slots.filter_map(slot => slot.card()),
    ribbons,
  }
}

// ## Columns

fn links_of(trail: Trail) -> List<Link> {
  var links = List<Link>()
  for move in trail.moves {
    (from, to, count) = (move.from, move.transfer.to, move.transfer.count)
    if links.find_where(link => link.from == from and link.to == to) is some(i) {
      links[i].count += count
    } else {
      links.push(Link { from, to, count, goes_back: leads_to(links, to, from) })
    }
  }

  links
}

// A link's institutions, from left to right.
fn Link.ends(self) -> (Int, Int) {
  if @goes_back { (@to, @from) } else { (@from, @to) }
}

fn leads_to(links: [Link], start: Int, goal: Int) -> Bool {
  var seen = Set<Int>(), waiting: List<Int> = [start]
  while waiting.pop() is some(id) {
    if seen.has(id) { continue }
    seen.add(id)
    for link in links {
      if link.from == id and not link.goes_back { waiting.push(link.to) }
    }
  }

  seen.has(goal)
}

// Each institution's column is the length of the longest way to it.
fn columns_of(stops: [Int], links: [Link]) -> Map<Int, Int> {
  var columns: Map<Int, Int> = Map.of(stops, id => (id, 0))
  for _ in stops {
    for link in links {
      (left, right) = link.ends()
      columns[right] = max(columns[right], columns[left] + 1)
    }
  }

  columns
}

fn grid_for(trail: Trail, links: [Link]) -> Grid {
  var grid = Grid {}, slot_of = Map<Int, Int>()
  for id, column in columns_of(trail.stops(), links) {
    slot_of[id] = grid.slots.size
    grid.slots.push(Slot { column, institution: id })
  }

  for i, link in links {
    thickness = 3 + 41 * min(link.count, trail.original) / trail.original
    var left = slot_of[link.ends().0]
    end = slot_of[link.ends().1]
    for column in grid.slots[left].column + 1..grid.slots[end].column {
      grid.slots.push(Slot { column })
      grid.spans.push(Span { link: i, left, right: grid.slots.size - 1, thickness })
      left = grid.slots.size - 1
    }

    grid.spans.push(Span { link: i, left, right: end, thickness })
  }

  grid
}

fn left_edge(column: Int) -> Int { margin + column * (card_width + column_gap) }

// ## Rows

fn Slot.middle(self) -> Int { @top + @height / 2 }

fn Slot.card(self) -> Card? {
  Card {
    institution: try @institution,
    corner: Point { x: left_edge(@column), y: @top },
    height: @height,
  }
}

// Even a thin ribbon needs room for its count.
fn Span.lane(self) -> Int { max(@thickness, 20) + 4 }

fn Grid.height_needed(self, slot: Int) -> Int {
  arriving = @spans.filter(span => span.right == slot).sum(span => span.lane())
  leaving = @spans.filter(span => span.left == slot).sum(span => span.lane())
  if @slots[slot].institution is none {
    arriving
  } else {
    max(card_height, max(arriving, leaving) + 16)
  }
}

// A slot would best be level with those that lead to it.
fn Grid.best_middle(self, slot: Int) -> Int {
  sources = @spans.filter(span => span.right == slot).map(span => @slots[span.left].middle())
  sources.sum() / max(sources.size, 1)
}

// Stacks a column's slots downward from their best places, and then lifts them all by the average
// distance that they were pushed.
fn Grid.place(edit self, column: Int) {
  var members = List<Int>()
  for i, slot in @slots {
    if slot.column == column { members.push(i) }
  }

  members.sort_by(slot => @best_middle(slot))
  var next_top: Int? = none, pushed = 0
  for slot in members {
    height = @height_needed(slot)
    best_top = @best_middle(slot) - height / 2
    top = max(best_top, next_top else best_top)
    @slots[slot].top = top
    @slots[slot].height = height
    pushed += top - best_top
    next_top = top + height + row_gap
  }

  for slot in members { @slots[slot].top -= pushed / members.size }
}

// ## Ribbons

fn Grid.ribbon(self, number: Int, link: Link) -> Ribbon {
  spans = @spans.filter(span => span.link == number)
  points = spans.flat_map(span => [@start_of(span), @end_of(span)])
  Ribbon {
    link,
    thickness: spans[0].thickness,
    points: if link.goes_back { points.reversed() } else { points },
  }
}

// The spans that share a slot's edge are in the order of their other ends, so they don't cross.
fn Grid.start_of(self, span: Span) -> Point {
  slot = @slots[span.left]
  sharing = @spans.filter(it => it.left == span.left).sorted_by(it => @slots[it.right].top)
  Point { x: left_edge(slot.column) + card_width, y: slot.middle() + offset_among(sharing, span) }
}

fn Grid.end_of(self, span: Span) -> Point {
  slot = @slots[span.right]
  sharing = @spans.filter(it => it.right == span.right).sorted_by(it => @slots[it.left].top)
  Point { x: left_edge(slot.column), y: slot.middle() + offset_among(sharing, span) }
}

fn offset_among(sharing: [Span], span: Span) -> Int {
  position = sharing.find(span) else panic("a span is on its own slot's edge")
  above = sharing[..position].sum(it => it.lane())
  above + span.lane() / 2 - sharing.sum(it => it.lane()) / 2
}

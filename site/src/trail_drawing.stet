// The drawing of a trail. A card is marked wherever the numbers stop adding up.
import unicode
import viewport
import extra/zoomable { Zoomable }
import ../../share/book { Book }
import ../../share/directory { Names }
import ../../share/trail { Account, Trail }
import ./trail_layout { Card, Point, Ribbon, card_width }
import ./wording { items }

pub view TrailDrawing(book: Book, trail: Trail) {
  <figure class="trail stack">
    // Shrunk to fit a phone, a trail couldn't be read, so there it scrolls sideways.
    if viewport.width < 640 {
      <div class="sideways" role="region" aria-label="The trail" tabindex="0">
        <Picture book={book} trail={trail}/>
      </div>
    } else {
      <Zoomable label="The trail"><Picture book={book} trail={trail}/></Zoomable>
    }
    <figcaption class="legend">
      <span class="returned">"Returned to the tribe"</span>
      <span class="held">"Held there"</span>
      <span class="passed">"Passed on"</span>
      <span class="unexplained">"Unexplained: the numbers stop adding up here"</span>
    </figcaption>
  </figure>
}

view Picture(book: Book, trail: Trail) {
  live drawing = trail_layout.draw(trail)
  live set_aside = book.replies.filter(reply => reply.standing is :set_aside)

  <svg
    viewBox="0 0 {@drawing.width} {@drawing.height}"
    width={@drawing.width}
    role="img"
    aria-label="Where the items went. The table of accounts has the same figures."
  >
    for ribbon in @drawing.ribbons key (ribbon.link.from, ribbon.link.to) {
      <RibbonBand ribbon={ribbon} names={book.names}/>
    }
    for ribbon in @drawing.ribbons key (ribbon.link.from, ribbon.link.to) {
      <RibbonCount ribbon={ribbon}/>
    }
    for card in @drawing.cards {
      <StopCard
        card={card}
        name={book.names.of(card.institution)}
        account={trail.account(card.institution)}
        is_disputed={@set_aside.any(reply => reply.entry.institution == card.institution)}
      />
    }
  </svg>
}

view RibbonBand(ribbon: Ribbon, names: Names) {
  live link = ribbon.link

  <path
    class="ribbon"
    class.goes-back={@link.goes_back}
    d={curve(ribbon.points)}
    stroke-width={ribbon.thickness}
  >
    <title>"{names.of(@link.from)} passed {items(@link.count)} to {names.of(@link.to)}"</title>
  </path>
}

// A smooth line that's level at each of the points.
fn curve(points: [Point]) -> Text {
  var path = "M {points[0].x} {points[0].y}"
  for i in 1..points.size {
    (from, to) = (points[i - 1], points[i])
    bend = (from.x + to.x) / 2
    path.add(" C {bend} {from.y} {bend} {to.y} {to.x} {to.y}")
  }

  path
}

// The count is at the receiver's end, and points to it.
view RibbonCount(ribbon: Ribbon) {
  live end = ribbon.points[ribbon.points.size - 1]
  live count = ribbon.link.count.with_commas()

  if ribbon.link.goes_back {
    <text class="count" x={@end.x + 4} y={@end.y + 5}>"‹ {@count}"</text>
  } else {
    <text class="count" x={@end.x - 4} y={@end.y + 5} text-anchor="end">"{@count} ›"</text>
  }
}

const padding = 12

// `is_disputed` says that a reply from this institution is set aside.
view StopCard(card: Card, name: Str, account: Account, is_disputed: Bool) {
  live unexplained = account.unexplained()

  // Being an svg of its own, it clips a name that's too wide.
  <svg
    class="stop"
    class.is-short={@unexplained > 0 or is_disputed}
    x={card.corner.x}
    y={card.corner.y}
    width={card_width}
    height={card.height}
  >
    <title>{name}</title>
    <rect class="paper" x="1" y="1" width={card_width - 2} height={card.height - 2} rx="8"/>
    for i, line in name_lines(name) key i {
      <text class="name" x={padding} y={25 + 18 * i}>{line}</text>
    }
    <text x={padding} y="65">"Received {account.received.with_commas()}"</text>
    for part in bar_parts(account) key part.kind {
      <rect class="part {part.kind}" x={part.x} y="73" width={part.width} height="8"/>
    }
    <text class="fates" x={padding} y="98">{fates(account)}</text>
    <text class="verdict" x={padding} y="116">{verdict(@unexplained, is_disputed)}</text>
  </svg>
}

fn verdict(unexplained: Int, is_disputed: Bool) -> Text {
  if unexplained > 0 { return "{unexplained.with_commas()} unexplained" }
  if is_disputed { "A reply is set aside" } else { "All accounted for" }
}

// The ribbons already say what was passed on.
fn fates(account: Account) -> Text {
  if account.held_as_of is none { return "No figures from them yet" }
  "{account.returned.with_commas()} returned, {account.held.with_commas()} held"
}

data BarPart { kind: Literal, x: F64, width: F64 }

fn bar_parts(account: Account) -> List<BarPart> {
  counts: List<(Literal, Int)> = [
    ("returned", account.returned),
    ("held", account.held),
    ("passed", account.passed),
    ("unexplained", account.unexplained()),
  ]

  var parts = List<BarPart>(), x = F64(padding)
  for (kind, count) in counts {
    width = F64(card_width - 2 * padding) * F64(count) / F64(account.received)
    parts.push(BarPart { kind, x, width })
    x += width
  }

  parts
}

const line_length = 26

// SVG doesn't wrap text, so this breaks a name into at most two lines.
fn name_lines(name: Str) -> List<Text> {
  var first = "", second = ""
  for word in name.words() {
    fits = second.is_empty() and first.char_count() + word.char_count() <= line_length
    if first.is_empty() or fits { first.add("{word} ") } else { second.add("{word} ") }
  }

  [first, second]
    .filter(line => not line.is_empty())
    .map(line => unicode.truncate(line.trim(), line_length))
}

expect name_lines("Kell College") == ["Kell College"]

expect name_lines("Harlow Museum of Natural History and the Decorative Arts")
  == ["Harlow Museum of Natural", "History and the Decorativ…"]

expect name_lines("Музей антропологии и этнографии имени Петра Великого")
  == ["Музей антропологии и", "этнографии имени Петра Ве…"]

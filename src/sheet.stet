// Puts together an enclosure's sheet: a title, two columns, the tray between them and a key.
import markup
import ./bands { Band }
import ./columns { Column }
import ./labels
import ./layout
import ./network { EnclosureId }
import ./routing
import ./survey { Survey, Use }
import ./svg { Font, row_height }
import ./tray { Frame }

const margin = 24
const top = 108
const key_width = 760
const key_column_width = 312
const key_mark_width = 54
const key_label_width = 72
const key_line_height = 20

pub fn draw(survey: Survey, id: EnclosureId) -> Text {
  net = survey.net
  enclosure = net.enclosures[id]
  folded = bands.in_enclosure(net, id)
  page = layout.arrange(survey, id, folded)
  ports = page.ports()
  routed = routing.route(folded, ports)
  subtitle = labels.subtitle(net.building, enclosure.location)

  left = Column(net, :left, page.left, top)
  var right = Column(net, :right, page.right, top)
  words_width = max(Font.title.width(enclosure.name), Font.detail.width(subtitle))
  width = max(
    left.width + tray.least_width(routed) + right.width,
    max(words_width, key_width) + 2 * margin,
  )
  right.edge = width
  frame = Frame { left: left.width, right: width - right.width, top, tray: routed, ports }
  bottom = top + page.height * row_height

  svg.document(width, bottom + 5 * key_line_height + 2 * margin, enclosure.name, [
    svg.text(margin, 44, enclosure.name, :title),
    svg.text(margin, 68, subtitle, :detail),
    svg.text(margin, 88, tally(folded), :small, svg.faint_ink),
    svg.box(frame.left, frame.right, top, bottom - top, svg.tray_fill),
    Html.join(page.left.map(block => left.draw(net, block))),
    Html.join(page.right.map(block => right.draw(net, block))),
    frame.draw(net),
    key_to_marks(margin, bottom + margin + 8),
    key_to_labels(margin + key_column_width, bottom + margin + 8),
  ])
}

fn tally(folded: [Band]) -> Text {
  total = folded.sum(band => Int(band.splices.size))
  singles = folded.count(band => band.splices.size == 1)
  splices = total.with_noun("splice", "splices")
  if singles == total { return splices }
  wide = (folded.size - singles).with_noun("band", "bands")
  "{splices}, {(total - singles).with_commas()} of them in {wide}"
}

fn key_to_marks(x: Int, first_y: Int) -> Html {
  y = List.filled_by(4, line => first_y + line * key_line_height)
  meaning_x = x + key_mark_width
  Html.join([
    key_line(meaning_x, y[0], svg.dot(x + 20, y[0], svg.ink), "splice"),
    key_line(meaning_x, y[1], tray.band("M{x} {y[1]}h40"), "band of splices in matching order"),
    key_line(meaning_x, y[2], svg.dot(x + 20, y[2], svg.paper), "loose end"),
    key_line(meaning_x, y[3], columns.break_mark(x + 20, y[3]), "broken somewhere along the cable"),
  ])
}

fn key_to_labels(x: Int, first_y: Int) -> Html {
  entries: List<(Use, Text, Text)> = [
    (:serves([]), "bold", "the apartments that it serves"),
    (:dark([]), "dark", "doesn't reach the incoming line"),
    (:cut_off([]), "cut off", "a break keeps it from these apartments"),
    (:unused, "unused", "it or its splitter is spliced, but leads to no apartment"),
    (:spare, "spare", "spliced at neither end"),
  ]
  var lines = List<Html>()
  for at, (use, sample, meaning) in entries {
    y = first_y + at * key_line_height
    (font, fill) = columns.label_style(use)
    lines.push(key_line(x + key_label_width, y, svg.text(x, y + 4, sample, font, fill), meaning))
  }

  Html.join(lines)
}

fn key_line(meaning_x: Int, y: Int, sample: Html, meaning: Str) -> Html {
  Html.join([sample, svg.text(meaning_x, y + 4, meaning, :small, svg.faint_ink)])
}

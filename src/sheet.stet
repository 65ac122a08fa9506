// Puts together an enclosure's sheet: a title, two columns and the tray between them.
import markup
import ./bands
import ./columns { Column }
import ./layout
import ./network { EnclosureId }
import ./survey { Survey }
import ./svg { Font, row_height }

const margin = 24
const top = 100

pub fn draw(survey: Survey, id: EnclosureId) -> Text {
  net = survey.net
  enclosure = net.enclosures[id]
  folded = bands.in_enclosure(net, id)
  page = layout.arrange(survey, id, folded)
  subtitle = [net.building, enclosure.location].filter(words => not words.is_empty()).join(" · ")

  left = Column(net, :left, page.left, top)
  var right = Column(net, :right, page.right, top)
  words_width = max(Font.title.width(enclosure.name), Font.detail.width(subtitle))
  width = max(left.width + right.width, words_width) + 2 * margin
  right.edge = width
  bottom = top + page.height * row_height

  svg.document(width, bottom + margin, enclosure.name, [
    svg.text(margin, 44, enclosure.name, :title),
    svg.text(margin, 68, subtitle, :detail),
    svg.box(left.width, width - right.width, top, bottom - top, svg.tray_fill),
    Html.join(page.left.map(block => left.draw(net, block))),
    Html.join(page.right.map(block => right.draw(net, block))),
  ])
}

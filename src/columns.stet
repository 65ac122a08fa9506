// Draws a column of cables and splitters, from the edge of the page to the tray.
import markup
import ./colors { Coat }
import ./labels
import ./layout { Block, Bundle, Row }
import ./network { Fiber, Network }
import ./sides { Side }
import ./survey { Use }
import ./svg { Font, row_height }

// Distances from the edge of the page.
const trunk = 24
const tube_end = 108
const fan_end = 148
const tag_start = fan_end + 4

const padding = 14
const jacket = "#39414d"
const splitter_case = "#d8e3ee"

// `edge` is the x of the page's edge on this side, and `top` is the y of level 0.
pub data Column { side: Side, edge: Int, top: Int, label_start: Int, width: Int }

// Makes the column as wide as its longest words need.
pub fn Column.new(net: Network, side: Side, blocks: [Block], top: Int) -> Column {
  rows = blocks.flat_map(block => block.rows())
  tag_width = rows.map(row => Font.small.width(labels.fiber_tag(net, row.fiber))).max() else 0
  label_start = tag_start + tag_width + padding
  label_width = rows.flat_map(row => row.label).map(line => Font.label.width(line)).max() else 0
  heading_end =
    blocks.map(block => detail_start(block) + Font.detail.width(block.heading.detail)).max() else 0
  Column {
    side,
    edge: 0,
    top,
    label_start,
    width: max(label_start + label_width, heading_end) + 2 * padding,
  }
}

fn detail_start(block: Block) -> Int { trunk + Font.heading.width(block.heading.name) + padding }

fn Column.x(self, inset: Int) -> Int {
  if @side is :left { @edge + inset } else { @edge - inset }
}

fn Column.y(self, block: Block, offset: Int) -> Int { @top + (block.top + offset) * row_height }

fn Column.middle(self, block: Block, bundle: Bundle) -> Int {
  (@y(block, bundle.rows[0].offset) + @y(block, bundle.rows[bundle.rows.size - 1].offset)) / 2
}

fn Column.text(self, inset: Int, y: Int, words: Str, font: Font, fill: Str) -> Html {
  svg.text(@x(inset), y, words, font, fill, if @side is :left { :start } else { :end })
}

pub fn Column.draw(self, net: Network, block: Block) -> Html {
  body = match block.part {
    :cable(_) => @cable(net, block)
    :splitter(_) => @splitter(net, block)
  }

  rows = block.rows().map(row => @row(net, row, @y(block, row.offset)))
  "<g>\n{body}{rows}</g>\n"
}

fn Column.heading(self, block: Block, fill: Str) -> Html {
  y = @y(block, 1) - 3
  Html.join([
    @text(trunk, y, block.heading.name, :heading, fill),
    @text(detail_start(block), y, block.heading.detail, :detail, fill),
  ])
}

// The jacket comes in from the edge and turns down. Tubes branch off it, and fan out into fibers.
fn Column.cable(self, net: Network, block: Block) -> Html {
  top = @y(block, 0) + 5
  bottom = @middle(block, block.bundles[block.bundles.size - 1]) + 12
  Html.join(
    block.bundles.map(bundle => @tube(net, block, bundle)) + [
      svg.box(@x(trunk - 8), @x(trunk + 8), top + 8, bottom - top - 8, jacket),
      svg.box(@x(-padding), @x(@width - padding), top, 23, jacket),
      @heading(block, svg.paper),
    ]
  )
}

fn Column.tube(self, net: Network, block: Block, bundle: Bundle) -> Html {
  :tube(cable, at) = bundle.group else panic("a cable's bundles are tubes")
  color = net.cables[cable].tubes[at].color
  (x, y) = (@x(tube_end), @middle(block, bundle))
  Html.join([
    @fan(net, block, bundle),
    svg.outlined("M{@x(trunk)} {y}H{x}", color.hex, 16),
    svg.stroke("M{x} {y - 8}v16", svg.ink, 1),
    @text(
      trunk + padding,
      y + 4,
      "{at + 1} {color.name}",
      :label,
      if color.is_pale { svg.ink } else { svg.paper },
    ),
  ])
}

fn Column.fan(self, net: Network, block: Block, bundle: Bundle) -> Html {
  (x, y) = (@x(tube_end), @middle(block, bundle))
  Html.join(bundle.rows.map(row => {
    strand(net, row.fiber, "M{x} {y}{svg.ease(x, y, @x(fan_end), @y(block, row.offset))}")
  }))
}

// A case whose legs all face the tray. Inside it, the input bends round into a wedge.
fn Column.splitter(self, net: Network, block: Block) -> Html {
  [input, outputs] = block.bundles else panic("a splitter has an input and outputs")
  top = @y(block, 0) + 5
  bottom = @y(block, block.height - 1) + 10
  middle = @middle(block, outputs)
  lead = "M{@x(fan_end)} {@middle(block, input)}H{@x(trunk + padding)}V{middle}H{@x(tube_end)}"
  wedge = "M{@x(tube_end - 36)} {middle}L{@x(tube_end)} {middle - 15}v30z"
  Html.join([
    svg.box(@x(padding), @x(fan_end - 2), top, bottom - top, splitter_case),
    svg.box(@x(padding), @x(@width - padding), top, 23, splitter_case),
    @heading(block, svg.ink),
    strand(net, input.rows[0].fiber, lead),
    @fan(net, block, outputs),
    svg.filled(wedge, jacket),
  ])
}

fn Column.row(self, net: Network, row: Row, y: Int) -> Html {
  var shapes: List<Html> = [
    strand(net, row.fiber, "M{@x(fan_end)} {y}H{@x(@width)}"),
    @text(tag_start, y - 6, labels.fiber_tag(net, row.fiber), :small, svg.faint_ink),
  ]
  (font, fill) = label_style(row.use)
  for at, line in row.label {
    lines_below = row.label.size - 1 - at
    shapes.push(@text(@label_start, y - 6 - lines_below * row_height / 2, line, font, fill))
  }

  if row.use is :broken(_) { shapes.push(break_mark(@x(@label_start - 10), y)) }
  if row.mate is none { shapes.push(svg.dot(@x(@width), y, svg.paper)) }
  "<g class=\"fiber\">\n{shapes}</g>\n"
}

pub fn label_style(use: Use) -> (Font, Text) {
  match use {
    :serves(_) => (:label, svg.ink)
    :dark(_) | :broken(_) => (:label, svg.warning_ink)
    :cut_off(_) => (:small, svg.warning_ink)
    :unused => (:small, svg.faint_ink)
    :spare => (:aside, svg.spare_ink)
  }
}

pub fn break_mark(x: Int, y: Int) -> Html {
  cross = "M{x - 5} {y - 5}l10 10m0 -10l-10 10"
  Html.join([svg.stroke(cross, svg.paper, 7), svg.stroke(cross, svg.warning_ink, 2)])
}

// Draws a length of fiber in its own color. A splitter's legs have none, so they're clear.
pub fn strand(net: Network, fiber: Fiber, path: Str) -> Html {
  coat = match fiber.group {
    :tube(cable, tube) => net.cables[cable].tubes[tube].coats[fiber.number - 1]
    :input(_) | :outputs(_) => Coat { color: :clear }
  }

  plain = svg.outlined(path, coat.color.hex, 3)
  if not coat.is_ringed { return plain }
  Html.join([plain, svg.rings(path, if coat.color is :black { svg.paper } else { svg.ink }, 3)])
}

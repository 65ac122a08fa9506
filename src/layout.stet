// Stacks an enclosure's cables and splitters in two columns, with a row for each fiber.
// Heights and levels here are counted in rows of the page's grid, from the top of the columns.
import ./bands { Band }
import ./labels { Heading }
import ./network { EnclosureId, End, Fiber, Group, Part, Place }
import ./sides { Side }
import ./survey { Survey, Use }

// `offset` is the level of the fiber's line below the top of its block. The label is above that.
pub data Row { fiber: Fiber, offset: Int, use: Use, label: List<Text>, mate: Fiber? }

// A tube, or a splitter's input or outputs.
pub type Bundle { pub readonly group: Group, pub readonly rows: List<Row> }
  // Fibers keep their numbered order, from the top down.
  claim every at, row in @rows { row.fiber.group == @group and row.fiber.number == at + 1 }
  claim every at in 1..@rows.size { @rows[at - 1].offset < @rows[at].offset }

pub data Block { part: Part, heading: Heading, bundles: List<Bundle>, height: Int, top: Int = 0 }
pub data Layout { left: List<Block>, right: List<Block>, height: Int }

// Where a fiber meets the tray between the columns.
pub data Port { side: Side, level: Int }

pub fn Block.rows(self) -> List<Row> { @bundles.flat_map(bundle => bundle.rows) }

pub fn Layout.column(self, side: Side) -> [Block] {
  if side is :left { @left } else { @right }
}

pub fn Layout.ports(self) -> Map<Fiber, Port> {
  var ports = Map<Fiber, Port>()
  for side in Side.all {
    for fiber, level in levels(@column(side)) { ports[fiber] = Port { side, level } }
  }

  ports
}

pub fn arrange(survey: Survey, enclosure: EnclosureId, bands: [Band]) -> Layout {
  var left = List<Block>(), right = List<Block>()
  for part, side in sides.choose(survey, enclosure, bands) {
    edit column = if side is :left { left } else { right }
    column.push(block_for(survey, :enclosure(enclosure), part))
  }

  height = max(left.sum(block => block.height), right.sum(block => block.height))
  stack(edit left, height, Map())

  // Putting the right column in the order of its mates keeps splices from crossing.
  left_levels = levels(left)
  right.sort_by(block => middle_splice(block, left_levels)?.mate_level else height)
  stack(edit right, height, left_levels)
  stack(edit left, height, levels(right))
  Layout { left, right, height }
}

fn block_for(survey: Survey, place: Place, part: Part) -> Block {
  var bundles = List<Bundle>(), offset = 1  // The heading takes the first row.
  for group in survey.net.groups(part) {
    bundles.push(bundle_for(survey, place, group, edit offset))
  }

  Block { part, heading: labels.heading(survey, place, part), bundles, height: offset + 1 }
}

fn bundle_for(survey: Survey, place: Place, group: Group, edit offset: Int) -> Bundle {
  // Every fiber gets a row, which has that fiber's own use and splice.
  claim result.group == group and result.rows.size == survey.net.fiber_count(group)
  claim every row in result.rows {
    end = End { fiber: row.fiber, place }
    row.use == survey.use_of(end) and row.mate == survey.net.splices.mates.get(end)?.fiber
  }

  var rows = List<Row>()
  for at in 0..survey.net.fiber_count(group) {
    invariant every row in rows { row.offset <= offset }

    end = End { fiber: Fiber { group, number: at + 1 }, place }
    use = survey.use_of(end)
    label = labels.use_lines(survey.net, use)

    // The fiber's own row holds one line of its label, and each extra row holds two.
    offset += 1 + label.size / 2
    rows.push(Row {
      fiber: end.fiber,
      offset,
      use,
      label,
      mate: survey.net.splices.mates.get(end)?.fiber,
    })
  }

  Bundle { group, rows }
}

// Lowers each block toward its mates across the page, as far as the column's height allows.
fn stack(edit column: List<Block>, height: Int, across: Map<Fiber, Int>) {
  var highest = 0, lowest = height - column.sum(block => block.height)
  for edit block in column {
    wanted = middle_splice(block, across).map(splice => splice.mate_level - splice.offset)
    block.top = (wanted else highest).clamp(highest, lowest)
    highest = block.top + block.height
    lowest += block.height
  }
}

data Crossing { offset: Int, mate_level: Int }

// Returns the middle one of the block's splices that cross the page.
fn middle_splice(block: Block, across: Map<Fiber, Int>) -> Crossing? {
  crossings = block.rows()
    .filter_map(row => Crossing { offset: row.offset, mate_level: try across.get(try row.mate) })
  crossings.get(crossings.size / 2)
}

fn levels(column: [Block]) -> Map<Fiber, Int> {
  Map.of_pairs(
    column.flat_map(block => block.rows().map(row => (row.fiber, block.top + row.offset)))
  )
}

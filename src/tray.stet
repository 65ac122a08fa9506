// Draws the splices between the two columns.
import markup
import ./columns { strand }
import ./layout { Port }
import ./network { Fiber, Network }
import ./routing { Route, Terminal, Tray }
import ./sides { Side }
import ./svg { Font, row_height }

const lane_width = 18

// Between each column and the lanes, a band's fibers gather, and then its size is shown.
const funnel_width = 48
const apron_width = 76

const band_ink = "#4d6480"
const funnel_fill = "#d5dde8"

// `left` and `right` are the x of the tray's edges, and `top` is the y of level 0.
pub data Frame { left: Int, right: Int, top: Int, tray: Tray, ports: Map<Fiber, Port> }

pub fn least_width(tray: Tray) -> Int { 2 * apron_width + tray.width * lane_width }

pub fn Frame.draw(self, net: Network) -> Html {
  Html.join(@tray.routes.map(route => @splices(net, route)))
}

fn Frame.x(self, side: Side, inset: Int) -> Int {
  if side is :left { @left + inset } else { @right - inset }
}

fn Frame.y(self, port: Port) -> Int { @top + port.level * row_height }

// A single fiber keeps its color across the tray, which makes it easy to follow to its splice.
fn Frame.splices(self, net: Network, route: Route) -> Html {
  body = if route.from.fibers is [fiber] {
    path = @path(route, inset: 0)
    Html.join([svg.stroke(path, svg.tray_fill, 9), strand(net, fiber, path)])
  } else {
    path = @path(route, inset: funnel_width)
    Html.join([
      svg.stroke(path, svg.tray_fill, 14),
      band(path),
      @funnel(net, route.from, route.from.fibers),
      @funnel(net, route.to, route.from.fibers),
    ])
  }

  marks =
    route.to.fibers.map(fiber => svg.dot(@x(route.to.port.side, 0), @y(@ports[fiber]), svg.ink))
  "<g class=\"route\">\n{body}{marks}</g>\n"
}

pub fn band(path: Str) -> Html { svg.stroke(path, band_ink, 10) }

// Gathers one end of a band, in the colors of the fibers that it `carries`.
fn Frame.funnel(self, net: Network, end: Terminal, carries: [Fiber]) -> Html {
  side = end.port.side
  (edge, neck, y) = (@x(side, 0), @x(side, funnel_width), @y(end.port))
  levels = end.fibers.map(fiber => @y(@ports[fiber]))
  (high, low) = (levels[0] - 7, levels[levels.size - 1] + 7)
  outline =
    "M{edge} {high}{svg.ease(edge, high, neck, y - 7)}v14{svg.ease(neck, y + 7, edge, low)}z"
  var shapes: List<Html> = [svg.filled(outline, funnel_fill)]
  for at, level in levels {
    shapes.push(strand(net, carries[at], "M{edge} {level}{svg.ease(edge, level, neck, y)}"))
  }

  size = "×{carries.size}"
  (tag_start, tag_end) =
    (@x(side, funnel_width - 4), @x(side, funnel_width + 6 + Font.label.width(size)))
  Html.join(
    shapes + [
      svg.box(tag_start, tag_end, y - 9, 18, band_ink),
      svg.text((tag_start + tag_end) / 2, y + 4, size, :label, svg.paper, :middle),
    ]
  )
}

// The route with rounded corners. It starts and ends `inset` from the tray's edges.
fn Frame.path(self, route: Route, inset: Int) -> Text {
  first_lane = (@left + @right - @tray.width * lane_width) / 2
  points = route.corners.map(corner => {
    x = if corner.x == 0 {
      @x(:left, inset)
    } else if corner.x == @tray.width {
      @x(:right, inset)
    } else {
      first_lane + corner.x * lane_width
    }

    (x, @top + corner.y * row_height / 2)
  })

  svg.rounded(points)
}

// A scale drawing in SVG, with a panel for each scene.
import markup
import ./assessment { Assessment }
import ./geometry { Point }
import ./scene { Bounds, Mark, Role, Scene, Spot, scenes }
import ./survey { Load, Position, millimetres }

// Sizes in pixels.
const plot_size = 400.0
const margin = 50.0
const heading_height = 80.0
const load_height = 26.0
const letter_width = 7.0
const line_height = 12.0

table colour(role: Role) -> Str {
  :least    => "#1f66b3"
  :greatest => "#1a7f4b"
  :collapse => "#c62828"
}

pub fn svg(found: Assessment) -> Text {
  frame = Frame(found)
  subject = draw_subject(found, frame)
  panel_width = plot_size + 2 * margin
  var panels = List<Html>()
  for at, shown in scenes(found) {
    panels.push("""
      <svg x="{F64(at) * panel_width}">{subject}{draw_scene(shown, frame)}</svg>

      """)
  }

  width = F64(panels.size) * panel_width
  height = (frame.pixel(frame.bounds.low).y + margin).ceil()
  page: Html = """
    <svg xmlns="http://www.w3.org/2000/svg" width="{width}" height="{height}"
      viewBox="0 0 {width} {height}" font-family="sans-serif" font-size="12">
    <rect width="{width}" height="{height}" fill="white"/>
    {panels}</svg>

    """
  page.xml()
}

// Fits the survey's millimetres into a panel, below the headings and the loads.
type Frame { bounds: Bounds, scale: F64, top_left: Spot }

fn Frame.new(found: Assessment) -> Frame {
  bounds = Bounds.around(found.masonry.inner + found.masonry.outer + fill_pieces(found).join([]))
  size = bounds.high - bounds.low
  scale = plot_size / max(size.x, size.y)
  var load_count = found.survey.existing_loads.size + found.survey.proposed_loads.size
  if found.weakest_movable() is not none { load_count += 1 }
  top = heading_height + F64(load_count) * load_height + 10
  Frame { bounds, scale, top_left: Spot { x: margin + (plot_size - size.x * scale) / 2, y: top } }
}

fn Frame.pixel(self, spot: Spot) -> Spot {
  exact = @top_left + Spot { x: spot.x - @bounds.low.x, y: @bounds.high.y - spot.y } * @scale
  Spot { x: (exact.x * 100).round() / 100, y: (exact.y * 100).round() / 100 }
}

fn Frame.pixel_x(self, x: Position) -> F64 { @pixel(Spot { x: F64(millimetres(x)), y: 0 }).x }

fn Frame.path(self, spots: [Spot]) -> Text {
  spots.map(spot => @pixel(spot)).map(pixel => "{pixel.x},{pixel.y}").join(" ")
}

fn Frame.outline(self, corners: [Point]) -> Text { @path(corners.map(point => Spot.at(point))) }

fn fill_pieces(found: Assessment) -> List<List<Point>> {
  fill = found.survey.fill else return []
  pieces = found.skyline.strips.map(strip => strip.space_below(millimetres(fill.level)))
  pieces.filter(corners => not corners.is_empty())
}

// The fill and the stones, which are the same in every panel.
fn draw_subject(found: Assessment, frame: Frame) -> Html {
  var rubble = List<Html>(), stones = List<Html>()
  for corners in fill_pieces(found) { rubble.push("<polygon points='{frame.outline(corners)}'/>") }
  for block in 0..found.masonry.block_count() {
    points = frame.outline(found.masonry.corners(block))
    stones.push(
      "<polygon points='{points}'><title>{found.masonry.block_name(block)}</title></polygon>"
    )
  }

  """
    <g fill="#e4e2de" stroke="#e4e2de">{rubble}</g>
    <g fill="#ecdcb8" stroke="#7a6a4a" stroke-width="0.8">{stones}</g>

    """
}

fn draw_scene(shown: Scene, frame: Frame) -> Html {
  var parts: List<Html> = [
    "<text x='{margin}' y='28' font-size='15' font-weight='bold'>{shown.title}</text>\n",
  ]
  for row, load in shown.loads {
    parts.push(draw_load(load, frame.top_left.y - 10 - F64(row) * load_height, frame))
  }

  for row, line in shown.traces {
    ink = colour(line.role)
    parts.push("""
      <text x="{margin}" y="{48 + 16 * row}" fill="{ink}">{line.caption}</text>
      <polyline points="{frame.path(line.spots)}" fill="none" stroke="{ink}" stroke-width="2"/>

      """)
  }

  var labels = List<Label>()
  for mark in shown.marks {
    var label = Label(mark, frame)
    while labels.any(earlier => label.covers(earlier)) { label.spot.y += line_height }
    parts.push(draw_mark(mark, label, frame))
    labels.push(label)
  }

  "{parts}"
}

// An arrow or a band that ends at `y`, with the load's name above it.
fn draw_load(load: Load, y: F64, frame: Frame) -> Html {
  (left, right) = match load {
    :point(point) => (frame.pixel_x(point.x) - 5, frame.pixel_x(point.x) + 5)
    :spread(spread) => (frame.pixel_x(spread.from), frame.pixel_x(spread.to))
  }

  middle = (left + right) / 2
  underside: Text = if load is :point(_) { "{middle},{y}" } else { "{right},{y} {left},{y}" }
  """
    <polygon points="{left},{y - 9} {right},{y - 9} {underside}" fill="#6b7785"/>
    <text x="{middle}" y="{y - 12}" text-anchor="middle" font-size="11">{load.title()}</text>

    """
}

// The word beside a mark. `spot` is the middle of its baseline.
type Label { word: Text, spot: Spot }

fn Label.new(mark: Mark, frame: Frame) -> Label {
  (word, drop) = match mark.mode {
    :hinges_inner | :hinges_outer => ("hinge", 4 - (16 * mark.away.y).round())
    :slides => ("slides", 18.0)
    :opens => ("comes apart", 18.0)
  }

  Label { word, spot: frame.pixel(mark.spot) + Spot { x: (26 * mark.away.x).round(), y: drop } }
}

// Nothing is lost where a word covers the same word.
fn Label.covers(self, other: Label) -> Bool {
  gap = @spot - other.spot
  @word != other.word
    and gap.x.abs() < F64(@word.size + other.word.size) * letter_width / 2
    and gap.y.abs() < line_height
}

// The shape is hollow, so that it can't hide another.
fn draw_mark(mark: Mark, label: Label, frame: Frame) -> Html {
  Spot { x, y } = frame.pixel(mark.spot)
  corner_radius = if mark.mode is :hinges_inner | :hinges_outer { 5 } else { 0 }
  """
    <rect x="{x - 5}" y="{y - 5}" width="10" height="10" rx="{corner_radius}" fill="none"
      pointer-events="all" stroke="#c62828" stroke-width="2"><title>{mark.joint_name}</title></rect>
    <text x="{label.spot.x}" y="{label.spot.y}" text-anchor="middle"
      stroke="white" stroke-width="3" paint-order="stroke">{label.word}</text>

    """
}

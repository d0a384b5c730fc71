// The SVG elements that the diagram is made of. Every name is escaped on its way into one.
import markup

pub data Point { x: F64, y: F64 }
pub data Rect { left: F64, top: F64, right: F64, bottom: F64 }

pub fn Rect.surrounds(self, inner: Rect) -> Bool {
  @left <= inner.left and inner.right <= @right and @top <= inner.top and inner.bottom <= @bottom
}

pub fn Rect.nearest_to(self, point: Point) -> Point {
  Point { x: point.x.clamp(@left, @right), y: point.y.clamp(@top, @bottom) }
}

// Which part of a text is at its position.
pub type Anchor = start | middle | end

pub const ink = "#1f2933"

const style: Html = embed "style.html"

// Only a diagram with runs has these.
pub const run_style: Html = embed "run_style.html"

fn px(length: F64) -> Text { length.to_fixed(1) }

pub fn document(width: F64, height: F64, title: Str, body: [Html]) -> Text {
  svg: Html = """
    <svg xmlns="http://www.w3.org/2000/svg" width="{px(width)}" height="{px(height)}" viewBox="0 0 {px(width)} {px(height)}">
    <title>{title}</title>
    {style}<rect width="100%" height="100%" fill="white"/>
    {Html.join(body)}</svg>

    """
  svg.xml()
}

pub fn line(class: Str, from: Point, to: Point, color: Str = ink) -> Html {
  """
    <line class="{class}" x1="{px(from.x)}" y1="{px(from.y)}" x2="{px(to.x)}" y2="{px(to.y)}" stroke="{color}"/>

    """
}

// A viewer skips a rectangle whose width is written as 0, outline and all.
const least_width = 0.1

pub fn rect(class: Str, area: Rect) -> Html {
  width = max(area.right - area.left, least_width)
  left = (area.left + area.right - width) / 2.0
  height = area.bottom - area.top
  """
    <rect class="{class}" x="{px(left)}" y="{px(area.top)}" width="{px(width)}" height="{px(height)}"/>

    """
}

pub fn dot(class: Str, at: Point, radius: F64, color: Str) -> Html {
  """
    <circle class="{class}" cx="{px(at.x)}" cy="{px(at.y)}" r="{px(radius)}" fill="{color}"/>

    """
}

pub fn diamond(class: Str, at: Point, radius: F64, color: Str) -> Html {
  Point { x, y } = at
  corners = [(x, y - radius), (x + radius, y), (x, y + radius), (x - radius, y)]
  points = corners.map(corner => "{px(corner.0)},{px(corner.1)}").join(" ")
  """
    <polygon class="{class}" points="{points}" fill="{color}"/>

    """
}

pub fn cross(class: Str, at: Point, radius: F64, color: Str) -> Html {
  Html.join([radius, -radius].map(rise => {
    from = Point { x: at.x - radius, y: at.y + rise }
    line(class, from, Point { x: at.x + radius, y: at.y - rise }, color)
  }))
}

// `at` is on the text's baseline.
pub fn text(class: Str, at: Point, words: Str, anchor: Anchor = :start, color: Str = ink) -> Html {
  """
    <text class="{class}" x="{px(at.x)}" y="{px(at.y)}" text-anchor="{anchor.name}" fill="{color}">{words}</text>

    """
}

// Turns a shape so that its text reads upward.
pub fn upright(pivot: Point, shape: Html) -> Html {
  "<g transform=\"rotate(-90 {px(pivot.x)} {px(pivot.y)})\">{shape}</g>\n"
}

pub fn with_tooltip(tip: Str, group: [Html]) -> Html {
  "<g><title>{tip}</title>\n{Html.join(group)}</g>\n"
}

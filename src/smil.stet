// SVG's animation elements. Html templates take no data in these, so this module alone writes raw
// markup, and it puts only numbers and literals in it.
import markup

pub data Point { x: F64, y: F64 }

pub fn Point.pair(self) -> Text { "{number(@x)} {number(@y)}" }

pub fn number(value: F64) -> F64 { (value * 1000.0).round() / 1000.0 }

pub data Period { start: Duration, length: Duration }

fn timing(period: Period) -> Text {
  "begin=\"{period.start.ms()}ms\" dur=\"{period.length.ms()}ms\" fill=\"freeze\""
}

const eased = `calcMode="spline" keyTimes="0;1" keySplines=".4 0 .2 1"`

fn set_display(value: Literal, start: Duration, end: Duration?) -> Html {
  until = if end is some(time) { " end=\"{time.ms()}ms\"" } else { "" }
  markup.any_html("<set attributeName=\"display\" to=\"{value}\" begin=\"{start.ms()}ms\"{until}/>")
}

// A viewer that can't animate shows only what starts at 0, so a thumbnail spoils nothing.
pub fn shown(start: Duration, end: Duration?, content: Html) -> Html {
  if start > 0s {
    return "<g display=\"none\">{set_display("inline", start, end)}{content}</g>\n"
  }

  time = end else return content
  "<g>{set_display("none", time, none)}{content}</g>\n"
}

// Shows each value from its time until the next one that differs.
pub fn changing<T: Equal + Copy>(values: [(Duration, T)], draw: fn(T) -> Html) -> Html {
  var changes = copy values
  changes.dedup_by(change => change.1)

  var drawn: Html = ""
  for index, (start, value) in changes {
    drawn.add(shown(start, changes.get(index + 1).map(next => next.0), draw(value)))
  }

  drawn
}

const controls_source: Str = embed "controls.js"

// The script that moves a live show's clock.
pub fn controls() -> Html {
  markup.any_html("<script><![CDATA[\n{controls_source}]]></script>")
}

// The rest animate the element that they're put in.

pub fn slide(from: Point, to: Point, period: Period) -> Html {
  values = "values=\"{from.pair()};{to.pair()}\""
  markup.any_html(
    "<animateTransform attributeName=\"transform\" type=\"translate\" {values} {timing(period)} {eased}/>\n"
  )
}

pub fn tween(attribute: Literal, from: F64, to: F64, period: Period) -> Html {
  values = "values=\"{number(from)};{number(to)}\""
  markup.any_html("<animate attributeName=\"{attribute}\" {values} {timing(period)} {eased}/>\n")
}

// Grows on the way, as if it came toward the audience.
pub fn zoom(from: F64, to: F64, period: Period) -> Html {
  values = "values=\"{number(from)};{number(max(from, to) * 1.35)};{number(to)}\""
  markup.any_html(
    "<animateTransform attributeName=\"transform\" type=\"scale\" {values} {timing(period)}/>"
  )
}

// Throws the element from the origin to `to`.
pub fn arc(to: Point, period: Period) -> Html {
  peak = Point { x: to.x / 2.0, y: min(to.y, 0.0) - 160.0 }
  markup.any_html(
    "<animateMotion path=\"M0 0 Q{peak.pair()} {to.pair()}\" {timing(period)} {eased}/>"
  )
}

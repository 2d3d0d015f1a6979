// Plays an animation from its markup alone, to find the text that the audience would see.
import html
import ./layout

pub data Label { text: Text, x: F64, y: F64 }

// How an open element is placed on the screen, apart from its own transform.
data Layer { x: F64 = 0.0, y: F64 = 0.0, scale: F64 = 1.0, is_visible: Bool = true }

fn numbers(text: Str) -> List<F64> {
  text.split_in(separators).filter_map(word => word.to_float())
}

const separators = ascii_set(" ;()MQms")

fn attribute(tag: html.Tag, name: Str) -> List<F64> { numbers(tag.get(name) else "") }

// `transform` is a translation, a scale, or both in that order.
fn Layer.transformed(self, transform: Str) -> Layer {
  values = numbers(transform)
  var layer = copy self
  if transform.starts_with("translate") {
    layer.x += values[0] * @scale
    layer.y += values[1] * @scale
  }

  if transform.contains("scale") { layer.scale *= values[values.size - 1] }
  layer
}

// Movement is taken to be done as soon as it begins. A time of none is a viewer that can't animate.
pub fn labels_at(svg: [html.Token], time: Duration?) -> List<Label> {
  now = F64(time?.ms() else -1)
  var layers = [Layer {}] + List<Layer>(), labels = List<Label>(), text_at: List<F64> = []
  for token in svg {
    top = layers.size - 1
    layer = layers[top]
    match token {
      :start(tag) if tag.name == "g" => {
        placed = layer.transformed(tag.get("transform") else "")
        layers.push(Layer {
          ..placed,
          is_visible: layer.is_visible and tag.get("display") != "none",
        })
      }
      :start(tag) if tag.name == "text" => text_at = attribute(tag, "x") + attribute(tag, "y")
      :start(tag) if attribute(tag, "begin").any(begin => begin <= now) => {
        parent = layers[top - 1]
        if tag.name == "set" and attribute(tag, "end").all(end => now < end) {
          layers[top].is_visible = parent.is_visible and tag.get("to") != "none"
        } else if tag.name == "animatemotion" {
          path = attribute(tag, "path")
          layers[top].x += path[path.size - 2] * parent.scale
          layers[top].y += path[path.size - 1] * parent.scale
        } else if tag.get("type") == "translate" {
          values = attribute(tag, "values")
          layers[top].x = parent.x + values[2] * parent.scale
          layers[top].y = parent.y + values[3] * parent.scale
        }
      }
      :text(text) if layer.is_visible and not text_at.is_empty() => {
        x = layer.x + text_at[0] * layer.scale
        label = Label { text, x, y: layer.y + text_at[1] * layer.scale }
        labels.retain(below => below != label)  // An exact copy hides the one below it.
        labels.push(label)
      }
      :end(name) if name == "g" => layers.truncate(top)
      :end(_) => text_at.clear()
      else => {}
    }
  }

  labels
}

// Reads a board of one column from the top, with each row's text from left to right.
pub fn board_at(svg: [html.Token], time: Duration?) -> List<Text> {
  labels = labels_at(svg, time)
  area = layout.board_area
  on_board =
    labels.filter(it => it.x < area.left + area.width and area.top < it.y < area.top + area.height)
  on_board.filter(it => it.text.starts_with("Entry")).sorted_by(it => it.y).map(name => {
    on_board
      .filter(it => (it.y - name.y).abs() < 20.0)
      .sorted_by(it => it.x)
      .map(it => it.text)
      .join(" | ")
  })
}

pub fn panel_at(svg: [html.Token], time: Duration?) -> Text {
  on_panel = labels_at(svg, time).filter(it => it.x > layout.panel_area.left)
  on_panel.sorted_by(it => (it.y, it.x)).map(it => it.text).join(" ")
}

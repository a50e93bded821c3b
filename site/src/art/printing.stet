// Writes the strip of frozen poses as an SVG file.
import ../rules/fall { Fall, height_text }
import ../rules/flight { Flight }
import ../rules/naming { name_of }
import ./body { in_flight }
import ./diver { pieces_of }
import ./splash { splash_of }

const plate_size = 240
const plate_pitch = 250
const margin = 40

pub fn file_name(fall: Fall) -> Text { "dive-{name_of(fall.flight).number()}.svg" }

pub fn strip_file(fall: Fall) -> Text {
  name = name_of(fall.flight)
  width = 2 * margin + fall.poses.size * plate_pitch + plate_size
  var lines: List<Text> = [
    "<svg xmlns='http://www.w3.org/2000/svg' viewBox='0 0 {width} 440' font-family='Georgia, serif' fill='#14314a'>",
    "<rect width='{width}' height='440' fill='#fbf5e9'/>",
    "<text x='{margin}' y='80' font-size='48'>{name.title()}</text>",
    "<text x='{width - margin}' y='80' font-size='32' text-anchor='end'>No. {name.number()}, from the {fall.flight.launch.ledge.title}</text>",
  ]

  for i, pose in fall.poses { lines.push(plate(i, figure(pose), height_text(pose))) }
  lines.push(plate(fall.poses.size, splash(fall.flight), "splash"))
  lines.push("</svg>\n")
  lines.join("\n")
}

fn plate(number: Int, drawing: Str, label: Str) -> Text {
  half = plate_size / 2
  "<g transform='translate({margin + number * plate_pitch + half} 240)'>"
    + "<rect x='{-half}' y='{-half}' width='{plate_size}' height='{plate_size}' rx='6'/>{drawing}"
    + "<text y='{half + 40}' font-size='28' text-anchor='middle'>{label}</text></g>"
}

fn figure(flight: Flight) -> Text {
  paths = pieces_of(in_flight(flight)).map(piece => path(piece.outline, piece.paint.color)).join("")
  "<g stroke='#57202a' stroke-width='2.4' stroke-linejoin='round' paint-order='stroke'>{paths}</g>"
}

fn splash(flight: Flight) -> Text {
  water = splash_of(flight)
  paths = water.layers(1.0).map(layer => path(layer.outline, layer.color)).join("")

  // The inner picture cuts off whatever would spill out of the plate.
  "<svg x='-120' y='-120' width='240' height='240' viewBox='-120 -190 240 240'>"
    + "<rect x='-120' width='240' height='50' fill='#14859a'/>"
    + "<g transform='scale({water.plate_scale()})'>{paths}</g></svg>"
}

fn path(outline: Str, color: Str) -> Text { "<path d='{outline}' fill='{color}'/>" }

// Packs a tray of pebbles, and prints a picture of it as SVG. Loose pebbles are orange, and a line
// joins each two that touch.

import grains { Container, Packing }
import markup
import random

const width = 900.0
const height = 600.0

fn main() {
  // Most pebbles are small, and a few are up to five times as wide.
  var rng = random.new(2027)
  sizes = List.filled_by(250, _ => 1.0 + 4.0 * rng.float().powi(5))

  packing = grains.pack(sizes, Container.rectangle(width, height, :solid), edit rng)
  Console.print(picture(packing).text())

  percent = (100.0 * packing.density).to_fixed(1)
  Log.line(
    "{packing.outcome}: {percent}% full, {packing.contacts.size} contacts, {packing.rattlers.size} loose"
  )
}

fn picture(packing: Packing) -> Html {
  var pebbles = List<Html>(), lines = List<Html>()
  for at, grain in packing.grains {
    color = if packing.rattlers.has(at) {
      "#e8923c"
    } else {
      ["#8fa3ad", "#a9b7b9", "#c4c6bc"][at % 3]
    }

    pebbles.push(
      "<circle cx='{grain.center.x}' cy='{grain.center.y}' r='{grain.radius}' fill='{color}'/>"
    )
  }

  for contact in packing.contacts {
    (from, to) = (packing.grains[contact.first].center, packing.grains[contact.second].center)
    lines.push("<line x1='{from.x}' y1='{from.y}' x2='{to.x}' y2='{to.y}'/>")
  }

  """
    <svg xmlns="http://www.w3.org/2000/svg" width="{width}" height="{height}">
    <rect width="{width}" height="{height}" fill="#22303a"/>
    {pebbles}
    <g stroke="#4d626e">{lines}</g>
    </svg>
    """
}

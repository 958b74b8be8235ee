// Drives a truck around a roundabout and into a tight loop, and a luggage train through a slalom.
// In a yard, the truck's trailer hits a post. It prints an SVG picture of each run, with a caption
// that says how it went.

import math { pi }
import tow { Encounter, Obstacle, Point, Run, Unit, arc, block, line, point, post, rectangle }
import ./picture { Panel }

// In meters. The leader is the middle of the tractor's front axle, so its limit is the steering
// lock.
const tractor = Unit {
  axle_distance: 3.8,
  hitch_offset: -0.6,
  outline: rectangle(front: 5.2, rear: 0.8, width: 2.5),
  turning_limit: 45.0.to_radians(),
}

const semitrailer = Unit {
  axle_distance: 7.7,
  outline: rectangle(front: 9.3, rear: 4.3, width: 2.55),
  turning_limit: 60.0.to_radians(),
}

const luggage_cart = Unit {
  axle_distance: 2.8,
  hitch_offset: 0.6,
  outline: rectangle(front: 2.0, rear: 0.4, width: 1.5),
  turning_limit: 70.0.to_radians(),
}

fn caption(run: Run, last_unit: Int) -> Text {
  ending = match run.ending {
    :arrived => "arrived"
    :folded(hitch) => "hitch {hitch} folded after {run.last_step().traveled.to_fixed(1)} m"
  }

  "{ending}, strayed {run.stray(last_unit).distance.to_fixed(2)} m, swept {run.swept().area.to_fixed(0)} m²"
}

fn caption_of_contact(contact: Encounter) -> Text {
  "unit {contact.unit} hits obstacle {contact.obstacle} after {contact.step.traveled.to_fixed(1)} m"
}

fn panel(title: Str, path: [Point], units: [Unit], obstacles: [Obstacle] = []) -> Panel {
  run = tow.follow(path, units)
  contact = copy run.contacts(obstacles).first()
  text = if contact is some(first) {
    caption_of_contact(first)
  } else {
    caption(run, units.size - 1)
  }

  Panel { title, caption: text, path, units, run, obstacles, contact }
}

fn main() {
  roundabout =
    [point(-8.0, -12.0)] + arc(point(0.0, 0.0), 12.0, -pi / 2.0, pi, 270) + [point(-12.0, -26.0)]
  tight_loop = [point(-8.0, -7.0)] + arc(point(6.0, 0.0), 7.0, -pi / 2.0, pi, 270)
  slalom = List.filled_by(200, index => {
    x = F64(index) * 0.17
    point(x - 9.0, 7.0 * (1.0 - (x / 4.5).cos()) - 12.0)
  })

  corner = arc(point(0.0, -6.0), 12.0, -pi / 2.0, 0.0, 90) + [point(12.0, 14.0)]
  yard = [
    post(point(7.0, -10.0), radius: 0.3),
    line([point(15.0, -20.0), point(15.0, 16.0)]),
    block([point(-14.0, -8.0), point(2.0, -8.0), point(2.0, 10.0), point(-14.0, 10.0)]),
  ]

  Console.print(
    picture.draw([
      panel("Roundabout", roundabout, [tractor, semitrailer]),
      panel("Tight loop", tight_loop, [tractor, semitrailer]),
      panel("Luggage train", slalom, List.filled(4, luggage_cart)),
      panel("Yard", corner, [tractor, semitrailer], yard),
    ]).text()
  )
}

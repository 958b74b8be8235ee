// Draws runs side by side, as SVG.

import markup
import tow { Encounter, Obstacle, Point, Run, Unit }

// Each panel shows this many meters each way, around the origin.
const panel_size = 56

pub data Panel {
  title: Text,
  caption: Text,
  path: List<Point>,
  units: List<Unit>,
  run: Run,
  obstacles: List<Obstacle>,
  // The chain is drawn at this contact, or else where the run ended.
  contact: Encounter?,
}

pub fn draw(panels: [Panel]) -> Html {
  var drawn = List<Html>()
  for index, panel in panels {
    drawn.push(draw_panel(panel, index * panel_size + panel_size / 2))
  }

  """
    <svg xmlns="http://www.w3.org/2000/svg" viewBox="0 0 {panels.size * panel_size} {panel_size}"
      font-family="sans-serif" text-anchor="middle" stroke-width="0.12" stroke-linejoin="round">
    <rect width="100%" height="100%" fill="#fbfaf7"/>
    {drawn}
    </svg>
    """
}

fn draw_panel(panel: Panel, center: Int) -> Html {
  ground = panel.run.swept()
  boundary = (ground.outlines + ground.holes).map(polygon => "M {coordinates(polygon)} Z").join(" ")
  tracks = List.filled_by(panel.units.size, unit => draw_track(panel.run.track(unit)))
  bodies = List.filled_by(panel.units.size, unit => draw_pose(panel, unit))
  obstacles = panel.obstacles.map(draw_obstacle)
  mark: Html = if panel.contact is some(contact) { draw_contact(contact) } else { "" }
  """
    <text x="{center}" y="4" font-size="2.2">{panel.title}</text>
    <text x="{center}" y="7" font-size="1.5" fill="#555">{panel.caption}</text>
    <g transform="translate({center} 26) scale(1 -1)" fill="none">
    <path d="{boundary}" fill="#f6dfae" stroke="#d3a64a"/>
    {tracks}
    <polyline points="{coordinates(panel.path)}" stroke="#222" stroke-dasharray="0.6 0.4"/>
    {bodies}
    {obstacles}
    {mark}
    </g>
    """
}

fn draw_track(track: [Point]) -> Html {
  "<polyline points='{coordinates(track)}' stroke='#3f7fb5'/>"
}

fn draw_obstacle(obstacle: Obstacle) -> Html {
  match obstacle.shape {
    :post(center, radius) => "<circle cx='{center.x}' cy='{center.y}' r='{radius}' fill='#444'/>"
    :line(points) => "<polyline points='{coordinates(points)}' stroke='#444' stroke-width='0.3'/>"
    :block(corners) => "<polygon points='{coordinates(corners)}' fill='#ccc' stroke='#444'/>"
  }
}

fn draw_contact(contact: Encounter) -> Html {
  spot = contact.on_obstacle
  "<circle cx='{spot.x}' cy='{spot.y}' r='1.2' stroke='#e0301e' stroke-width='0.25'/>"
}

fn draw_pose(panel: Panel, unit: Int) -> Html {
  pose = (panel.contact?.step else panel.run.last_step()).poses[unit]
  body = panel.units[unit].outline.map(corner => pose.to_ground(corner))
  hitch_color = if panel.run.ending == :folded(unit) { "#e0301e" } else { "#17324d" }
  """
    <polygon points="{coordinates(body)}" fill="#3f7fb5" fill-opacity="0.55" stroke="#17324d"/>
    <polyline points="{coordinates([pose.axle, pose.hitch])}" stroke="#17324d"/>
    <circle cx="{pose.hitch.x}" cy="{pose.hitch.y}" r="0.35" fill="{hitch_color}"/>
    """
}

fn coordinates(points: [Point]) -> Text {
  points.map(point => "{point.x.to_fixed(2)},{point.y.to_fixed(2)}").join(" ")
}

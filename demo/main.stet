// A camera circles over a map, with markers for the places that are out of view. This prints six of
// its frames as one SVG picture.
import markup
import math { tau }
import offscreen { Blocked, Extent, Layout, Marker, Rect, Target }

const viewport = Rect { width: 720, height: 480 }
const toolbar = Rect { x: 250, y: 0, width: 220, height: 44 }
const minimap = Rect { x: 580, y: 370, width: 140, height: 110 }
const frame_count = 240
const frames_per_shot = 40
const border = 20
const name_label = Extent { width: 120, height: 24 }
const quest = Extent { width: 64, height: 64 }

data Place { name: Text, x: F64, y: F64, priority: Int, size: Extent? = none }

// A place's index is its target's id.
const places: List<Place> = [
  Place { name: "Castle", x: 300.0, y: -520.0, priority: 3, size: quest },
  Place { name: "Bakery", x: 390.0, y: -560.0, priority: 0, size: name_label },
  Place { name: "Well", x: 240.0, y: -600.0, priority: 0 },
  Place { name: "Harbor", x: 1_050.0, y: 420.0, priority: 2, size: name_label },
  Place { name: "Lighthouse", x: 1_300.0, y: 620.0, priority: 1, size: name_label },
  Place { name: "Ferry", x: 980.0, y: 560.0, priority: 0, size: name_label },
  Place { name: "Mill", x: -260.0, y: 200.0, priority: 1, size: name_label },
  Place { name: "Orchard", x: -420.0, y: 290.0, priority: 0, size: name_label },
  Place { name: "Tower", x: -700.0, y: -500.0, priority: 2 },
  Place { name: "Inn", x: 380.0, y: 250.0, priority: 1 },
  Place { name: "Quarry", x: 200.0, y: 900.0, priority: 0, size: name_label },
]

fn main() {
  blocked: List<Blocked> = [:area(toolbar), :area(minimap)]
  var layout = Layout.empty(), shots = List<Html>()
  for frame in 0..frame_count {
    targets = targets_in_frame(frame)
    layout = offscreen.place(targets, viewport, blocked: blocked, previous: layout)
    if frame % frames_per_shot == 0 { shots.push(draw_shot(shots.size, targets, layout)) }
  }

  (width, height) = shot_corner(2, shots.size / 2)
  picture: Html = """
    <svg xmlns="http://www.w3.org/2000/svg" viewBox="0 0 {width} {height}" font-family="sans-serif" font-size="11" text-anchor="middle">
    {shots}</svg>
    """

  Console.print(picture.text())
}

// Targets are given in the viewport's pixels, so the camera's position is subtracted from each.
fn targets_in_frame(frame: Int) -> List<Target> {
  turn = tau * F64(frame) / F64(frame_count)
  (camera_x, camera_y) = (480.0 * turn.sin(), 380.0 * turn.cos() - 260.0)
  List.filled_by(places.size, id => {
    place = places[id]
    Target {
      id,
      x: place.x - camera_x,
      y: place.y - camera_y,
      priority: place.priority,
      size: place.size,
    }
  })
}

fn shot_corner(column: Int, row: Int) -> (Int, Int) {
  (border + column * (viewport.width + border), border + row * (viewport.height + border))
}

fn draw_shot(index: Int, targets: [Target], layout: Layout) -> Html {
  (x, y) = shot_corner(index % 2, index / 2)
  dots = targets.filter(target => target.is_visible_in(viewport)).map(draw_place)
  panels: List<Html> = [draw_panel(toolbar, "Toolbar"), draw_panel(minimap, "Minimap")]
  """
    <g transform="translate({x} {y})">
    <rect width="{viewport.width}" height="{viewport.height}" fill="#e9f0df"/>
    {dots}{panels}{layout.markers.map(draw_marker)}</g>
    """
}

fn draw_place(target: Target) -> Html {
  """
    <g transform="translate({target.x.to_fixed(1)} {target.y.to_fixed(1)})"><circle r="5" fill="#b5452f"/><text y="18">{places[target.id].name}</text></g>
    """
}

fn draw_marker(marker: Marker) -> Html {
  name = places[marker.leader().id].name
  color = if marker.is_shrunk {
    "#6b6b6b"
  } else if marker.members.size == 1 {
    "#b5452f"
  } else {
    "#28527a"
  }

  note = if marker.is_shrunk { " (shrunk)" } else { "" }
  body = if marker.width() > marker.height() {
    draw_label(marker, name)
  } else {
    draw_icon(marker, name)
  }

  """
    <g transform="translate({marker.center.x} {marker.center.y})" fill="{color}">
    <title>{name}, {marker.distance.round()} pixels away{note}</title>
    {body}</g>
    """
}

// The arrow stays inside the marker's square whichever way it turns. A lone marker shows its
// place's initial, and a group shows how many it holds.
fn draw_icon(marker: Marker, name: Str) -> Html {
  count = marker.members.size
  label: Text = if count == 1 { name.first_bytes(1) } else { "{count}" }
  tip = marker.size / 2
  """
    <polygon points="{tip},0 {tip - 8},-6 {tip - 8},6" transform="rotate({marker.angle.to_degrees().to_fixed(1)})"/>
    <circle r="{tip - 5}"/><text y="4" fill="white">{label}</text>
    """
}

// A label has its arrow at its left end, and says how many more places it holds.
fn draw_label(marker: Marker, name: Str) -> Html {
  (width, height, others) = (marker.width(), marker.height(), marker.members.size - 1)
  label: Text = if others == 0 { name } else { "{name} +{others}" }
  """
    <rect x="{-width / 2}" y="{-height / 2}" width="{width}" height="{height}" rx="12"/>
    <polygon points="8,0 -6,-5 -6,5" fill="white" transform="translate({14 - width / 2} 0) rotate({marker.angle.to_degrees().to_fixed(1)})"/>
    <text x="8" y="4" fill="white">{label}</text>
    """
}

fn draw_panel(panel: Rect, name: Str) -> Html {
  """
    <rect x="{panel.x}" y="{panel.y}" width="{panel.width}" height="{panel.height}" fill="#c5cbbd"/>
    <text x="{panel.x + panel.width / 2}" y="{panel.y + panel.height / 2 + 4}">{name}</text>
    """
}

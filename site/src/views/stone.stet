// Draws a piece of amber. What's in it or behind it fades as it clouds over.
import random
import /site/src/desk
import /site/src/rules/board { Card }

const corners = 7

live grade_count = desk.tray.grades.size

// The gradients that every stone uses. The page draws this once.
pub view StonePaints() {
  <svg class="paints" aria-hidden="true">
    <defs>
      <radialGradient id="glow" cx="0.6" cy="0.68" r="0.72">
        <stop offset="0" stop-color="#ffe27a" stop-opacity="0.85"/>
        <stop offset="0.55" stop-color="#ffb020" stop-opacity="0.05"/>
        <stop offset="1" stop-color="#5c1e00" stop-opacity="0.55"/>
      </radialGradient>
      <radialGradient id="milk" cx="0.42" cy="0.38" r="0.75">
        <stop offset="0" stop-color="#fffaea" stop-opacity="0.85"/>
        <stop offset="0.65" stop-color="#fffaea" stop-opacity="0.05"/>
        <stop offset="1" stop-color="#b06c08" stop-opacity="0.35"/>
      </radialGradient>
      <radialGradient id="shine">
        <stop offset="0" stop-color="white" stop-opacity="0.9"/>
        <stop offset="1" stop-color="white" stop-opacity="0"/>
      </radialGradient>
      <pattern id="ruling" width="100" height="7" patternUnits="userSpaceOnUse">
        <rect y="3" width="100" height="1" fill="#3a1a02"/>
      </pattern>
    </defs>
  </svg>
}

// On the bench, a real piece is a flat sketch, so that its present grade can't sway the answer, and
// a practice piece stands on ruled lines. Anywhere else, a real piece is drawn to match its place.
pub view Stone(card: Card, is_on_bench: Bool = false) {
  live cloudiness = if is_on_bench { pictured_cloudiness(card) } else { cloudiness_on_board(card) }
  live shape = outline(card.id)
  live tint = card.piece.tint

  <svg class="stone" viewBox="0 0 100 84" aria-hidden="true">
    if @cloudiness is some(amount) {
      if is_on_bench {
        <rect width="100" height="84" fill="url(#ruling)" opacity="0.75"/>
      }
      <path d={@shape} fill={@tint.clear_color}/>
      <path d={@shape} fill="url(#glow)"/>
      <Spangles seed={card.id}/>
      if is_on_bench { <path d={@shape} fill="url(#ruling)" opacity="0.85"/> }
      <g opacity={amount}>
        <path d={@shape} fill={@tint.opaque_color}/>
        <path d={@shape} fill="url(#milk)"/>
      </g>
    } else {
      <path d={@shape} fill={@tint.clear_color} opacity="0.45"/>
    }
    <path
      d={@shape}
      fill="none"
      stroke={@tint.rim_color}
      stroke-opacity="0.7"
      stroke-width="1.2"
      stroke-dasharray={if @cloudiness is none { "3 2.5" } else { "none" }}
    />
    <ellipse cx="39" cy="27" rx="14" ry="6" transform="rotate(-24 39 27)" fill="url(#shine)"/>
  </svg>
}

// Clear amber often holds small discs that catch the light, which are called sun spangles.
view Spangles(seed: Int) {
  for at, (x, y) in scatter(seed, 4, spread: 0.3) key at {
    <ellipse
      cx={x}
      cy={y + 4.0}
      rx={7 - at}
      ry={4.0 - 0.7 * F64(at)}
      transform="rotate({(seed % 7 + at) * 50} {x} {y + 4.0})"
      fill="#fff0a8"
      fill-opacity="0.4"
      stroke="#6b2a00"
      stroke-opacity="0.35"
      stroke-width="0.6"
    />
  }
}

// A cloudiness runs from 0 to 1. A practice piece is drawn as it is.
fn pictured_cloudiness(card: Card) -> F64? { F64(try card.piece.pictured_cloudiness) / 100.0 }

// It's none for a real piece that has no place on the ladder.
fn cloudiness_on_board(card: Card) -> F64? {
  if pictured_cloudiness(card) is some(amount) { return amount }
  match card.standing {
    :graded(grade) => F64(grade) / F64(@grade_count - 1)
    :reference(slot) => (F64(slot) + 0.5) / F64(@grade_count - 1)
    else => none
  }
}

type Point = (F64, F64)

// Points that go once round the middle of the picture. The same seed always gives the same ones.
fn scatter(seed: Int, count: Int, spread: F64) -> List<Point> {
  var dice = random.new(u64.wrap(seed)), points = List<Point>()
  for at in 0..count {
    angle = (F64(at) + 0.7 * dice.float()) / F64(count) * 6.283
    radius = spread - 0.14 + 0.28 * dice.float()
    points.push((50.0 + 52.0 * radius * angle.cos(), 42.0 + 42.0 * radius * angle.sin()))
  }

  points
}

fn outline(seed: Int) -> Text {
  points = scatter(seed, corners, spread: 0.9)

  // Each corner pulls on a curve that joins the middles of its two sides.
  var path = "M{printed(halfway(points[corners - 1], points[0]))}"
  for at, point in points {
    path.add(" Q{printed(point)} {printed(halfway(point, points[(at + 1) % corners]))}")
  }

  path + "Z"
}

fn halfway(one: Point, other: Point) -> Point { ((one.0 + other.0) / 2.0, (one.1 + other.1) / 2.0) }

fn printed(point: Point) -> Text { "{point.0.to_fixed(1)} {point.1.to_fixed(1)}" }

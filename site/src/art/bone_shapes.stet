// The paths that draw a bone, and those that cut a fragment from it.
import ../rules/bones { Bone, portion_count }
import ../rules/fragment { Span }
import ./bone_points { hollow_points, outline_points }
import ./curves { closed_curves }

pub const portion_width = 100
pub const bone_length = portion_width * portion_count

const outlines: List<Text> = Bone.all.map(bone => teeth(bone) + closed_curves(outline_points(bone)))
const hollows: List<Text> = Bone.all.map(bone => closed_curves(hollow_points(bone)))

pub fn outline_of(bone: Bone) -> Str { outlines[Int(bone)] }

pub fn hollows_of(bone: Bone) -> Str { hollows[Int(bone)] }

fn teeth(bone: Bone) -> Text {
  match bone {
    :maxilla => tooth_row(50, 48)
    :dentary => tooth_row(-23, -44)
    else => ""
  }
}

// The teeth curve backward, and get shorter toward the back of the jaw.
fn tooth_row(gum: Int, height: Int) -> Text {
  var path = ""
  for i in 0..9 {
    (x, tip) = (28 + 38 * i, gum + height * (20 - (i - 2).abs() * 2) / 20)
    path.add(
      "M{x} {gum}Q{x + 2} {(gum + 2 * tip) / 3} {x + 24} {tip}Q{x + 20} {(gum + tip) / 2} {x + 25} {gum}Z"
    )
  }

  path
}

// The points of a polygon round these portions. Its broken edges fit those of its neighbors.
pub fn cut_round(portions: Span) -> Text {
  edges = broken_edge(portions.first) + broken_edge(portions.last + 1).reversed()
  edges.map(((x, y)) => "{x},{y}").join(" ")
}

fn broken_edge(boundary: Int) -> List<(Int, Int)> {
  // The ends of the bone aren't broken, so their edges are clear of it.
  clearance = if boundary == 0 { -20 } else if boundary == portion_count { 20 } else { 0 }
  List.filled_by(17, i => {
    jag = (i * i * 7 + i * 5 + boundary * 3) % 15 - 7
    (boundary * portion_width + clearance + jag, 14 * i - 112)
  })
}

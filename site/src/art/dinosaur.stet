// A theropod's silhouette. It faces left, and so shows its left side.
import ../rules/bones { Bone }
import ./bone_shapes { bone_length }
import ./curves { closed_curves }

pub const body_length = 1000
pub const body_height = 318

// Each part is its own path, so that the fill is solid where they overlap.
pub const body_parts: List<Text> = [trunk, near_leg, far_leg, arm].map(part => closed_curves(part))

const trunk = """
  0,90 6,66 44,52 70,46 80,28 96,40 120,40 152,46 192,66 240,72 320,54 400,38 460,32 530,44
  640,64 760,74 880,68 1000,48 1000,48 880,82 760,102 650,120 575,142 530,174 460,200 400,198
  330,184 270,168 225,146 186,120 152,110 122,124 70,134 16,138 8,122 60,112 100,100 100,100
  50,104 6,104
  """

const near_leg = """
  420,80 490,70 500,125 462,184 470,216 480,254 474,280 464,308 458,318 458,318 390,318 390,318
  408,304 434,298 446,264 420,232 396,194 396,140
  """

const far_leg = """
  450,110 524,110 514,180 542,212 564,238 566,270 572,298 562,318 562,318 508,318 508,318 526,304
  546,294 536,254 490,228 456,196
  """

const arm = """
  236,128 268,128 290,180 274,196 254,210 246,232 246,232 240,214 226,232 226,232 230,210 212,218
  212,218 228,196 256,176
  """

// Where each bone's first and last portions end, as x and y of one and then of the other.
table bone_ends(bone: Bone) -> (Int, Int, Int, Int) {
  :maxilla    => (12, 90, 92, 86)
  :dentary    => (16, 126, 100, 114)
  :scapula    => (250, 138, 312, 76)
  :humerus    => (254, 142, 276, 182)
  :ulna       => (276, 184, 242, 206)
  :sacrum     => (422, 53, 488, 53)
  :ilium      => (406, 88, 502, 88)
  :pubis      => (424, 108, 366, 172)
  :ischium    => (480, 106, 534, 158)
  :femur      => (458, 102, 420, 188)
  :tibia      => (420, 191, 461, 256)
  :metatarsal => (462, 259, 448, 306)
}

// The SVG transform that puts a bone's drawing in its place in the body.
pub fn placement_of(bone: Bone) -> Text {
  (x, y, end_x, end_y) = bone_ends(bone)
  (across, down) = (F64(end_x - x) / F64(bone_length), F64(end_y - y) / F64(bone_length))
  "matrix({across} {down} {-down} {across} {x} {y})"
}

expect placement_of(:humerus) == "matrix(0.044 0.08 -0.08 0.044 254 142)"

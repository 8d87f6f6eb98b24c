// A theropod's silhouette. It faces left, and so shows its left side.
import ./curves { closed_curves }

pub const body_length = 1000
pub const body_height = 318

// Each part is its own path, so that the fill is solid where they overlap.
pub const body_parts: List<Text> = [trunk, near_leg, far_leg, arm].map(part => closed_curves(part))

const trunk = """
  0,90 6,66 44,52 70,46 80,28 96,40 120,40 152,46 192,66 240,72 320,54 400,38 460,32 530,44
  640,64 760,74 880,68 1000,48 1000,48 880,82 760,102 650,120 575,142 530,174 460,200 400,198
  330,184 270,168 225,146 186,120 152,110 122,124 70,134 16,138 8,122 60,112 100,100 100,100
  50,104 6,104
  """

const near_leg = """
  420,80 490,70 500,125 462,184 470,216 480,254 474,280 464,308 458,318 458,318 390,318 390,318
  408,304 434,298 446,264 420,232 396,194 396,140
  """

const far_leg = """
  450,110 524,110 514,180 542,212 564,238 566,270 572,298 562,318 562,318 508,318 508,318 526,304
  546,294 536,254 490,228 456,196
  """

const arm = """
  236,128 268,128 290,180 274,196 254,210 246,232 246,232 240,214 226,232 226,232 230,210 212,218
  212,218 228,196 256,176
  """

// Estimates an animal's length from the width of one fragment, as if bones grew in proportion.
import ./bones { Bone, portion_count }
import ./catalog { Width }
import ./fragment { Lengths, Span, longest, shortest }

// The table below is for an animal of 8 m, which is 16 half meters.
pub const adult_length = 16
const tolerance_percent = 12

// The greatest width of each portion, in millimeters.
table adult_widths(bone: Bone) -> [Int; portion_count] {
  :maxilla    => [110, 200, 150, 95, 60]
  :dentary    => [85, 80, 85, 105, 140]
  :scapula    => [190, 75, 70, 90, 150]
  :humerus    => [130, 115, 50, 60, 110]
  :ulna       => [85, 75, 36, 36, 58]
  :sacrum     => [250, 255, 255, 250, 240]
  :ilium      => [220, 300, 230, 270, 140]
  :pubis      => [210, 80, 75, 70, 260]
  :ischium    => [190, 120, 50, 45, 95]
  :femur      => [210, 135, 100, 115, 200]
  :tibia      => [220, 120, 80, 95, 190]
  :metatarsal => [110, 65, 52, 58, 90]
}

// The range is rounded outward, so rounding never tells two animals apart. It's none if no animal
// of this kind would have such a bone.
pub fn lengths_for(bone: Bone, portions: Span, width: Width) -> Lengths? {
  adult_width =
    adult_widths(bone)[portions.first..portions.last + 1].max() else panic("a span is never empty")
  low = (adult_length * width * (100 - tolerance_percent)).floor_div(100 * adult_width)
  high = (adult_length * width * (100 + tolerance_percent)).ceil_div(100 * adult_width)
  if low >= longest or high <= shortest { return none }

  Lengths { low: max(low, shortest), high: min(high, longest) }
}

expect lengths_for(:femur, Span { first: 2, last: 2 }, 100) == Lengths { low: 14, high: 18 }
expect lengths_for(:femur, Span { first: 2, last: 4 }, 100) == Lengths { low: 7, high: 9 }
expect lengths_for(:femur, Span { first: 2, last: 2 }, 150) == Lengths { low: 21, high: 24 }
expect lengths_for(:ulna, Span { first: 2, last: 2 }, 100) is none
expect lengths_for(:ilium, Span { first: 0, last: 4 }, 5) is none

// Short ways for tests to write fragments.
import random
import ./bones { Bone, Portion }
import ./find { Find }
import ./fragment { Fragment, Length, Lengths, Side, Span, untold_side }
import ./genus { Genus }

pub fn piece(
  bone: Bone,
  side: Side,
  first: Portion,
  last: Portion,
  low: Length = 14,
  high: Length = 18,
) -> Fragment {
  Fragment { bone, side, portions: Span { first, last }, lengths: Lengths { low, high } }
}

pub fn numbered(fragments: [Fragment]) -> List<Find> {
  List.filled_by(fragments.size, id => Find { id, fragment: fragments[id] })
}

// A blank is undetermined.
pub fn named(rows: [(Str, Fragment)]) -> List<Find> {
  List.filled_by(rows.size, id => Find { id, fragment: rows[id].1, genus: Genus.of(rows[id].0) })
}

// The names are in alphabetical order.
pub fn nth_genus(n: Int) -> Genus {
  letters = [n / 676, n / 26 % 26, n % 26].map(it => "{Char(u8(97 + it))}").join("")
  Genus.of("G{letters}saurus") else panic("it's a name")
}

// Gives each find one of this many genera, or leaves it undetermined.
pub fn with_genera(
  finds: [Find],
  seed: Int,
  genera: Int,
  undetermined_percent: Int = 40,
) -> List<Find> {
  var rng = random.new(u64(seed) + 1_000_000), given = List<Find>()
  for find in finds {
    genus = nth_genus(rng.below(genera))
    given.push(if rng.below(100) < undetermined_percent { find } else { Find { ..find, genus } })
  }

  given
}

// A fragment to generate. It has few bones and sizes, so that fragments often get in each other's
// way.
pub type Step = Int where 0 <= it <= 3
pub data Sketch { is_tibia: Bool, side: Side, ends: (Portion, Portion), sizes: (Step, Step) }

pub fn Sketch.fragment(self) -> Fragment {
  bone = if @side == :midline { Bone.sacrum } else if @is_tibia { :tibia } else { :femur }
  ((a, b), (c, d)) = (@ends, @sizes)
  piece(bone, @side, min(a, b), max(a, b), low: 10 + min(c, d), high: 10 + max(c, d))
}

pub fn drawn(sketches: [Sketch]) -> List<Find> { numbered(sketches.map(it => it.fragment())) }

// Short pieces of one bone are the likeliest to need an argument by cases.
pub fn tangle(seed: Int, size: Int) -> List<Find> {
  var rng = random.new(u64(seed)), fragments = List<Fragment>()
  for _ in 0..size {
    (side, first, low) =
      ([Side.left, :right, :unknown][rng.below(3)], rng.below(4), 10 + rng.below(3))
    fragments.push(
      piece(:femur, side, first, first + rng.below(2), low: low, high: low + rng.below(4))
    )
  }

  numbered(fragments)
}

// Pieces of these bones, with any portions, and sizes from 3 to 7 m or left open.
pub fn jumble(seed: Int, size: Int, bones: [Bone]) -> List<Find> {
  var rng = random.new(u64(seed)), fragments = List<Fragment>()
  for _ in 0..size {
    bone = bones[rng.below(bones.size)]
    side = if bone.is_paired { [Side.left, :right, :unknown][rng.below(3)] } else { Side.midline }
    (first, low) = (rng.below(5), 6 + rng.below(5))
    last = min(first + rng.below(3), 4)
    (least, most) = if rng.below(6) == 0 { (2, 24) } else { (low, low + rng.below(5)) }
    fragments.push(piece(bone, side, first, last, low: least, high: most))
  }

  numbered(fragments)
}

// Some of the pieces that whole animals broke into. A third have lost their side, and a tenth
// their size. If there are genera, the animals take them in turn.
pub fn bone_bed(
  seed: Int,
  animals: Int,
  size: Int,
  genera: Int = 0,
  undetermined_percent: Int = 40,
) -> List<Find> {
  var rng = random.new(u64(seed)), fragments = List<(Fragment, Genus?)>()
  for animal in 0..animals {
    length = 6 + rng.below(14)
    for bone in Bone.all {
      for side in Side.all.filter(it => untold_side(bone).allows(it)) {
        var first = 0
        while first <= 4 {
          last = min(first + rng.below(3), 4)
          recorded = if rng.below(3) == 0 { untold_side(bone) } else { side }
          (low, high) = if rng.below(10) == 0 {
            (2, 24)
          } else {
            (length - rng.below(4), length + rng.below(4))
          }

          is_named = genera > 0 and rng.below(100) >= undetermined_percent
          genus = if is_named { some(nth_genus(animal % genera)) } else { none }
          fragments.push((piece(bone, recorded, first, last, low: low, high: high), genus))
          first = last + 1
        }
      }
    }
  }

  rng.shuffle(edit fragments)
  List.filled_by(min(size, fragments.size), id => Find {
    id,
    fragment: fragments[id].0,
    genus: fragments[id].1,
  })
}

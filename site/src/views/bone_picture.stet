// A fragment, drawn in its place on the outline of its bone.
import ../art/bone_shapes { cut_round, hollows_of, outline_of }
import ../rules/bones { Bone, portion_count }
import ../rules/fragment { Span }

// `marked` is a run of portions to pick out in color.
pub view BonePicture(bone: Bone, portions: Span?, marked: Span? = none) {
  <svg class="bone" viewBox="-8 -106 516 212" aria-hidden="true" data-bone={bone.name}>
    <path class="ghost-bone" d={outline_of(bone)}/>
    if portions is some(preserved) { <Piece bone={bone} portions={preserved} class="fossil"/> }
    if marked is some(landmark) {
      <Piece bone={bone} portions={landmark} class="fossil marked"/>
    }
  </svg>
}

pub view Piece(bone: Bone, portions: Span, ...g) {
  <g ... clip-path="url(#cut-{portions.first}-{portions.last})">
    <path d={outline_of(bone)}/>
    <path class="hollow" d={hollows_of(bone)}/>
  </g>
}

// The page draws this once, and every Piece is clipped by one of its shapes.
pub view Cuts() {
  <svg class="sr-only" aria-hidden="true">
    for first in 0..portion_count {
      for last in first..portion_count {
        <clipPath id="cut-{first}-{last}">
          <polygon points={cut_round(Span { first, last })}/>
        </clipPath>
      }
    }
  </svg>
}

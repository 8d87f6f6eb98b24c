// Every confirmed fragment, fitted into the fewest skeletons.
import ../art/bone_shapes { outline_of }
import ../art/dinosaur { placement_of }
import ../bench
import ../quarry
import ../rules/bones { Bone }
import ../rules/fragment { Side }
import ../rules/genus { genus_text }
import ../rules/skeletons { Part, Skeleton }
import ../rules/wording { capitalized, fragment_title, lengths_text, portions_text }
import ./bone_picture { Piece }
import ./silhouette { Silhouette }

pub view Mounts() {
  <div class="mounts">
    if quarry.skeletons.is_empty() {
      <p class="empty">"Confirm a fragment to start the first skeleton."</p>
    } else {
      <p class="preamble">
        "This is one way that the fragments could fit together. It shows that these animals are "
        "enough, and not how long they were or which bones were really whose."
      </p>
      <ul class="legend">
        <li class="proof">"Proves the count"</li>
        <li class="sideless">"Side unknown, drawn where it fits"</li>
        <li>"Any other"</li>
      </ul>
    }
    for i, skeleton in quarry.skeletons key i { <Mount number={i + 1} skeleton={skeleton}/> }
  </div>
}

view Mount(number: Int, skeleton: Skeleton) {
  var is_listed = false

  <section class="mount">
    <header>
      <h3>
        "Animal {number} "
        if not quarry.census.figures.is_empty() {
          <span class="genus">"{genus_text(skeleton.genus)} "</span>
        }
        <small>{lengths_text(skeleton.lengths)}</small>
      </h3>
      <button class="link" aria-expanded={@is_listed} on.click={@is_listed = not @is_listed}>
        {skeleton.parts.size.with_noun("fragment", "fragments")}
      </button>
    </header>
    <div class="flanks">
      for side in [Side.left, :right] {
        <Flank
          side={side}
          parts={skeleton.parts.filter(part => part.side == side or part.side == :midline)}
        />
      }
    </div>
    if @is_listed {
      <ul class="parts">
        for part in skeleton.parts key part.find.id {
          <li><button class="link" on.click={open_part(part)}>{describe(part)}</button></li>
        }
      </ul>
    }
  </section>
}

// The tail is cut short, since no bone that's counted is in it. Clicking a part is a shortcut, and
// the list under the drawing does the same for a keyboard.
view Flank(side: Side, parts: [Part]) {
  <figure data-side={side.name}>
    <svg viewBox="-5 22 665 300" aria-hidden="true">
      <g class="body"><Silhouette/></g>
      for bone in Bone.all {
        <path class="absent" d={outline_of(bone)} transform={placement_of(bone)}/>
      }
      for part in parts key part.find.id {
        fragment = part.find.fragment
        <g
          role="presentation"
          class="part"
          class.proof={quarry.census.specimens.has(part.find)}
          class.sideless={fragment.side == :unknown}
          transform={placement_of(fragment.bone)}
          data-tip={describe(part)}
          on.click={open_part(part)}
        >
          <Piece bone={fragment.bone} portions={fragment.portions} class="fossil"/>
        </g>
      }
    </svg>
    <figcaption>"{capitalized(side.name)} side"</figcaption>
  </figure>
}

fn open_part(part: Part) { bench.open(quarry.number_of(part.find.id)) }

fn describe(part: Part) -> Text {
  fragment = part.find.fragment
  portions = portions_text(fragment.bone, fragment.portions)
  "{quarry.number_of(part.find.id)}: {fragment_title(fragment)}, {portions}"
}

// One confirmed fragment in a list, which opens it at the bench.
import ../bench
import ../quarry
import ../rules/find { Find }
import ../rules/fragment { Span }
import ../rules/wording { fragment_title, lengths_text }
import ./bone_picture { BonePicture }

pub view Specimen(find: Find, marked: Span? = none) {
  live fragment = find.fragment

  <button class="plain specimen" on.click={bench.open(quarry.number_of(find.id))}>
    <BonePicture bone={@fragment.bone} portions={@fragment.portions} marked={marked}/>
    <b>{quarry.number_of(find.id)} " "</b>
    if find.genus is some(genus) {
      <small class="genus">"{genus} "</small>
    } else if not find.ruled_out.is_empty() {
      <small class="genus">"Not {find.ruled_out.join(" or ")} "</small>
    }
    <small class="kind">"{fragment_title(@fragment)} "</small>
    <small class="length">{lengths_text(@fragment.lengths)}</small>
  </button>
}

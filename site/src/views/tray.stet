// The large outline on which a fragment's portions are marked.
import ../art/bone_shapes { outline_of }
import ../art/dinosaur { placement_of }
import ../bench
import ../rules/bones { Bone, portion_count }
import ../rules/fragment { Span, whole_bone }
import ./bone_picture { BonePicture }
import ./silhouette { Silhouette }

pub view Tray(bone: Bone?, portions: Span?) {
  <div class="tray">
    if bone is some(chosen) {
      <Locator bone={chosen}/>
      <div class="outline">
        <BonePicture bone={chosen} portions={portions}/>
        <div class="portions" role="group" aria-label="Portions preserved">
          for portion in 0..portion_count {
            <button
              class="plain portion"
              aria-pressed={portions?.has(portion) else false}
              on.click={bench.toggle(portion)}
            >
              {chosen.portion_name(portion)}
            </button>
          }
        </div>
      </div>
      <p class="tray-hint">
        "Mark each portion of which more than half is there."
        <button class="link" on.click={bench.choose(:portions(whole_bone))}>"Mark all"</button>
      </p>
    } else {
      <p class="no-bone">"Choose a bone below to see its outline, or set this fragment aside."</p>
    }
  </div>
}

// Shows where in the body the bone is.
view Locator(bone: Bone) {
  <svg class="locator" viewBox="0 0 1000 320" aria-hidden="true">
    <Silhouette/>
    <path class="located" d={outline_of(bone)} transform={placement_of(bone)}/>
  </svg>
}

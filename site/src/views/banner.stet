// The top of the page, which has the count, a herd of that many, and each genus's figure.
import ../art/dinosaur { body_height, body_length }
import ../quarry
import ../rules/skeletons { Skeleton }
import ../screens
import ./silhouette { Silhouette }

// The herd is drawn in half meters, as lengths are.
const min_scene_width = 54.0
const scene_height = 8.0

pub view Banner() {
  live count = quarry.census.count

  <div class="scene">
    <div class="verdict">
      <p class="count" role="status">
        if @count == 0 {
          "No animals yet"
        } else {
          "At least " <strong>"{@count}"</strong> if @count == 1 { " animal" } else { " animals" }
        }
      </p>
      <p class="progress">
        "{quarry.name} · {quarry.examined.with_commas()} of "
        "{quarry.entries.size.with_noun("fragment", "fragments")} examined"
      </p>
    </div>
    <Herd skeletons={quarry.skeletons[..@count]}/>
  </div>
  if not quarry.census.figures.is_empty() { <Figures/> }
}

view Figures() {
  live rest = quarry.census.rest()

  <ul class="figures" aria-label="The fewest animals of each genus">
    for figure in quarry.census.figures {
      is_shown = screens.figure?.genus == figure.genus
      <li>
        <button
          class="plain"
          aria-pressed={is_shown}
          on.click={screens.show_evidence(if is_shown { none } else { figure.genus })}
        >
          <i>{figure.genus}</i> " " <b>"{figure.census.count}"</b>
        </button>
      </li>
    }
    if @rest > 0 { <li class="rest">"{@rest} more of any genus"</li> }
  </ul>
}

fn drawn_length(skeleton: Skeleton) -> F64 {
  F64(skeleton.lengths.low + skeleton.lengths.high) / 2.0
}

// Each animal walks a little behind the hips of the one in front.
view Herd(skeletons: [Skeleton]) {
  live lengths = skeletons.map(drawn_length)
  live snouts = List.filled_by(@lengths.size, i => 0.7 * @lengths[..i].sum())
  live width = max(min_scene_width, (@snouts.last() else 0.0) + (@lengths.last() else 0.0) + 4.0)

  <svg
    class="herd"
    viewBox="0 {-scene_height} {@width} {scene_height}"
    preserveAspectRatio="xMinYMax meet"
    aria-hidden="true"
  >
    for i, length in @lengths key i {
      <g
        class="animal"
        style.translate="{@snouts[i]}px 0"
        style.scale="{length / F64(body_length)}"
      >
        <g transform="translate(0 {-body_height})"><Silhouette/></g>
      </g>
    }
  </svg>
}

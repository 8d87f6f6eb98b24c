// A theropod's outline, for the inside of an <svg>. Whoever draws it gives it a size and a color.
import ../art/dinosaur { body_parts }

pub view Silhouette() {
  for i, part in body_parts key i { <path d={part}/> }
}

// Which screen is shown, and which genus and bone have been chosen to look at.
import ./quarry
import ./rules/bones { Bone }
import ./rules/genus { Genus }

pub table Screen | label: Str {
  identify       | "Identify"
  skeletons      | "Skeletons"
  catalog        | "Catalog"
  bones          | "Bones"
}

pub var current = Screen.identify

// The genus whose evidence is shown in place of the whole count's, for as long as it's listed.
var chosen_genus: Genus? = none
pub live figure = quarry.census.figures.first_where(it => it.genus == @chosen_genus)

// The bone whose entries are listed below the table by bone, while it has a row there.
pub var chosen_bone: Bone? = none

pub fn show(next: Screen) { @current = next }

// On a narrow screen the evidence is far below the list, so this goes there.
pub fn show_evidence(genus: Genus?) {
  @chosen_genus = genus
  Window.focus("evidence-title")
}

pub fn choose_bone(bone: Bone) {
  @chosen_bone = bone
  Window.focus("bone-entries")
}

pub fn reset() {
  (@current, @chosen_genus, @chosen_bone) = (:identify, none, none)
}

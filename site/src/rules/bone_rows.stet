// The table by bone, which has what was found of each, left and right.
import ./bones { Bone }
import ./fragment { Find }

// A bone on the midline is only in `all`.
pub data Counts { left: Int, right: Int, unknown: Int, all: Int }

pub fn Counts.of(finds: [Find]) -> Counts {
  Counts {
    left: finds.count(find => find.fragment.side == :left),
    right: finds.count(find => find.fragment.side == :right),
    unknown: finds.count(find => find.fragment.side == :unknown),
    all: finds.size,
  }
}

pub data BoneRow { key bone: Bone, finds: List<Find> }

pub fn BoneRow.counts(self) -> Counts { Counts.of(@finds) }

// A row for each bone that has a find, in the order of `Bone.all`.
pub fn rows_by_bone(finds: [Find]) -> List<BoneRow> {
  var rows = List<BoneRow>()
  for bone in Bone.all {
    own = finds.filter(find => find.fragment.bone == bone)
    if not own.is_empty() { rows.push(BoneRow { bone, finds: own }) }
  }

  rows
}

pub fn total_of(rows: [BoneRow]) -> Counts {
  Counts {
    left: rows.sum(row => row.counts().left),
    right: rows.sum(row => row.counts().right),
    unknown: rows.sum(row => row.counts().unknown),
    all: rows.sum(row => row.counts().all),
  }
}

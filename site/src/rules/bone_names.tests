// Builds notes from their parts, so that the first bone in each is known without reading it.
import ./catalog { Entry, Width, finds_in }
import ./catalog_csv { read_catalog }
import ./census { Census }
import ./draft { Draft }
import ./examples { Sketch }
import ./fragment { Fragment }
import ./queue { queue_for }
import ./suggestions { suggestions_for }

// Each bone that isn't counted, and the other ways to write it.
const listed: List<(Text, List<Text>)> = [
  ("tooth", ["teeth"]),
  ("cervical vertebra", ["cervical vertebrae"]),
  ("dorsal vertebra", ["dorsal vertebrae"]),
  (
    "caudal vertebra",
    ["caudal vertebrae", "caudal vertebras", "caudal? vertebra", "vertebra (caudal)"],
  ),
  ("rib", ["ribs", "rib3"]),
  ("gastralium", ["gastralia"]),
  ("chevron", ["chevrons"]),
  ("premaxilla", ["premaxillae", "premaxillas", "pre-maxilla"]),
  ("coracoid", ["coracoids"]),
  ("radius", ["radii", "radiuses"]),
  ("metacarpal", ["metacarpals", "metacarpal III"]),
  ("fibula", ["fibulae", "fibulas"]),
  ("astragalus", ["astragali", "astragaluses"]),
  ("phalanx", ["phalanges", "phalanxes"]),
  ("claw", ["claws"]),
  ("ungual", ["unguals"]),
  ("metatarsal I", ["metatarsals I", "metatarsal 1", "first metatarsal", "1st metatarsal"]),
  ("metatarsal II", ["metatarsals II-IV", "metatarsal 2", "second metatarsals", "2nd metatarsal"]),
  (
    "metatarsal IV",
    ["metatarsal (IV)", "metatarsal-4", "fourth right metatarsal", "4th metatarsal"],
  ),
  ("metatarsal V", ["metatarsal? V", "metatarsal #5", "fifth metatarsal", "5th metatarsal"]),
]

const uncounted_names = listed.flat_map(((name, others)) => [name] + others)

const counted_names = Bone.all.map(bone => "{bone.label}") + other_counted_names

const other_counted_names: List<Text> = [
  "maxillae",
  "dentaries",
  "scapulas",
  "humeri",
  "ulnae",
  "sacra",
  "ilia",
  "pubes",
  "ischia",
  "femora",
  "femurs",
  "tibiae",
  "metatarsal",
  "metatarsals",
  "metatarsal 3",
  "third metatarsal",
  "2 metatarsals",
  "metatarsal, 2 pieces",
  "metatarsal (4 pieces)",
  "metatarsal - 5 pieces",
  "metatarsal 25 cm long",
  "metatarsal in plaster",
  "jaw",
  "jaws",
  "mandible",
  "skull",
  "shoulder blade",
  "flat bone",
  "long bone",
  "limb bone",
  "arm bone",
  "leg bones",
  "hip bone",
  "pelvis",
  "thigh bone",
  "shin",
  "foot bone",
  "vertebra",
  "fused vertebrae",
  "sacral vertebra",
  "vertebra, dorsal side worn",
  "second sacral",
]

// None of these names a bone, though some come close.
const openings: List<Text> = [
  "",
  "Left ",
  "Right? ",
  "Two ",
  "Probably a ",
  "Head of ",
  "Flat ",
  "Dorsal part of ",
  "Bag 2: ",
  "Ribbed ",
  "Described as ",
  "Tooth marks on ",
  "Teeth marks on ",
  "Tooth-mark on ",
  "Tooth row? No, ",
  "Fibular crest or ",
  "(",
  "Früh: ",
  "Blade-like ",
  "Serrated blade of a ",
  "Long ",
]

const endings: List<Text> = [
  "",
  ", complete",
  ", midshaft",
  "; head",
  ". Distal half",
  ", symphysis",
  "?",
  " fragment, complete",
  " (row 3)",
  "\nRow 3",
  " – marks at one end",
  ", marks on the tooth row",
  " under left femur, head",
  " from the jaw",
  ", limb bone",
  ", second sacral",
]

fn pick(choices: [Text], draw: u16) -> Text { choices[draw % choices.size] }

data Wording { opening: u16, ending: u16, is_upper_case: Bool }

fn Wording.around(self, name: Str) -> Text {
  note = "{pick(openings, @opening)}{name}{pick(endings, @ending)}"
  if @is_upper_case { note.upper_ascii() } else { note }
}

test "a note about a bone that isn't counted is never offered as one that is" (
  wording: Wording,
  later: Bone,
  width: Width?,
) {
  for name in uncounted_names {
    for note in [wording.around(name), "{wording.around(name)}, by a {later.label}"] {
      entry = Entry { number: "1", note, width }
      expect (note, suggestions_for(entry)) == (note, [])
      expect Draft.of(entry) == Draft { width }
    }
  }
}

test "it's never said to raise the count, and has no part in what's said of the others" (
  known: Sketch,
  notes: List<(u16, Wording)>,
  width: Width?,
) {
  var entries: List<Entry> = [
    Entry { number: "known", status: :confirmed(known.fragment()) },
    Entry { number: "other", note: "Left metatarsal III, complete", width },
  ]

  finds = finds_in(entries)
  alone = queue_for(entries, Census.of(finds))
  for i, (name, wording) in notes {
    entries.push(Entry { number: "{i}", note: wording.around(pick(uncounted_names, name)), width })
  }

  queue = queue_for(entries, Census.of(finds))
  expect queue.filter(it => it.id < 2) == alone
  expect queue.count(it => it.id >= 2 and it.prospect == :unclear) == notes.size
}

test "the bone is called by its name in the list, however it was written" (wording: Wording) {
  for (name, others) in listed {
    for written in [name] + others {
      note = wording.around(written)
      expect (note, uncounted_bone_in(note)) == (note, some(name))
    }
  }
}

test "a note that names another bone first isn't about one in the list" (
  wording: Wording,
  later: u16,
) {
  for name in counted_names {
    note = "{wording.around(name)}, near {pick(uncounted_names, later)}"
    expect (note, uncounted_bone_in(note)) == (note, none)
  }
}

expect openings.all(opening => uncounted_bone_in(opening) is none)

fn offered(note: Str, width: Width?) -> List<Fragment> {
  suggestions_for(Entry { number: "1", note, width }).map(it => it.fragment)
}

// These later bones have no word that was already a clue, as "tooth" is to a jaw.
test "a bone that's named after a counted one makes no difference" (
  wording: Wording,
  later: u16,
  width: Width?,
) {
  bone = pick(["rib", "gastralia", "fibula", "claws", "radius", "metacarpal II"], later)
  for name in counted_names {
    note = "{wording.around(name)}, complete, under"
    expect (note, offered("{note} {bone}", width)) == (note, offered("{note} a rock", width))
  }
}

test "a note that starts with a counted bone is offered as that bone" (bone: Bone) {
  for later in uncounted_names {
    expect offered("{bone.label}, near {later}", none).any(it => it.bone == bone)
  }
}

test "what's confirmed is reopened as it was, whatever its note says" (
  sketch: Sketch,
  name: u16,
  wording: Wording,
  width: Width?,
) {
  note = wording.around(pick(uncounted_names, name))
  entry = Entry { number: "1", note, width, status: :confirmed(sketch.fragment()) }
  expect Draft.of(entry).fragment() == sketch.fragment()
}

test "a word that's set off after a name is part of it, whatever sets it off" {
  mark = each(", ", "; ", ": ", " - ", " – ", "—", "\n", "\r\n")
  expect uncounted_bone_in("Vertebra{mark}caudal{mark}complete") == "caudal vertebra"
  expect uncounted_bone_in("Metatarsal{mark}IV{mark}complete") == "metatarsal IV"
}

test "an imported note is about the same bone, if its row gives only the kind" (wording: Wording) {
  for (name, others) in listed {
    kind = if name.starts_with("metatarsal") { "Metatarsal" } else { name.cut(' ').1 else name }
    for written in [name] + others {
      sheet = "number,side,bone,note\nA,left,{kind},\"{wording.around(written)}\"\n"
      note = read_catalog("Pit", sheet).entries()[0].note
      expect (note, uncounted_bone_in(note)) == (note, some(name))
    }
  }
}

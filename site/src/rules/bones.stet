// The bones that the page counts. They're a large theropod's, and their proportions are rough.
import json { Json }

// Every bone is divided along its length into five portions. Portion 0 is the end that's nearest to
// the body, or the front end.
pub const portion_count = 5
pub type Portion = Int where 0 <= it < portion_count

pub table Bone | label: Str       | is_paired: Bool {
  maxilla      | "maxilla"        | true
  dentary      | "dentary"        | true
  scapula      | "scapula"        | true
  humerus      | "humerus"        | true
  ulna         | "ulna"           | true
  sacrum       | "sacrum"         | false
  ilium        | "ilium"          | true
  pubis        | "pubis"          | true
  ischium      | "ischium"        | true
  femur        | "femur"          | true
  tibia        | "tibia"          | true
  metatarsal   | "metatarsal III" | true
}

pub Bone is Json

pub table Bone.portion_names(self) -> [Str; portion_count] {
  :maxilla    => ["snout end", "nasal process", "mid tooth row", "rear tooth row", "jugal process"]
  :dentary    => ["symphysis", "front tooth row", "mid tooth row", "rear tooth row", "rear plate"]
  :scapula    => ["glenoid", "neck", "lower blade", "upper blade", "blade tip"]
  :humerus    => ["head", "deltopectoral crest", "midshaft", "lower shaft", "condyles"]
  :ulna       => ["olecranon", "coronoid process", "midshaft", "lower shaft", "wrist end"]
  :sacrum     => ["first sacral", "second sacral", "third sacral", "fourth sacral", "fifth sacral"]
  :ilium      => ["front blade", "pubic peduncle", "acetabulum", "ischial peduncle", "rear blade"]
  :pubis      => ["hip plate", "upper shaft", "apron", "lower shaft", "boot"]
  :ischium    => ["hip plate", "obturator process", "midshaft", "lower shaft", "foot"]
  :femur      => ["head", "fourth trochanter", "midshaft", "lower shaft", "condyles"]
  :tibia      => ["cnemial crest", "fibular crest", "midshaft", "lower shaft", "malleoli"]
  :metatarsal => ["ankle end", "upper shaft", "midshaft", "lower shaft", "ligament pits"]
}

pub fn Bone.portion_name(self, portion: Portion) -> Str { @portion_names()[portion] }

// Looser words for a bone, separated by spaces.
pub table hints(bone: Bone) -> Str {
  :maxilla           => "jaw skull tooth teeth"
  :dentary           => "jaw mandible tooth teeth"
  :scapula           => "shoulder blade flat"
  :humerus or :ulna  => "limb arm forelimb"
  :sacrum            => "sacral vertebra vertebrae"
  :ilium             => "hip pelvic pelvis blade flat"
  :pubis or :ischium => "hip pelvic pelvis"
  :femur             => "limb leg hindlimb thigh"
  :tibia             => "limb leg hindlimb shin"
  :metatarsal        => "limb hindlimb foot"
}

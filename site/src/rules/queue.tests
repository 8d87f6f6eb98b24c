import random
import ./catalog { Width, finds_in }
import ./examples { jumble, nth_genus, numbered, piece, with_genera }
import ./model { fewest_by_trying_everything }
import ./sample { sample_catalog }

fn queue_of(entries: [Entry]) -> List<Waiting> { queue_for(entries, Census.of(finds_in(entries))) }

test "those that could raise the count come first, and otherwise the catalog's order is kept" {
  entries = [
    Entry { number: "known", status: :confirmed(piece(:femur, :left, 0, 2)) },
    Entry { number: "other end", note: "Left femur, condyles", width: 200 },
    Entry { number: "scrap", note: "Scrap" },
    Entry { number: "unmeasured", note: "Left ulna, olecranon" },
    Entry { number: "tibia 1", note: "Left tibia, malleoli", width: 190 },
    Entry { number: "tibia 2", note: "Left tibia, malleoli", width: 190 },
    Entry { number: "tibia 3", note: "Left tibia, malleoli", width: 190 },
    Entry { number: "no side", note: "Femur, head", width: 210 },
    Entry { number: "overlap", note: "Left femur, head", width: 210 },
    Entry { number: "young", note: "Right ulna, olecranon", width: 40 },
    Entry { number: "aside", note: "Left femur, head", width: 210, status: :set_aside },
  ]

  expect queue_of(entries).map(it => (entries[it.id].number, it.prospect)) == [
    ("overlap", :would_raise),
    ("young", :would_raise),
    ("no side", :could_raise),
    ("tibia 1", :with_others),
    ("tibia 2", :with_others),
    ("tibia 3", :with_others),
    ("scrap", :unclear),
    ("unmeasured", :unclear),
    ("other end", :fits),
  ]
}

test "through the whole sample, the queue's forecasts come true and every count is exact" {
  set_time_limit(120s)
  var entries = sample_catalog().entries(), count = Census.of(finds_in(entries)).count
  while queue_of(entries).first() is some(next) {
    suggestion = next.suggestions.first()
    entries[next.id].status = if suggestion is some(it) {
      :confirmed(it.fragment)
    } else {
      :set_aside
    }

    census = Census.of(finds_in(entries))
    expect census.is_exact()
    if next.prospect == :would_raise { expect census.count == count + 1 }
    if Int(next.prospect) > Int(Prospect.could_raise) { expect census.count == count }
    count = census.count
  }

  expect count == 9
}

test "an overlap that rests on a guessed portion is only a possibility" {
  entries = [
    Entry { number: "known", status: :confirmed(piece(:femur, :left, 0, 4)) },
    Entry { number: "vague", note: "Piece of a left femur" },
  ]

  expect queue_of(entries).map(it => it.prospect) == [:could_raise]
}

// A note about a pubis, which may leave out its side, its portions or its width, or be vague about
// its bone.
fn pubis_entry(number: Str, edit rng: random.Rng) -> Entry {
  bone = ["Left pubis", "Right pubis", "Pubis", "Hip bone"][rng.below(4)]
  (portions, adult_width) = [
    ("", 75),
    ("hip plate", 210),
    ("upper shaft to apron", 80),
    ("apron to boot", 260),
    ("lower shaft", 70),
    ("complete", 260),
  ][rng.below(6)]
  width = if rng.below(5) == 0 { none } else { Width.of(adult_width * (6 + rng.below(10)) / 16) }
  Entry { number, note: "{bone}, {portions}", width }
}

fn with_four_waiting(finds: [Find], seed: Int) -> List<Entry> {
  var entries = finds.map(find => Entry { number: "{find.id}", status: :confirmed(find.fragment) })
  var rng = random.new(u64(seed))
  for i in 0..4 { entries.push(pubis_entry("W{i}", edit rng)) }
  entries
}

fn readings_of(waiting: Waiting) -> List<Fragment> {
  waiting.suggestions.flat_map(it => {
    sides: List<Side> = if it.fragment.side == :unknown {
      [:left, :right]
    } else {
      [it.fragment.side]
    }

    sides.map(side => Fragment { ..it.fragment, side })
  })
}

fn fewest_with(finds: [Find], fragment: Fragment) -> Int {
  fewest_by_trying_everything(numbered(finds.map(find => find.fragment) + [fragment]))
}

test "whatever could raise the fewest is asked about before whatever couldn't" {
  set_time_limit(120s)
  var seen = Set<Prospect>()
  for seed in 0..400 {
    finds = jumble(seed, seed % 9, [:pubis, :pubis, :ischium])
    fewest = fewest_by_trying_everything(finds)
    for waiting in queue_of(with_four_waiting(finds, seed)) {
      seen.add(waiting.prospect)
      if readings_of(waiting).any(reading => fewest_with(finds, reading) > fewest) {
        expect waiting.prospect is :would_raise | :could_raise
      }

      if waiting.prospect == :would_raise {
        expect fewest_with(finds, waiting.suggestions[0].fragment) == fewest + 1
      }
    }
  }

  expect seen.size == Prospect.all.size
}

test "when the search has given up, room in a spare skeleton doesn't hide a rise" {
  finds = jumble(314, 14, [:sacrum])
  var entries = finds.map(find => Entry { number: "{find.id}", status: :confirmed(find.fragment) })
  entries.push(Entry { number: "W", note: "Sacrum, fourth sacral", width: 109 })
  census = Census.of(finds, budget: 0)
  waiting = queue_for(entries, census)[0]
  entries[waiting.id].status = :confirmed(waiting.suggestions[0].fragment)
  expect not census.is_exact() and Census.of(finds_in(entries)).count > census.count
  expect waiting.prospect == :would_raise
}

test "whatever could raise the count is asked about first, even if the search has given up" {
  set_time_limit(120s)
  var rises = 0
  for seed in 0..1500 {
    // With no budget, the search gives up whenever a tally isn't enough.
    finds = jumble(seed, 12, [:pubis])
    census = Census.of(finds, budget: 0)
    if census.is_exact() { continue }
    for waiting in queue_for(with_four_waiting(finds, seed), census) {
      for reading in readings_of(waiting) {
        if Census.of(finds + [Find { id: waiting.id, fragment: reading }], budget: 0).count
            > census.count {
          expect waiting.prospect is :would_raise | :could_raise
          rises += 1
        }
      }
    }
  }

  expect rises >= 100
}

test "a waiting entry goes by its own genus, and not by its note" {
  entries = [
    Entry { number: "A", status: :confirmed(piece(:femur, :left, 0, 0)), genus: "Allosaurus" },
    Entry { number: "X", note: "Torvosaurus left ulna, olecranon", width: 85 },
    Entry { number: "Y", note: "Left ulna, wrist end", width: 58, genus: "Allosaurus" },
    Entry { number: "V", note: "Piece of a right pubis", genus: "Torvosaurus" },
    Entry { number: "W", note: "Right tibia, cnemial crest", width: 220, genus: "Torvosaurus" },
  ]

  queue = queue_of(entries).map(it => (entries[it.id].number, it.prospect))
  expect queue[..2] == [("W", :would_raise), ("V", :could_raise)]
  expect queue.has(("X", :fits))
}

test "a genus that's argued by cases doesn't hide another's rise" {
  chain = [(Side.left, 0, 0), (:unknown, 0, 1), (:unknown, 1, 2), (:left, 2, 2)]
  var entries = chain.map(((side, first, last)) => {
    Entry {
      number: "{first}{last}",
      status: :confirmed(piece(:femur, side, first, last)),
      genus: "Yi",
    }
  })

  entries.push(Entry { number: "W", note: "Right tibia, cnemial crest", width: 220, genus: "Mei" })
  expect queue_of(entries).map(it => it.prospect) == [:would_raise]
}

test "with genera too, whatever could raise the fewest is asked about before whatever couldn't" {
  set_time_limit(120s)
  var seen = Set<Prospect>()
  for seed in 0..400 {
    finds = with_genera(jumble(seed, seed % 9, [:pubis, :pubis, :ischium]), seed, 2)
    var entries = with_four_waiting(finds, seed)
    for find in finds { entries[find.id].genus = find.genus }
    for n in 0..3 { entries[finds.size + n].genus = nth_genus(n) }
    fewest = fewest_by_trying_everything(finds)
    for waiting in queue_of(entries) {
      seen.add(waiting.prospect)
      (id, genus) = (waiting.id, entries[waiting.id].genus)
      if readings_of(waiting).any(
        fragment => fewest_by_trying_everything(finds + [Find { id, fragment, genus }]) > fewest
      ) {
        expect waiting.prospect is :would_raise | :could_raise
      }

      if waiting.prospect == :would_raise {
        first = Find { id, fragment: waiting.suggestions[0].fragment, genus }
        expect fewest_by_trying_everything(finds + [first]) == fewest + 1
      }
    }
  }

  expect seen.size == Prospect.all.size
}

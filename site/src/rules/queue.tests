import ./catalog { finds_in }
import ./examples { piece }
import ./sample { sample_catalog }

fn queue_of(entries: [Entry]) -> List<Waiting> { queue_for(entries, Census.of(finds_in(entries))) }

test "those that could raise the count come first, and otherwise the catalog's order is kept" {
  entries = [
    Entry { number: "known", status: :confirmed(piece(:femur, :left, 0, 2)) },
    Entry { number: "other end", note: "Left femur, condyles", width: 200 },
    Entry { number: "scrap", note: "Scrap" },
    Entry { number: "unmeasured", note: "Left ulna, olecranon" },
    Entry { number: "tibia 1", note: "Left tibia, malleoli", width: 190 },
    Entry { number: "tibia 2", note: "Left tibia, malleoli", width: 190 },
    Entry { number: "tibia 3", note: "Left tibia, malleoli", width: 190 },
    Entry { number: "no side", note: "Femur, head", width: 210 },
    Entry { number: "overlap", note: "Left femur, head", width: 210 },
    Entry { number: "young", note: "Right ulna, olecranon", width: 40 },
    Entry { number: "aside", note: "Left femur, head", width: 210, status: :set_aside },
  ]

  expect queue_of(entries).map(it => (entries[it.id].number, it.prospect)) == [
    ("overlap", :would_raise),
    ("young", :would_raise),
    ("no side", :could_raise),
    ("tibia 1", :with_others),
    ("tibia 2", :with_others),
    ("tibia 3", :with_others),
    ("scrap", :unclear),
    ("unmeasured", :unclear),
    ("other end", :fits),
  ]
}

test "through the whole sample, the queue's forecasts come true and every count is exact" {
  set_time_limit(120s)
  var entries = sample_catalog().entries(), count = Census.of(finds_in(entries)).count
  while queue_of(entries).first() is some(next) {
    suggestion = next.suggestions.first()
    entries[next.id].status = if suggestion is some(it) {
      :confirmed(it.fragment)
    } else {
      :set_aside
    }

    census = Census.of(finds_in(entries))
    expect census.is_exact()
    if next.prospect == :would_raise { expect census.count == count + 1 }
    if Int(next.prospect) > Int(Prospect.could_raise) { expect census.count == count }
    count = census.count
  }

  expect count == 9
}

test "an overlap that rests on a guessed portion is only a possibility" {
  entries = [
    Entry { number: "known", status: :confirmed(piece(:femur, :left, 0, 4)) },
    Entry { number: "vague", note: "Piece of a left femur" },
  ]

  expect queue_of(entries).map(it => it.prospect) == [:could_raise]
}

// The specimens that prove the count, and the argument that they make.
import ../quarry
import ../rules/argument { Doubt, Question }
import ../rules/census { Census, Figure }
import ../rules/exhibit { Card, Exhibit, Section }
import ../rules/find { Find }
import ../rules/fragment { Fragment, Lengths, Span }
import ../rules/genus { Genus }
import ../rules/pairs { Clash, clash_between }
import ../rules/tally { Group, Landmark }
import ../rules/wording { animals_text, bone_text, lengths_text, meters }
import ../screens
import ./specimen { Specimen }

pub view Evidence() {
  live genus = screens.figure?.genus
  live census = screens.figure?.census else quarry.census

  <aside class="evidence" aria-labelledby="evidence-title">
    <h2 id="evidence-title" tabindex="-1">
      if @census.count == 0 { "The evidence" } else { "Why no fewer than {@census.count}" }
      if @genus is some(genus) { " " <i>{genus}</i> }
    </h2>
    if @genus is not none {
      <p>
        <button class="link" on.click={screens.show_evidence(none)}>
          "Back to the whole count"
        </button>
      </p>
    }
    if @census.count == 0 {
      <p class="muted">
        "Confirm a fragment, and the specimens that prove the count will show here."
      </p>
    } else {
      if @census.exhibit.has_cases() { <Cited specimens={@census.specimens}/> }
      <Reasoning exhibit={@census.exhibit}/>
      <p class="sufficiency">{sufficiency_text(@census, genus: @genus)}</p>
      for figure in @census.figures {
        if not figure.census.is_exact() { <p class="sufficiency">{shortfall_text(figure)}</p> }
      }
    }
  </aside>
}

fn sufficiency_text(census: Census, genus: Genus? = none) -> Text {
  skeletons = census.herd.animals.size.with_noun("skeleton", "skeletons")
  if census.is_exact() {
    whose = genus.map(it => " of {it}") else ""
    return "No more are needed. Every confirmed fragment{whose} fits into {skeletons}."
  }

  "The closest fit that was found takes {skeletons}, so the fewest may be as high as that."
}

// The search can give up on a genus, even when the whole count is exact.
fn shortfall_text(figure: Figure) -> Text {
  "The figure for {figure.genus} may be as high as {figure.census.herd.animals.size}."
}

// Cases can be folded, so their specimens are also listed above them, as they were confirmed.
view Cited(specimens: [Find]) {
  <section class="cited">
    <h3>{specimens.size.with_noun("specimen", "specimens")}</h3>
    <p class="why">"Together, these prove the count. The cases below show how."</p>
    <ul>
      for find in specimens { <li><Specimen find={find}/></li> }
    </ul>
  </section>
}

view Reasoning(exhibit: Exhibit) {
  match exhibit.layout {
    :cards(cards) => <Cards cards={cards}/>
    :cases(doubt, if_yes, if_no) => {
      <p class="doubt">
        "The {topic_of(doubt.question)} of {quarry.number_of(doubt.id)} "
        "is open, so both cases are tried, and the lower count stands."
      </p>
      <Case title={case_title(doubt, true)} exhibit={if_yes}/>
      <Case title={case_title(doubt, false)} exhibit={if_no}/>
    }
    :apart(first, second) => <Sections sections={first.parts() + second.parts()}/>
    :a_side_each(members) => <SidesCard count={exhibit.count} members={members}/>
  }
}

view Sections(sections: [Section]) {
  for i, section in sections key i {
    if i > 0 { <p class="plus">{why_apart(section, sections[..i])}</p> }
    <section class="apart">
      <h3>{section_title(section.specimens)}</h3>
      <Reasoning exhibit={section.exhibit}/>
    </section>
  }
}

fn section_title(specimens: [Find]) -> Text {
  shared = specimens.first()?.genus
  if shared is some(genus) and specimens.all(find => find.genus == genus) {
    genus
  } else {
    "Any genus"
  }
}

table clash_text(clash: Clash) -> Str {
  :genus   => "their genera differ"
  :size    => "their sizes don't meet"
  :portion => "they have the same portion of a bone"
}

fn clashes_text(clashes: Set<Clash>) -> Text {
  Clash.all.filter(clash => clashes.has(clash)).map(clash_text).join(", or ")
}

fn why_apart(section: Section, above: [Section]) -> Text {
  var clashes = Set<Clash>()
  for earlier in above {
    for a in earlier.specimens {
      for b in section.specimens {
        clashes.add(clash_between(a, b) else panic("sections are apart"))
      }
    }
  }

  "plus more, which can't be any of those: {clashes_text(clashes)}"
}

table topic_of(question: Question) -> Str {
  :is_left       => "side"
  :is_at_most(_) => "size"
  :is_of(_)      => "genus"
}

fn case_title(doubt: Doubt, answer: Bool) -> Text {
  match doubt.question {
    :is_left => if answer { "If it's a left" } else { "If it's a right" }
    :is_at_most(limit) if answer => "If its animal was {meters(limit)} m or less"
    :is_at_most(limit) => "If its animal was {meters(limit + 1)} m or more"
    :is_of(genus) => if answer { "If it's {genus}" } else { "If it isn't {genus}" }
  }
}

view Case(title: Str, exhibit: Exhibit) {
  <details class="case" open={not exhibit.has_cases()}>
    <summary>"{title}: {animals_text(exhibit.count)}"</summary>
    <Reasoning exhibit={exhibit}/>
  </details>
}

view Cards(cards: [Card]) {
  for i, card in cards.reversed() key i {
    if i > 0 { <p class="plus">"plus, too small to be any of those"</p> }
    <GroupCard group={card.group} count={card.count} members={card.members}/>
  }
}

view GroupCard(group: Group, count: Int, members: [Find]) {
  <section class="group">
    <h3>
      {animals_text(count)} " " <small>{lengths_text(lengths_covered(group, members))}</small>
    </h3>
    if members.size > 1 { <p class="why">{explain(group, members.size)}</p> }
    <ul>
      for find in members {
        <li><Specimen find={find} marked={landmark_on(find.fragment, group.landmark)}/></li>
      }
    </ul>
  </section>
}

view SidesCard(count: Int, members: [Find]) {
  <section class="group">
    <h3>{animals_text(count)}</h3>
    <p class="why">
      "No two of these {members.size} could be from the same side of one animal: {why_sides_differ(members)}. "
      "An animal has only two sides."
    </p>
    <ul>
      for find in members { <li><Specimen find={find}/></li> }
    </ul>
  </section>
}

// Two that have no clash would repeat a portion on one side, unless they're a left and a right.
fn why_sides_differ(members: [Find]) -> Text {
  var clashes = Set<Clash>(), has_opposites = false
  for at, a in members {
    for b in members[..at] {
      if clash_between(a, b) is some(clash) {
        clashes.add(clash)
      } else if (a.fragment.side, b.fragment.side) is (:left, :right) | (:right, :left) {
        has_opposites = true
      } else {
        clashes.add(:portion)
      }
    }
  }

  "{clashes_text(clashes)}{if has_opposites { ", or they're a left and a right" } else { "" }}"
}

fn lengths_covered(group: Group, members: [Find]) -> Lengths {
  Lengths {
    low: members.map(find => find.fragment.lengths.low).min() else group.lengths.low,
    high: members.map(find => find.fragment.lengths.high).max() else group.lengths.high,
  }
}

fn explain(group: Group, times: Int) -> Text {
  bone = group.bone
  subject = if times == 2 { "Both" } else { "These {times} all" }
  match group.landmark {
    :single(side, portion) => "{subject} have the {bone.portion_name(portion)} of the {bone_text(bone, side)}. No animal has that twice."
    :pair(left, right) if left == right => "{subject} have the {bone.portion_name(left)} of the {bone.label}. Whatever their sides, an animal has at most two."
    :pair(left, right) => "Each of these {times} has the left {bone.portion_name(left)} or the right {bone.portion_name(right)}, whatever its side. An animal has only one of each."
  }
}

fn landmark_on(fragment: Fragment, landmark: Landmark) -> Span {
  match landmark {
    :single(_, portion) => Span { first: portion, last: portion }
    :pair(left, _) if fragment.side == :left => Span { first: left, last: left }
    :pair(_, right) if fragment.side == :right => Span { first: right, last: right }
    :pair(left, right) => Span { first: min(left, right), last: max(left, right) }
  }
}

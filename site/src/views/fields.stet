// The fields for a fragment's bone, side, size and genus.
import widgets/combobox { Combobox }
import widgets/floating { Placement }
import widgets/range_slider { Range, Slider }
import ../bench
import ../quarry
import ../rules/bones { Bone }
import ../rules/draft { Draft }
import ../rules/fragment { Lengths, Side, any_length, longest, shortest }
import ../rules/genus { Genus, genus_text, is_spelling_of }
import ../rules/wording { capitalized, lengths_text }

pub view Fields(draft: Draft) {
  <div class="fields">
    <label>
      "Bone"
      <select value={draft.bone} on.change={if value is some(bone) { bench.choose(:bone(bone)) }}>
        if draft.bone is none { <option value="">"Choose…"</option> }
        for bone in Bone.all {
          <option value={bone.name}>{capitalized(bone.label)}</option>
        }
      </select>
    </label>
    <SideField draft={draft}/>
    <SizeField draft={draft}/>
    <GenusField draft={draft}/>
  </div>
}

// Its list opens upward, where it can't come between the pointer and Confirm.
view GenusField(draft: Draft) {
  live problem = draft.genus_problem()

  <div class="field genus">
    <label for="genus">"Genus"</label>
    <Combobox
      id="genus"
      placeholder="Undetermined"
      spellcheck="false"
      aria-describedby="genus-hint"
      aria-invalid={@problem is not none}
      placement={Placement { side: :top }}
      no_options=""
      text={draft.genus}
      options={genera_to_offer(draft, quarry.genera)}
      on.input={bench.choose(:genus(value))}
      on.pick={bench.choose(:genus(value else ""))}
    >
      view row(genus) { {genus_text(genus)} }
    </Combobox>
    <small id="genus-hint" class.refused={@problem is not none}>
      {@problem else "Choose one, type a new one, or leave it blank."}
    </small>
  </div>
}

// Part of a name narrows the choice, and a whole one doesn't, so that it can be changed.
fn genera_to_offer(draft: Draft, genera: [Genus]) -> List<Genus?> {
  all: List<Genus?> = [none] + genera.map(genus => some(genus))
  if all.any(genus => is_spelling_of(draft.genus, genus)) { return all }
  typed = draft.genus.trim().lower_ascii()
  all.filter(genus => genus_text(genus).lower_ascii().starts_with(typed))
}

view SideField(draft: Draft) {
  <div class="field">
    <span id="side-label">"Side"</span>
    if draft.bone?.is_paired == false {
      <p class="midline">"None. It's on the midline."</p>
    } else {
      <div class="segmented" role="group" aria-labelledby="side-label">
        for side in [Side.left, :unknown, :right] {
          <button aria-pressed={draft.side == side} on.click={bench.choose(:side(side))}>
            {capitalized(side.name)}
          </button>
        }
      </div>
    }
  </div>
}

view SizeField(draft: Draft) {
  live lengths = draft.lengths()

  // The slider needs a var of its own, which follows the draft.
  var range = Range { low: @lengths.low, high: @lengths.high }

  task follow_draft {
    restart on @lengths

    @range = Range { low: @lengths.low, high: @lengths.high }
  }

  <div class="field size">
    <span>"Animal's length " <output>{lengths_text(@lengths)}</output></span>
    <Slider
      aria-label="Animal's length, in half meters"
      low_label="Shortest"
      high_label="Longest"
      min={shortest}
      max={longest}
      value={edit @range}
      on.input={bench.choose(:size(Lengths { low: @range.low, high: @range.high }))}
    />
    <small>
      <span class="source">{size_source(draft)}</span>
      if draft.judged_lengths is not none and draft.measured_lengths() is not none {
        <button class="link" on.click={bench.choose(:size_from_width)}>"Use its width"</button>
      }
      if @lengths != any_length {
        <button class="link" on.click={bench.choose(:size(any_length))}>"Can't tell"</button>
      }
    </small>
  </div>
}

fn size_source(draft: Draft) -> Str {
  if draft.judged_lengths is not none { return "Set by hand." }
  if draft.measured_lengths() is not none { return "From its width." }
  if draft.width is none { return "It wasn't measured." }
  if draft.fragment() is none {
    "It needs a bone and a portion."
  } else {
    "Its width doesn't suit this bone."
  }
}

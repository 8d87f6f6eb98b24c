// Explains the method with pictures, and lists the shortcuts.
import widgets/dialog { Dialog }
import widgets/shortcuts
import ../commands
import ../rules/fragment { Span, whole_bone }
import ./bone_picture { BonePicture }

const top_end = Span { first: 0, last: 1 }
const most_of_it = Span { first: 1, last: 4 }
const bottom_end = Span { first: 3, last: 4 }
const shared = Span { first: 1, last: 1 }

pub view Help() {
  <Dialog class="help" aria-labelledby="help-title" on.close={commands.close_help()}>
    <header>
      <h2 id="help-title">"How it counts"</h2>
      <button on.click={commands.close_help()}>"Close"</button>
    </header>
    <p>"The count is the fewest animals that could account for the fragments you've confirmed."</p>
    <div class="lessons">
      <Lesson
        title="Two ends: one animal"
        text="Pieces that could be parts of one bone never count as two."
      >
        <BonePicture bone={:femur} portions={top_end}/>
        <BonePicture bone={:femur} portions={bottom_end}/>
      </Lesson>
      <Lesson
        title="An overlap: two"
        text="If both are left femurs, no animal had that portion twice."
      >
        <BonePicture bone={:femur} portions={top_end} marked={shared}/>
        <BonePicture bone={:femur} portions={most_of_it} marked={shared}/>
      </Lesson>
      <Lesson
        title="A side unknown: one"
        text="If either one's side is unknown, they could be a left and a right."
      >
        <BonePicture bone={:femur} portions={top_end}/>
        <div class="mirrored"><BonePicture bone={:femur} portions={top_end}/></div>
      </Lesson>
      <Lesson
        title="Sizes apart: two"
        text="Bones whose ranges of size don't meet came from different animals."
      >
        <BonePicture bone={:tibia} portions={whole_bone}/>
        <div class="young"><BonePicture bone={:femur} portions={whole_bone}/></div>
      </Lesson>
      <Lesson
        title="Two genera: two"
        text="An animal has one genus, so fragments of two genera never share a skeleton."
      >
        <BonePicture bone={:femur} portions={top_end}/>
        <div class="other-genus"><BonePicture bone={:femur} portions={bottom_end}/></div>
      </Lesson>
      <Lesson
        title="Undetermined: any"
        text="It can join an animal of any genus that has room, and proves another only if none has."
      >
        <div class="other-genus"><BonePicture bone={:tibia} portions={whole_bone}/></div>
        <div class="undetermined"><BonePicture bone={:femur} portions={top_end}/></div>
      </Lesson>
    </div>
    <p>
      "Each genus below the count has the fewest animals that its own fragments need. Choose one to "
      "see its specimens. “1 more of any genus” is an animal that undetermined fragments prove beyond "
      "those. Every name counts as a genus of its own, so mend a misspelling from the Quarry menu."
    </p>
    <p class="muted">
      "Sizes are estimated from a fragment's width, give or take 12%, using the rough proportions of "
      "an 8 m theropod, whatever the genus. Set them by hand for a real study. Everything is saved in "
      "this browser only."
    </p>
    <h3>"Keys"</h3>
    <shortcuts.Sheet class="keys" commands={commands.all}/>
  </Dialog>
}

view Lesson(title: Str, text: Str, children: view()) {
  <section>
    <div class="pictures">children()</div>
    <div><h3>{title}</h3><p>{text}</p></div>
  </section>
}

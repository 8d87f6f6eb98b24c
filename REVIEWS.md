# Reviews

## 2027-01-09, at db1502a

I ran the built page in Chromium. On 700 random quarries of 2 to 11 finds, the count, its specimens,
the genera's figures and "Worth a second look" all matched a model of my own. So did the table by
bone, apart from question 2. I also tried about 100 field notes, odd, doubled and cut-short CSV files,
a download read back, Undo after a replacement, two tabs, full and damaged storage, a phone's width,
and 12 quarries of 500 to 2,000 entries.

No count was wrong for what had been confirmed. Bugs 1 to 6 are in what the bench puts up to be
confirmed, and each can add an animal.

### Bugs, worst first

For 1 to 6, import this as a new quarry, with A2's note changed where one is given, and confirm A1.

    number,note,width_mm
    A1,"Left femur, head",210
    A2,"Left femur, head",210

**1. Another tab's change silently wipes a form that was filled in by hand.** Set A2's side to Right.
In a second tab, correct A2's width to 208.
- Right answer: the first tab still has Right, and confirming leaves 1 animal. README.md says "What you
  fill in by hand stays when its entry is corrected".
- Seen: the side goes back to Left, with no message, and Confirm gives "At least 2 animals". Portions
  marked by hand go too. Renaming the entry's genus in the other tab wipes the form in the same way.

**2. Once a form has been touched, it keeps the old note's suggestion after the note is corrected.**
Type "Allosaurus" as A2's genus, and touch nothing else. Then edit its note to "Right femur, head".
- Right answer: Right, and 1 animal, as when no genus was typed. Nobody chose Left, and the note no
  longer says it.
- Seen: the suggestion "Right femur" is shown as the chosen one, but the form has Left, and Confirm
  gives 2 animals. Marking a portion, in place of typing a genus, also leaves it on Left.
- With the note corrected to "Rib", the bench says that it doesn't count ribs, but the form still has
  a left femur's head, and Confirm gives 2. README.md says that such an entry has "nothing filled in".

**3. A portion that the note says is gone is filled in.** README.md says that it isn't, and that an
unclear loss leaves the portions for you to mark. With either of the first two notes, A2 is under
"Would raise the count", and confirming it gives 2 animals, since "Both have the head". It should be 1.

| Note | Filled in |
|-|-|
| Left femur, head, fourth trochanter and midshaft missing | just the head |
| Left femur, head eroded away | just the head |
| Left femur minus the head | just the head |
| Left femur, missing head, fourth trochanter and midshaft | fourth trochanter and midshaft |
| Left femur, neither head nor condyles preserved | all five |

The reverse happens too. "Left femur, head preserved but condyles missing" gets the three middle
portions and no head, and so a size of 10.5–12 m, where a head of 210 mm gives 7–9 m.

**4. Another bone's side is filled in as this one's.** A2's note is "Femur, head, pairs with left femur
A1".
- Right answer: side unknown, and 1 animal. README.md fills in a side "only if it's plainly the
  bone's", and SPEC.md never assumes the side that raises the count. If anything, this is a right.
- Seen: Left, under "Would raise the count", and 2 animals once confirmed. Left is also filled in for
  "Femur, head. Smaller than the left femur A1", "Femur, head, found with a left femur" and
  "Questionable left femur, head".

**5. A neighbor isn't ignored,** though README.md says that it is. A2's note is "Left femur, condyles,
associated with a complete tibia", and its width is 200.
- Right answer: just the condyles, which could be one bone with A1, so 1 animal.
- Seen: all five portions, and 2 animals once confirmed. "Close to a complete tibia" also marks all
  five. "Found under a left tibia. Femur, head" is filled in as a left tibia.

**6. One end of a bone is filled in as the whole bone.** A2's note is "Left femur, condyles, anterior
face weathered", and its width is 200.
- Right answer: just the condyles, and 1 animal. The note names no other portion.
- Seen: all five portions, and 2 animals once confirmed. "Left femur, head complete" also gets all
  five.

**7. An open Edit dialog removes an entry from a different quarry.** In a quarry "north", open Edit on
entry 1. In a second tab, replace the quarry with "south", which has a confirmed entry 1 of its own.
Press Remove in the first tab.
- Right answer: south is left alone, since the entry in the dialog has gone.
- Seen: south's entry is removed, and only the first tab can undo that.

**8. A width with a thousands comma is read a thousand times too small.** Import the row
`A,Left pubis boot,"1,200"`, under the header above.
- Right answer: 1,200 mm, which is within the limit of 2,000, or else a refusal.
- Seen: "1 mm wide", with no warning.

### For the owner to decide

I saw each of these. Most are gaps that README.md or a claim already names.

1. **Should "Worth a second look" list sides that raise the count only together?** Ten confirmed femur
   heads of unknown side count as 5 animals, and would be 10 if all were lefts. None is listed, since
   no one side is enough alone. SPEC.md asks about "those that could raise it", and waiting entries do
   have a "Could raise it together".
2. **May Animals depend on the catalog's order?** Take six left femur pieces of 7–9 m, with portions 2
   and 4–5 undetermined, 4–5 and 5 of Allosaurus, and 1–2 and 2–3 of Torvosaurus. Animals is 3 in that
   order and 4 in the reverse, with no warning. It fell 1 short of the best choice in 2 of my 700
   quarries.
3. **Is the exception in Animals wanted?** A left femur's head and condyles are 2, 0, 0, 2, 1, where the
   ticket's sum gives 2 animals. README.md already asks this.
4. **Should "NA", "none" and "Indeterminate" mean Undetermined?** Each is imported as a genus. A left
   femur's head of Allosaurus and condyles of `NA`, which is how R writes a blank, are 2 animals.
5. **Should "Can't tell" outlast a new width?** Save it on an unmeasured tibia's malleoli, beside a
   femur of 7–9 m, and then enter a width of 80. The size becomes 2.5–4 m and the count rises to 2,
   though the form had said "Set by hand".
6. **Should an import name the columns that it ignores?** A file headed `number,notes,width` is taken
   without a word, and loses every note and width.
7. **Should a set-aside entry keep its form over a reload?** One that I'd changed to Right came back as
   the note's Left.
8. **Is a limit of 100 on Undo wanted?** README.md says only that it lasts until a reload. After 105
   changes, the first five and the import before them couldn't be undone.
9. **Are the misread bones acceptable?** "Dentary tooth" is filled in as a dentary, "Left MT IV,
   midshaft" as a humerus, and "Left metatarsal no. 4, midshaft" as metatarsal III.
10. **Should a number that a spreadsheet turned into a date be caught?** Adding `12-Mar` to a quarry
    that has `MAR-12` counts one femur as 2 animals.
11. **Is the speed enough when nearly all finds are of one or two bones?** With about 2,000 such pieces,
    each Confirm froze the page for 6 to 14 seconds. README.md mentions only the opening. Beds with all
    twelve bones took under 3 seconds. The search gave up on 6 of my 12 large quarries, 1 or 2 short of
    the skeletons, and said so.

## 2027-01-09, a second review, at 6690591

The code is as it was for the review above, so I looked where that one didn't. In Chromium I tried
set-aside forms, keys under menus and dialogs, the genus field, the slider, the catalog's filters, 28
more odd CSV files, 20 more notes, a killed browser, two tabs saving at once, phones, and dark and
high-contrast themes. In mixed beds of up to 2,000 entries, and with 2,000 notes of 1,100 characters,
each Confirm took under 2 seconds. Outside the page I counted about 500,000 random quarries of 8 to
160 finds, most with genera, and none panicked or failed its check. I didn't compare those with a
model.

I saw no count that was too high for what had been confirmed. Bugs 1 to 3 are in what the bench puts
up to be confirmed, and each can add an animal.

### Bugs, worst first

For 1 to 3, start from the two-row file in the review above, with A1 confirmed.

**1. Just looking at a set-aside entry wipes what was filled in by hand.** Set A2's side to Right, and
set it aside. Open it from the catalog, where it still has Right, and press Close. Open it again.
- Right answer: Right, and 1 animal once confirmed. README.md says "What you fill in by hand stays when
  its entry is corrected, requeued or set aside". Nothing was changed, and there was no reload.
- Seen: the note's Left, with no message, and Confirm gives "At least 2 animals". It's the same if A2
  had been confirmed as a right before it was set aside.
- Undo loses it too. In place of Close, press Requeue or Confirm, and then Undo: A2 is set aside again,
  but as a Left.

**2. A "no" that isn't about a portion turns the fragment into the rest of the bone.** A2's note is
"Left femur, condyles (field no. 12)", and its width is 200.
- Right answer: just the condyles, and 1 animal, as without the field number. Nothing is said to be
  gone.
- Seen: every portion but the condyles, under "Would raise the count", and 2 animals once confirmed.
  So too for "Left femur, condyles in jacket no. 4" and "Left femur, no matrix on condyles".

**3. A femur's or tibia's "upper shaft" is filled in as its midshaft, and so gets too large a size.**
A2's note is "Left femur, upper shaft", and its width is 135.
- Right answer: the second portion at 7–9 m, or else no portion, and 1 animal. That's what "proximal
  shaft" gets, and "upper shaft" is the page's own name for a pubis's second portion.
- Seen: the midshaft at 9.5–12 m, and 2 animals once confirmed, from two pieces that could be one
  bone. "Left tibia, upper shaft" at 120 mm gets 10.5–12 m in the same way.

**4. In a high-contrast theme, the chosen suggestion can't be read.** Open any waiting entry that has a
suggestion, with forced colors on. I used Chromium's emulation of them.
- Right answer: its name is as readable as the rest.
- Seen: the name is white on pale pink in the light theme, and black on dark brown in the dark one. So
  is the current entry's number in the queue.

### For the owner to decide

I saw each of these. README.md names the gaps behind 1 to 5.

1. **May a killed browser lose work without a word?** I confirmed 20 entries in about 50 seconds, waited
   7 more, and killed it. It reopened with 2 confirmed, and "At least 2 animals" in place of 7. Killed
   within seconds of an import, it reopened on the quarry from before.
2. **May confirming a fragment lower the count?** With 15 pieces of femur, the page said 6 and "No more
   are needed". Confirming a 16th gave "The count fell to 5 animals", though it did say that the fewest
   may be 6. That's rare: the search gave up on 465 of 240,000 crowded mixed quarries of 12 to 81
   pieces.
3. **Should part of a genus's name be taken as a new genus?** Beside a left femur's head of Allosaurus,
   type "allo" for its condyles. The list offers just Allosaurus, but Enter doesn't pick it. Confirm
   then gives 2 animals, "Allo 1" and "Allosaurus 1". Nothing had said that the name was new.
4. **Should the width allow for a portion that's less than half there?** A femur breaks through its
   head. One piece is the head, 210 mm wide. The other is the fourth trochanter to midshaft, and is
   190 mm wide at the stump of the head. Measured and marked just as the page says, they're 7–9 m and
   9.5–12 m, so one bone is 2 animals. "Left femur, shaft" at 135 mm and "Left femur, chip of head" at
   80 mm also add an animal by size.
5. **Should numbers that look the same be caught?** Delete the `width_mm` column of a download that has
   `007`, and add it back to its quarry: `'007` is new, and one femur is 2 animals. `CW 1` written with
   a space, two spaces and a no-break space is 3 animals, all shown as "CW 1".
6. **Should a note's "or" be left for you to settle?** "Left femur, proximal or distal end" is filled in
   as the whole bone, and "Left femur or tibia, proximal end" as a femur. Each adds an animal beside A1.
7. **Should an import say when it drops identifications?** A file with `bone`, `side`, portions and
   lengths, but no `status`, keeps only "left femur" as a note. A set-aside row loses them too.
8. **Should Undo bring back a replaced quarry's forms?** After "Load the sample" and Undo, a set-aside
   entry that I'd changed to Right was the note's Left.
9. **Should the catalog's "Confirmed" filter have the specimens?** In the sample it lists 19 of the 22
   confirmed entries. The other three are only under "Proves the count".
10. **Does it matter that two tabs can lose a save?** When both confirmed at the same instant, each said
    "is confirmed" and only one was kept, 6 times in 6. A tenth of a second apart, none was lost, so
    one person is unlikely to meet it.

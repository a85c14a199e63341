# Reviews

## 2027-01-09, of 5b56312

I drove the built page in Chromium, by mouse, keys and touch, and found two bugs. Both are in
dragging, and neither loses saved work.

### Bugs

**1. A drag does nothing if a number has just been typed.**

- *Input.* On a first visit, with a mouse, replace Source's *Minimum width* with 300. Don't press
  Enter. Drag the divider between Source and Translation 30 pixels right in the large left-to-right
  preview, in a browser window of 1366 × 900.
- *Right answer.* The minimum becomes 300, and the divider follows the pointer, as SPEC.md says. With
  Enter pressed first, this drag gives Source 480 and Translation 390. Leaving the field enters a
  number too, and a drag does work straight after typing a pane's name.
- *What it did.* The minimum became 300, and the divider was held but never moved. Source stayed at
  392 and Translation at 478, with no message. A second drag worked. The first drag is also lost after
  typing in *Maximum width*, *Weight*, *Text size* or the window's width. A finger's drag worked.

**2. At some scroll positions, a drag scrolls the page, and the divider leaves the pointer.**

- *Input.* On a first visit, in a browser window of 1366 × 768, scroll down 1,000 pixels, so that the
  right-to-left previews under *On every screen* and the whole table are in view. In the wide
  monitor's right-to-left preview, drag the divider above Notes up 60 pixels.
- *Right answer.* The page stays still, and the divider stays under the pointer, as SPEC.md says. It
  does when the page is scrolled by 954 or 1,026.
- *What it did.* The page scrolled by itself from 1,000 to 940. The panes were resized, but the
  divider stayed 163 pixels from the top of the screen while the pointer went to 103. That happened at
  each position tried from 978 to 1,014, and with windows of 1366 × 650 and 683 × 700 at others.
  Dragging the divider beside Files sideways can also scroll the page, by 16 pixels.

### For the owner to decide

- **Undo keeps only 200 steps, and README.md doesn't say so.** It says that Undo works until the page
  is reloaded. Each arrow key on a divider is a step, and so is each repeat of a key that's held. I
  set Source's minimum to 444, opened "Wide margins" and nudged a divider 200 times. "Go back" had
  gone, Undo stopped at "Wide margins", and the earlier workspace was lost.
- **Replacing a pane can put the Persian back on the left.** Set the row of Source and Translation to
  "Always right to left", remove Translation, choose Source and press "Add beside". The new row runs
  with the preview, so Source swaps sides again, and nothing says that the setting was lost.
  README.md gives this rule.
- **"Go back" can discard another tab's edit.** Open "Wide margins" in one tab, change a minimum in a
  second, and press "Go back" in the first. The edit goes from both, with no warning. Undo in the
  first tab brings it back. README.md says that another tab's change leaves the offer.

### What else I tried

- 372 generated workspaces, with up to ten panes, maximums, row directions and any text size, on three
  screens in both directions, against a model that I wrote from README.md. The same panes showed, in
  the model's places to within rounding, and the table's figures matched. The fold marks matched at
  every width for a quarter of them. In 300 drags, the only divider that left the pointer short of its
  limit did so because the page scrolled.
- Moving parts under *Panes*, reordering the folds, and the deepest nesting, saved and reloaded.
- Replacing, deleting and restoring layouts in a sorted table, two tabs, and a save that's cut short.
- Persian digits, Ctrl+Z on a Persian keyboard, names with markup or direction marks, and a phone 320
  pixels wide.
- The largest desk: ten panes, eight layouts and six screens of about 5,120 × 2,880. A drag took about
  0.2 seconds a move, without a GPU.

Too small to count: "+1,250" is refused, though "+1250" and "1,250" are allowed. A screen's name
that's one long word is cut off in the table's heading. Pressing a divider that's partly out of view
scrolls it into view, and turning the wheel during a drag takes the divider from under the pointer.

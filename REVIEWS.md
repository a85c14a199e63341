# Reviews

## 2027-01-09, of 5b56312

I drove the built page in Chromium, by mouse, keys and touch, and found two bugs. Both are in
dragging, and neither loses saved work.

### Bugs

**1. A drag does nothing if a number has just been typed.**

- *Input.* On a first visit, with a mouse, replace Source's *Minimum width* with 300. Don't press
  Enter. Drag the divider between Source and Translation 30 pixels right in the large left-to-right
  preview, in a browser window of 1366 × 900.
- *Right answer.* The minimum becomes 300, and the divider follows the pointer, as SPEC.md says. With
  Enter pressed first, this drag gives Source 480 and Translation 390. Leaving the field enters a
  number too, and a drag does work straight after typing a pane's name.
- *What it did.* The minimum became 300, and the divider was held but never moved. Source stayed at
  392 and Translation at 478, with no message. A second drag worked. The first drag is also lost after
  typing in *Maximum width*, *Weight*, *Text size* or the window's width. A finger's drag worked.

**2. At some scroll positions, a drag scrolls the page, and the divider leaves the pointer.**

- *Input.* On a first visit, in a browser window of 1366 × 768, scroll down 1,000 pixels, so that the
  right-to-left previews under *On every screen* and the whole table are in view. In the wide
  monitor's right-to-left preview, drag the divider above Notes up 60 pixels.
- *Right answer.* The page stays still, and the divider stays under the pointer, as SPEC.md says. It
  does when the page is scrolled by 954 or 1,026.
- *What it did.* The page scrolled by itself from 1,000 to 940. The panes were resized, but the
  divider stayed 163 pixels from the top of the screen while the pointer went to 103. That happened at
  each position tried from 978 to 1,014, and with windows of 1366 × 650 and 683 × 700 at others.
  Dragging the divider beside Files sideways can also scroll the page, by 16 pixels.

### For the owner to decide

- **Undo keeps only 200 steps, and README.md doesn't say so.** It says that Undo works until the page
  is reloaded. Each arrow key on a divider is a step, and so is each repeat of a key that's held. I
  set Source's minimum to 444, opened "Wide margins" and nudged a divider 200 times. "Go back" had
  gone, Undo stopped at "Wide margins", and the earlier workspace was lost.
- **Replacing a pane can put the Persian back on the left.** Set the row of Source and Translation to
  "Always right to left", remove Translation, choose Source and press "Add beside". The new row runs
  with the preview, so Source swaps sides again, and nothing says that the setting was lost.
  README.md gives this rule.
- **"Go back" can discard another tab's edit.** Open "Wide margins" in one tab, change a minimum in a
  second, and press "Go back" in the first. The edit goes from both, with no warning. Undo in the
  first tab brings it back. README.md says that another tab's change leaves the offer.

### What else I tried

- 372 generated workspaces, with up to ten panes, maximums, row directions and any text size, on three
  screens in both directions, against a model that I wrote from README.md. The same panes showed, in
  the model's places to within rounding, and the table's figures matched. The fold marks matched at
  every width for a quarter of them. In 300 drags, the only divider that left the pointer short of its
  limit did so because the page scrolled.
- Moving parts under *Panes*, reordering the folds, and the deepest nesting, saved and reloaded.
- Replacing, deleting and restoring layouts in a sorted table, two tabs, and a save that's cut short.
- Persian digits, Ctrl+Z on a Persian keyboard, names with markup or direction marks, and a phone 320
  pixels wide.
- The largest desk: ten panes, eight layouts and six screens of about 5,120 × 2,880. A drag took about
  0.2 seconds a move, without a GPU.

Too small to count: "+1,250" is refused, though "+1250" and "1,250" are allowed. A screen's name
that's one long word is cut off in the table's heading. Pressing a divider that's partly out of view
scrolls it into view, and turning the wheel during a drag takes the divider from under the pointer.

## 2027-01-09, of 6b6f9d5

A second review of the same code, in Chromium, looking where the first didn't. I found two more bugs.
Neither loses work for good, and the two above are still open.

### Bugs

**1. Ctrl+Z after adding a pane keeps the pane, and takes back an earlier setting instead.**

- *Input.* On a first visit, in a browser window of 1366 × 768, replace *Text size* with 18 and press
  Enter. Scroll to the top, press "Add beside", and then Ctrl+Z. Click Source under *Panes*.
- *Right answer.* The new pane goes, and the text size stays 18. README.md says that Ctrl+Z undoes a
  change. It does just that if Source is clicked before Ctrl+Z.
- *What it did.* Ctrl+Z seemed to do nothing, and "Pane 6" stayed. But the focus had jumped to *Text
  size*, which was out of view, and had put 16 there. The click then saved 16, with no message, and
  the score of "As it is now" went from 1 of 6 to 5 of 6. It was still 16 after a reload. Before a
  reload, the Undo button brings 18 back. "Add below" does the same. So does stepping *Minimum width*
  with Up in place of adding a pane: the minimum stayed at 321, and the text size went back to 16.
  With nothing typed earlier, Ctrl+Z does nothing at all after "Add beside" or Up.

**2. A click in the table is lost if a number that has just been typed moves the table.**

- *Input.* On a first visit, with a mouse, in a browser window of 1366 × 768, scroll down 1,000 pixels.
  Replace Source's *Minimum width* with 500. Don't press Enter. Click "Open" beside "Wide margins".
- *Right answer.* The number is entered and the layout opens, as it does with Enter pressed first, or
  by touch.
- *What it did.* The number was entered, and the table jumped 32 pixels down while the button was
  held. Nothing opened, and there was no message. A second click in the same place missed too. "Open"
  was also lost when scrolled by 900, 1,100 and 1,200, and after typing 60 as a first *Maximum width*.
  So was a click on "Delete". Unlike the first review's bug 1, this needs the page to move.

### For the owner to decide

- **A double click on "Delete" deletes two layouts.** At 1366 × 768, scrolled by 1,000, double-click
  the bin beside "Side by side". "One above the other" moves under the pointer and goes too. A double
  tap does the same. Each gets its own "Restore" for 10 seconds, and Undo works until a reload.
- **High-contrast mode hides the dividers and the ruler's bars.** With forced colors, the previews
  have handles but no lines between panes. The ruler's bars, and the swatches in the charts' legend,
  are blank. The figures and the fold marks still show. README.md promises nothing about that mode.

### What else I tried

- 1,320 random steps by mouse and keys, in 33 sessions, over the panes, the folding order, dividers,
  screens and layouts. After each step, the ruler's bars agreed with the preview on what shows, and
  on what's at or over its maximum. After every tenth, the previews, ruler, table and charts matched
  a fresh page that was opened on the same save. Undo led back through all 673 changes exactly, and
  Redo returned to the end.
- The sample prose's real line lengths, at text sizes 10, 16 and 32 on three screens. Their averages
  were at most 5 characters under the figures, and the prose filled its panes.
- Leaving a half-typed name or number by choosing another pane, adding one, saving, or dragging a row
  in either list. Each went to the right pane, as did a name that was still being composed.
- Escape, Ctrl+Z and an arrow key in the middle of a drag, letting go outside the ruler, and drags at
  three pixel densities.
- Storage that's full or blocked, coming back to the page after another tab's edit, and a workspace
  of one pane.

Too small to count: scrolling a phone with a finger that starts on the ruler changes the window's
width. A click on the ruler is lost after typing a window width without Enter. A pasted number with
an invisible direction mark is refused. Two layouts can have names that look alike, by a no-break
space or an Arabic ي for a Persian ی, and one can be named "As it is now".

# Reviews

## 2027-01-08, at 0b5c8ff

**No bug was found.** The built page was driven in Chromium.

### What was tried

- The ticket's eight cases.
- 688 random links of up to 20 seats, at every angle and in tight rooms, against a model written for this review. They agreed on which open, and for the 501 that do, on sizes, offers, prices, totals, the way in, splits, clashes, mirrors, turns and reloads. Find a place agreed with trying every gap in 333 rooms.
- By that model, every chain of up to six seats whose ends use a recliner's cut corners. The real shapes never meet.
- About 3,700 random actions in two tabs, with links and trials. Nothing panicked, and no edit to a trial touched the save.
- Replacing a saved design and getting it back, the browser's Back, a frozen tab, and full, blocked or damaged storage.
- Damaged, cut and huge links, refused and half-typed entries, shortcuts in fields and dialogs, drags, and three small screens.
- The CSV, and a 34-line order printed over two sheets.

### For the owner to decide

README.md names each of these gaps, so none is counted as a bug. They're worst first.

1. **A sofa that has to be climbed into can get no warning.** In `?sofa=6-oak-2-nokit-oat-left_arm-lounger-seat-corner-seat-lounger-right_arm`, the only way to seats 2 to 4 is 11 cm between the loungers. Neither Build nor the order warns, and Split offers the same shape as a usable sofa. Should pieces at right angles count?
2. **Find a place can wall off a door.** In `?sofa=0-oak-2-nokit-oat-left_arm-seat-seat-seat-seat-right_arm-room-348-400-left-0-back-0-door-back-100-80`, it moves the sofa 90 cm forward, wall to wall across the room's only door, and Room says "It fits." It says the same of a sofa whose seats touch the wall that they face. Should it warn?
3. **Footrests are allowed with almost no clearance.** By the drawn shapes, two recliners on two wedges pass about 1 cm apart, and a recliner and a lounger on one wedge about 0.6 cm. Both can be ordered with no warning. Does the maker need a margin?
4. **The ticket's "curve of inward wedges" stops at two.** In `?sofa=0-oak-0-nokit-ink-left_arm-recliner-wedge-wedge-wedge-right_arm`, a recliner at the right end "Won't fit". The footrests do overlap there, so SPEC.md requires that. Allowing it would take a different footrest.
5. **Some pieces that would miss are still refused,** which is what the ticket complained of.
   - Add a recliner at the right end of `?sofa=0-oak-0-nokit-ink-left_arm-recliner-corner-seat-corner-seat-right_arm`, or of `?sofa=0-oak-0-nokit-ink-left_arm-recliner-seat-wedge-wedge-wedge-wedge-right_arm`. The page says "Two recliners would collide when reclined", with 4 cm between the footrests.
   - Add an outward wedge at the right end of `?sofa=0-oak-0-nokit-ink-outward_wedge-corner-wedge-corner`. It says that two pieces "would need the same floor", with 20 cm between them. README.md gave only the 12 cm for one wedge.
6. **"There's no place for it" can be wrong by under a centimeter,** since only whole-number gaps are tried. It's said of `?sofa=7-oak-2-nokit-oat-left_arm-seat-wedge-seat-seat-right_arm-room-350-182-left-0-back-0-cabinet-0-143-30-39`, which fits once Centered is chosen.

## 2027-01-08, at aaa2a1d

**No bug was found.** This second review looked where the first didn't, and drove the built page in Chromium by mouse, touch and keys.

### What was tried

- About 2,300 random actions on four sizes of screen. After each, the plan, the chain, the price and the open panel matched a fresh load of the design's own link.
- 80 sofas in mixed fabrics, 18 of them with a tie for the main one. Their covers and totals agreed with a model, and two mirrors gave back the same link and order. 177 clicks in the plan each opened the right piece's menu.
- A number that's typed but not entered, followed by each of 16 other actions, by mouse and by touch. Ctrl+Z in and after a field, and a door's wall that's refused.
- Two tabs saving at the same moment while a third watched, a tab closed straight after an edit, and M held down in a trial before a reload.
- 900 changes and then 900 Undos. The fullest room with the processor slowed six times, where no action took over 1.2 s.
- Find a place from gaps of 3000, links with huge cuts or other parameters, and a long order printed in dark mode.

### For the owner to decide

None is counted as a bug. The first follows the owner's own rule, README.md gives the second, and the third is how a browser's fields work. They're worst first.

1. **A sofa that's walled on all four sides can be ordered with no warning.** `?sofa=0-oak-0-nokit-oat-left_arm-corner-right_arm` has two backs and two arms, no way in at all, and costs $1,212. In `?sofa=0-oak-2-kit-oat-left_arm-corner-wedge-seat-seat-right_arm`, Split sells the spare arms for a first sofa whose only opening is about 38 cm. This is the first review's gap 1, but with no lounger, so a rule about loungers wouldn't close it. Should two arms count as facing when the chain turns by less than 180°?
2. **The spare arms leave the order without a word, and don't come back.** In `?sofa=0-oak-2-kit-oat-left_arm-seat-seat-seat-seat-right_arm`, remove seat 4, and add a seat at the right end. It's the same sofa, but $2,810 in place of $3,276, and only the price shows that in Build. Should the page say that it dropped them?
3. **Room can say "It fits" beside a width that the sofa doesn't fit,** until the field is left. Open `?sofa=6-oak-2-nokit-sage-left_arm-seat-corner-seat-recliner-right_arm-room-250-350-left-0-back-0`, enter a width of 400, and press Ctrl+Z. That undoes only the typing, so the field shows 250 while the 274 cm sofa is still judged in 400. Pressing Undo then brings back the 400. On a phone, typing a width and then dragging the sofa leaves the old width in force too. Should Ctrl+Z in a field undo the design's last step, and a drag enter what's typed?

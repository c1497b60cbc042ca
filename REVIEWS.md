# Reviews

## 2027-01-08, at 0b5c8ff

**No bug was found.** The built page was driven in Chromium.

### What was tried

- The ticket's eight cases.
- 688 random links of up to 20 seats, at every angle and in tight rooms, against a model written for this review. They agreed on which open, and for the 501 that do, on sizes, offers, prices, totals, the way in, splits, clashes, mirrors, turns and reloads. Find a place agreed with trying every gap in 333 rooms.
- By that model, every chain of up to six seats whose ends use a recliner's cut corners. The real shapes never meet.
- About 3,700 random actions in two tabs, with links and trials. Nothing panicked, and no edit to a trial touched the save.
- Replacing a saved design and getting it back, the browser's Back, a frozen tab, and full, blocked or damaged storage.
- Damaged, cut and huge links, refused and half-typed entries, shortcuts in fields and dialogs, drags, and three small screens.
- The CSV, and a 34-line order printed over two sheets.

### For the owner to decide

README.md names each of these gaps, so none is counted as a bug. They're worst first.

1. **A sofa that has to be climbed into can get no warning.** In `?sofa=6-oak-2-nokit-oat-left_arm-lounger-seat-corner-seat-lounger-right_arm`, the only way to seats 2 to 4 is 11 cm between the loungers. Neither Build nor the order warns, and Split offers the same shape as a usable sofa. Should pieces at right angles count?
2. **Find a place can wall off a door.** In `?sofa=0-oak-2-nokit-oat-left_arm-seat-seat-seat-seat-right_arm-room-348-400-left-0-back-0-door-back-100-80`, it moves the sofa 90 cm forward, wall to wall across the room's only door, and Room says "It fits." It says the same of a sofa whose seats touch the wall that they face. Should it warn?
3. **Footrests are allowed with almost no clearance.** By the drawn shapes, two recliners on two wedges pass about 1 cm apart, and a recliner and a lounger on one wedge about 0.6 cm. Both can be ordered with no warning. Does the maker need a margin?
4. **The ticket's "curve of inward wedges" stops at two.** In `?sofa=0-oak-0-nokit-ink-left_arm-recliner-wedge-wedge-wedge-right_arm`, a recliner at the right end "Won't fit". The footrests do overlap there, so SPEC.md requires that. Allowing it would take a different footrest.
5. **Some pieces that would miss are still refused,** which is what the ticket complained of.
   - Add a recliner at the right end of `?sofa=0-oak-0-nokit-ink-left_arm-recliner-corner-seat-corner-seat-right_arm`, or of `?sofa=0-oak-0-nokit-ink-left_arm-recliner-seat-wedge-wedge-wedge-wedge-right_arm`. The page says "Two recliners would collide when reclined", with 4 cm between the footrests.
   - Add an outward wedge at the right end of `?sofa=0-oak-0-nokit-ink-outward_wedge-corner-wedge-corner`. It says that two pieces "would need the same floor", with 20 cm between them. README.md gave only the 12 cm for one wedge.
6. **"There's no place for it" can be wrong by under a centimeter,** since only whole-number gaps are tried. It's said of `?sofa=7-oak-2-nokit-oat-left_arm-seat-wedge-seat-seat-right_arm-room-350-182-left-0-back-0-cabinet-0-143-30-39`, which fits once Centered is chosen.

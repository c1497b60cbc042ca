# Sectional Sofa Builder

Build a modular sofa a piece at a time, see it from above and in a turning 3D view, and get a list of every part to order. It's a web page with no server, written in Stet. Stet's pages are experimental, and this one has only been tried in Chromium. The catalog and its prices are made up.

    stet run --watch    # serves it at http://127.0.0.1:8080, and needs Node 22.15 or later
    stet test           # runs the tests, which need Chromium; --scripts adds three that need Python 3.10
    stet prove          # proves the claims
    stet release        # writes the site to site/dist

## Using it

- **Build.** Add a seat, corner, wedge, recliner or lounger at either end, and finish each end with an arm or a low panel. Pointing at a choice previews it in the plan. If it won't fit, the two pieces that would collide turn red.
- **Change one piece** by picking it in the plan, or in the chain below the pictures. You can swap it, remove it or give it an accent cover.
- **Covers and legs** has ten fabrics and three finishes. **Room** places the sofa among your doors and fixtures, and says whether it fits, with its recliners open.
- **Mirror** (or M) swaps left and right. **Split** shows the two sofas that it could become, and can add the two extra arms to the order.
- **Review order** lists each piece, cover, connector and leg, to print or to download as CSV. On screen and in print, it also draws any room and gives the gaps. Nothing is sent anywhere.

Drag the turning view, or use its arrow keys, to look around. Ctrl+Z undoes, and Ctrl+Shift+Z redoes. The design is kept in the browser, and **Copy link** shares it. Your tabs all follow the saved design, apart from one that shows a link or a trial. A browser that crashes may lose its last minute of saves.

## Your own design, and trials

A design is your own if it's saved, and either has a room or isn't an unchanged starter.

- While you have one, a link to any other design opens as a trial, and the page says that it isn't saved. No change to a trial touches the save, not even **Start from**. The address follows the trial, so a reload shows it as you left it.
- **Keep this sofa** saves the trial in place of your own, and **Back to my sofa** drops it. Either ends the trial, and can be undone.
- Outside a trial, **Start from** asks before it replaces a sofa of your own. It keeps your room, so it doesn't ask about an unchanged starter that's in one.
- With no design of your own, **Start from** doesn't ask. A link's design is then saved once you change it, and undoing that change puts the starter back.
- A trial goes on whatever another tab saves. An unchanged link becomes a trial if another tab saves a design of your own, and an open question from **Start from** is withdrawn.
- A reload opens the address as a link. So it ends a trial that has become just like your own design, or if you no longer have one.

## Recliners on a curve

A recliner can go straight onto each end of a curve of one or two inward wedges, at any angle. A recliner and a lounger can also share a single wedge.

- **A curve of three or more wedges still can't have a recliner straight onto both ends.** Their footrests really would collide, by about 5 cm on three wedges and 11 cm on four, and pieces never overlap. On one wedge they pass about 6 cm apart, and on two about 1 cm. Two recliners can't share a corner either.
- A recliner needs 80 × 180 cm to open. Its footrest is narrower than its seat, so another piece may cross the two front corners of that floor, up to a diagonal that's 6 cm along each side.
- The sofa's size, its gaps and its fit in the room count the whole 80 × 180 cm. That's the plan's dashed box, so two of those may cross at a corner.

## The way in

Two pieces, arms and panels included, face each other if the pieces between them turn inward in all by at least:

- 90°, if both are loungers, or each is an arm or a panel
- 135°, if just one is a lounger
- 180° otherwise.

An outward wedge counts as minus 45°. A sofa's way in is the least distance between two facing pieces, with recliners shut. Under 60 cm, the sofa is closed in. With no facing pieces, it isn't.

- A closed-in sofa can be built and ordered. Build and the order, on screen and in print, warn that it has to be climbed into, and give the way in, rounded down to whole centimeters. The plan marks the gap.
- Split doesn't offer a joint that leaves either sofa closed in, with its new arm on. If a finished sofa's chosen joint is such a joint, the nearest usable one is taken, the leftmost on a tie. With no usable joint, Split says why, and the spare arms leave the order. While an end is open, both choices stay.

The rule is simple, and has limits:

- It doesn't look for a path. The narrowest place counts even if it's at the far end of a wide opening, or between the backs of a chain that curls past itself.
- It ignores a narrow gap between pieces that don't face each other. So there's no warning for a lounger, a corner and a seat, though the lounger's side covers most of that seat's front, or for a corner that's shut in between a lounger and an arm.
- It ignores open footrests, the room's walls and other furniture.
- A wedge is measured by the floor that's set aside for it, so a way in can come out up to 13 cm too small for each wedge that borders it.

## The spare arms

They leave the order if the sofa has under four seats, or is finished and has no usable joint. They come back only by Undo or the checkbox.

- Whenever an edit, its Redo, or opening a link or a saved design drops them, a notice says so. A preview, a refused edit, unticking them and Start from give none.
- If a link hides such a saved design, the notice waits until that's shown. Opening a design doesn't rewrite it, so each reload gives the notice again until there's a change.

## The room

The back wall is at the top of the plan, and entries are whole centimeters. Each wall is from 100 to 3000 long.

- **Obstacles** are measured from the left and back walls. A room has up to 12, lettered in order. A door has a wall, a distance along it and a width, and takes 90 cm of floor in front of it. A fireplace, radiator, table, cabinet or pillar has a position, a width and a depth. Sizes are at least 1. Obstacles may overlap, but any change that would leave one outside the walls is refused, naming it. A bad number is refused with its limits.
- **A number is entered** by Enter, by leaving its field, or by pressing on the plan with a mouse or a finger. Unless you're still typing in it, each field shows the number that's being judged. In a field, Ctrl+Z first drops any typing that hasn't been entered, and Ctrl+Shift+Z waits until there's none. With no such typing, they do what Undo and Redo do. The Undo in the browser's own menus does nothing there.
- **The sofa's place** is a gap from the left or right wall, or centered, and a gap from the back or front wall. Gaps run from 0 to 3000, to the sofa's nearest point with recliners open. Type them, or drag the sofa. A drag is one step of Undo, and chooses the nearer walls, left and back on a tie. Edits, turns and Start from keep the room and the gaps. Mirror swaps the side wall, and moves no obstacle.
- **The sofa fits** if every piece, with recliners open, is inside the walls and overlaps no obstacle. Touching is fine. Room lists each clash, and the plan marks it. What it says is to spare is measured wall to wall, whatever stands between. Build and the order warn of a sofa that doesn't fit, but the room never blocks an edit or an order, or changes a part or a price. Split ignores it.
- **A sofa that fits cuts the room in two** if, with recliners shut, it's under 60 cm from each of two opposite walls, and 60 cm or more from both of the others. Room says so after "It fits.", and for a design with a room of its own, so do Build and the order, on screen and in print. Of any other sofa that fits, Room says to check that you can walk to the seats. Find a place ignores this warning.
- **Find a place** moves a sofa that doesn't fit the shortest straight distance to whole-number gaps where it does, without turning it. It keeps the chosen walls, taking left for centered. If they give no place, it tries the other choices in order: left, right and Centered, each with the back wall and then the front. In the first that has any, it takes the place nearest to where the sofa stands. Ties go to the smaller back or front gap, then the smaller side gap. With no place from any choice, it changes nothing, and says whether any would have one after Mirror, and that other angles weren't tried.
- **The room belongs to the design,** so it's saved, undone and shared with it. A design has none until a size, an obstacle or the place is changed. Until then only Room judges the fit, with the size that this browser saved before, or 520 × 400, and the sofa centered on the back wall.
- A link without a room opens in your room and place. If you have none, it moves into the first that another tab saves. A link with a room shows that. Whenever a trial's room or place differs from yours, its notice says that keeping it replaces your room too.
- Choosing the opposite wall keeps the gap's number, and leaving Centered starts it at 0. A drag stops at the walls, and rounds its gaps down. A new obstacle starts in the back left corner, and removing one moves the later letters up.

"It fits" has limits:

- It leaves no walkway, and no space in front of a seat, a fireplace or a cabinet.
- The warning about cutting the room in two goes only by the sofa's nearest point to each wall, and looks for no path. Obstacles play no part, so it misses a way past that a cabinet blocks. It also misses a sofa that's near three or four walls, such as one whose seats face a wall, and one that shuts off a corner, even with the door in it.
- It ignores heights, so a footrest can't pass under a table, or a back lean over a low radiator. It knows nothing of windows, sockets or baseboards.
- A room is a rectangle, and so is each obstacle, square to the walls. A door takes its 90 cm whichever way it swings, and however wide it is.
- It doesn't ask whether the pieces can be carried in.
- A wedge is judged by the floor that's set aside for it, so it can be said to meet an obstacle that's up to about 13 cm from its curve.

## Its rules

The proofs about overlaps, the way in and the fit are about the straight-sided patch of floor that's set aside for each piece. Only tests show that a piece's real shape stays inside its patch, and that the distances measured between patches are right. A patch can be larger than its piece, so **the page may refuse a piece, or report a clash, where the real shapes would just miss.**

| Rule | Proved | Only tested |
|-|-|-|
| Every joint pairs matching connectors. | In every sofa, each joint is a hook on the left and a pin on the right, with no gap between them. | That the page draws them so. |
| No unfinished side is exposed in a completed order. | There's an order exactly when every side of the sofa's pieces is upholstered or in a joint. The page's only download is of an order. | That the order on the page is for the sofa on the page. |
| The order lists each piece, connector, leg and cover. | It has a frame and a cover for each piece, that piece's legs in the chosen finish, a hook and a pin for each joint, and the same for the spare arms if they're ordered. It has nothing else. Each part gets one line, with its whole quantity. | The labels, the amounts and the total, and that the table and the CSV show every line. |
| Pieces never overlap, even when reclined. | No two pieces' patches overlap, whichever recliners are open. Here a recliner's patch leaves out its two front corners. A piece is never refused for touching its neighbor. | That a footrest never passes over those corners as it opens. |
| Recliners can share a curve. | Two recliners on the ends of one or two inward wedges are never refused for meeting each other or those wedges, at any angle. Leaving out a recliner's front corners refuses no two pieces that were allowed before. | That such a sofa can be built, shared and saved, and its size and price. That on a longer curve the recliners really would collide. |
| Mirroring twice gives back exactly the original parts list. | Two mirrors give back the same design, room and order. One mirror reflects each piece, swaps left and right arms and panels, and measures from the other side wall. It keeps the way in, the legs, the spare arms, the joint to split at, the gaps and the rest of the room. | That one mirror leaves the price alone. |
| A split makes two usable sofas. | A finished sofa splits at just those joints that leave at least two seats a side, and neither sofa closed in. The seats are shared as asked, and both sofas are finished. They use every piece, in its own cover, and just two more: a left and a right arm in the main fabric. If the chosen joint isn't usable, the nearest usable one is taken. | That the page offers just the usable joints, the two sofas' sizes, and that they're drawn apart. |
| A closed-in sofa gets a warning. | The way in is the least distance measured between the patches of two facing pieces. A sofa is found to be closed in exactly when that's under 60 cm. | The warnings, the plan's mark, and that a turn doesn't change the way in. That with no warning, someone 40 cm wide can stand at some seat, and walk away from any seat that they can stand at. That's tried for up to five seats between two arms, with no recliner. |
| Neither a link nor a starter replaces your own design unless you say so. | While you have a design of your own, a link to any other opens as a trial. Neither opening a link nor changing a trial changes the design that's to be saved. A link is shown in its own room, or else in yours. | Which designs count as your own. That Start from asks first, and keeps the room. The trial's notice and its two buttons, and what's written to the browser and the address. |
| Spare arms are ordered only for a sofa that can be split. | No design of under four seats has them. If an order has them, its sofa does split, and it lists exactly the covers that the two sofas need. | That the checkbox adds and drops them, and the notice that they've left the order. |
| An edit changes just what you asked for. | Adding, finishing an end, swapping, removing and covering each give just the chain that was asked for, and turning keeps the chain. A swapped piece, arm or panel keeps its cover, and a new one gets the main fabric. These edits keep the legs, the room and the gaps. They drop the spare arms only if that leaves under four seats, or a finished sofa that can't be split. They're refused only for the number of seats, connectors that don't match, or patches that overlap. | That choosing the legs, a joint or the spare arms changes nothing else. That a turn or a new cover is never refused. Which part of the sofa stays put, which way it turns, that the split stays with its joint, and the reason that's given for a refusal. |
| A sofa that's said to fit meets no wall or obstacle. | If it fits, no piece's patch passes a wall or overlaps an obstacle's floor, whichever recliners are open. Here a recliner's patch has all its corners. The clashes are exactly the walls and obstacles that the patches overlap, and each says rightly whether that's only when open. It fits exactly when there are none. | Which floor an obstacle takes. The spare lengths, the sentences, the warnings and the drawings. |
| A sofa that cuts the room in two gets a warning. | It's found to do so exactly when it fits, and with recliners shut, its patches come under 60 cm from each of two opposite walls, and from neither of the others. | The sentences, where they're shown, and that they need no scrolling at 1280 × 800. |
| Find a place finds one that fits whenever there is one. | It tries only the sofa's present angle. It finds no place only if no walls and gaps that could be entered would fit. Otherwise it finds one that fits, from the first choice of walls that has any, and the nearest of those, with ties settled as above. It always ends. | That the page leaves alone a sofa that fits, what it says about Mirror, and the time, which is about 0.2 s for the largest, fullest rooms that were tried. |
| Obstacles are inside the walls. | No room has more than 12, or one that passes a wall, and a room is refused for nothing else. | The limits that each field takes, and the reason that's given for a refusal. |
| The room changes no order. | Whatever the room, there's an order for the same sofas, with the same number of each part. | The total, and that Split ignores the room. |

The joints and overlaps are checked on every edit, split, link and saved design, and it's proved that a chain which passes keeps the rules. Beyond what the table says of neighbors and curves, it's only tested that a good chain passes. A room is checked in the same way, whenever it's changed or loaded.

The proofs stop at rules/, apart from the rule about downloads, which the compiler checks. That each control asks for the right change is only tested, and so are the measurements, the fields, dragging, storage, reading a link, Undo and all that the page draws. The catalog's own figures, such as a price, are taken as given. Most of the proofs cover only calls that return, so they don't rule out a panic. The ones that `stet prove` remarks on leave out a sofa that stands billions of kilometers from where it began. The order's print styles are tested, but not how it breaks across sheets. The scripts in test/ check that the turning view comes back after a lost WebGL context, time Find a place, and try the browser's own Undo in a field.

## Where the brief was silent

- Left and right are as you face the sofa.
- Arms and panels are pieces of their own, and need floor too. A piece is refused if it leaves no room for the arm beyond it.
- The main fabric is the one on the most seats. Arms and panels don't count, and a tie goes to the first in the catalog. A panel that replaces an arm keeps that arm's cover, and the same the other way round. Other new pieces and the spare arms get the main fabric.
- A lounger's sides beyond its joints are upholstered, and so is whatever shows above an arm or a panel.
- A wedge turns 45°, inward or outward. Each piece is given a straight-sided patch of floor, which reaches about 12 cm past a wedge's curve and 4 cm past a footrest's side. So a piece can be refused for coming that close, or twice that if both pieces have such a margin.
- Pieces may touch. A closed ring can't be ordered, since its two ends aren't joined.
- A sofa has from 1 to 20 seats, and every piece but an arm or a panel counts as one. With four or more, the spare arms stay chosen while an end is open, since there's no order then.

## The code

In site/src, rules/ has the rules and their proofs, with no vars or views. Begin with rules/sofa.stet, and for the room, rules/fit.stet. studio.stet has the state, views/ has the markup, and scene/ makes and draws the 3D shapes. The turning view uses WebGL, with three short GLSL shaders, because Stet's own graphics need WebGPU, which fewer browsers have.

The page uses Stet's look, icons, data table, undo, dialog, menus, tabs, toasts, tooltips and shortcuts. The obstacles aren't in a data table, since a door and a fixture have different fields, and their letters fix their order. It leaves out three parts that might have fitted:

- extra/sortable lets any row go anywhere, but a chain is built from its ends, its arms can't move, and many orders would be refused.
- extra/zoomable isn't needed, since the plan fits itself to the sofa or its room after each change, and a drag there moves the sofa.
- extra/panes isn't needed, since both pictures scale themselves, and on a phone the plan has to stay in sight while the turning view scrolls away.

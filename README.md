# Sectional Sofa Builder

This page is for planning a modular sofa before you order it. You build the sofa a piece at a time, see it from above and in a turning 3D view, try it in your room, and get a list of every part to order. The catalog and its prices are made up.

It's a web page with no server, written in Stet. Stet's pages are experimental, and this one has only been tried in Chromium.

## Run it

With Node 22.15 or later, run this, and open http://127.0.0.1:8080.

    stet run --watch

## Build, place and order a sofa

These steps begin in a browser that has no design saved yet.

1. Open **Start from**, and choose **A single seat**.
2. At the left end, add a **Recliner**, and then choose **Arm**.
3. At the right end, add a **Corner** and a **Seat**, and then choose **Arm**. You now have an L with four seats.
4. Open **Room**, and enter a width of 400 and a depth of 350. Under **Add an obstacle**, choose **Door**. The page says "It doesn't fit.", because the left arm and the recliner meet the door.
5. Press **Find a place**. The page says "It's now 90 cm from the left wall and 0 cm from the back wall." and "It fits."
6. Press **Review order**. The sofa is **274 × 194 cm, or 274 × 218 cm reclined**, and the total is **$3,560**. You can print the list of parts, which also draws the room and gives the gaps, or download it as CSV. Nothing is sent anywhere.

The page can do more:

- Pointing at a choice in **Build** previews it in the plan. If two pieces would overlap, they turn red.
- Picking a piece in the plan, or in the chain below it, lets you swap it, remove it or give it an accent cover. **Covers and legs** has ten fabrics and three finishes.
- **Mirror**, or the M key, swaps left and right. **Split** shows the two sofas that yours could become.
- You can drag the turning view, or use its arrow keys, to look around.
- Ctrl+Z undoes, and Ctrl+Shift+Z redoes. Your design is saved in the browser, and **Copy link** shares it.

## What's proved, and what's only tested

A proved rule holds for every design, and a tested one has been tried on examples. The proofs about floor space are about a straight-sided *patch* that's set aside for each piece. It's only tested that a piece's real shape stays inside its patch, and that the distances between patches are measured rightly.

These things are proved, apart from what each says is only tested. The next section explains their terms.

- **Every joint pairs a hook on the left with a pin on the right,** and the two sides touch.
- **No unfinished side is exposed in an order.** There's an order exactly when every side is upholstered or in a joint, and an order is the page's only download.
- **The order lists just what the sofa needs.** That's a frame, a cover and legs in the chosen finish for each piece, a hook and a pin for each joint, and the same for any spare arms. Each part has one line, and the room changes no quantity. The labels, amounts and total are only tested, and so is showing every line in the table and the CSV.
- **No two pieces' patches overlap,** whichever recliners are open. Here a recliner's patch leaves out its two front corners. A piece is never refused for touching its neighbor, and two recliners on one or two inward wedges are never refused for meeting each other or those wedges. Beyond that, it's only tested that a good sofa is accepted, and that recliners on a longer curve really would overlap.
- **Mirroring twice gives back the same design, room and order.** One mirror reflects each piece, swaps left and right arms and panels, and measures from the other side wall. It keeps the way in, the legs, the spare arms, the joint to split at, the gaps and the rest of the room. It's only tested that it keeps the price.
- **An edit changes just what you asked for.** Adding, finishing an end, swapping, removing, covering and turning each give just that chain, with the covers described below, and keep the legs and the room. They're refused only for the number of seats, connectors that don't match, or patches that overlap. It's only tested which part of the sofa stays put, which way it turns, that a turn or a cover is never refused, that the split stays with its joint, and that choosing the legs, a joint or the spare arms changes nothing else.
- **A split makes two usable sofas.** A finished sofa splits at just the usable joints, and the nearest is taken if the chosen one isn't usable. Both sofas are finished, share the seats as asked, and use every piece in its own cover, with just the two spare arms added.
- **The spare arms are ordered only for a sofa that splits,** and the order then has exactly the covers that the two sofas need. An edit drops them only when the sofa can't have them. The checkbox and the notice are only tested.
- **A sofa is found to be closed in exactly when its way in is under 60 cm.** It's only tested that a turn doesn't change the way in, and that with no warning, someone 40 cm wide can stand at some seat, and walk away from any seat that they can stand at. That's tried for up to five seats between two arms, with no recliner.
- **A sofa is found to fit exactly when no patch passes a wall or overlaps an obstacle's floor.** Its clashes are exactly what its patches meet, and each says rightly whether that's only when open. It's found to cut the room in two exactly when the rule below says so. Which floor an obstacle takes, and the lengths to spare, are only tested.
- **Find a place finds one that fits whenever some walls and whole-number gaps would,** at the sofa's present angle. It chooses as described below, and it always ends. It's only tested that it leaves alone a sofa that fits, that it's right about Mirror, and that it's quick. The largest, fullest rooms that were tried take about 0.2 s.
- **A room has at most 12 obstacles, all inside its walls,** and is refused for nothing else. The limits of each field are only tested.
- **A link doesn't replace your own design.** While you have one, a link to any other opens as a trial, and neither opening it nor changing it changes the design that's to be saved. A link is shown in its own room, or else in yours. It's only tested which designs count as your own, and that Start from asks first and keeps the room.

Joints and overlaps are checked on every edit, split, link and saved design, and a room is checked whenever it's changed or loaded. It's proved that whatever passes keeps the rules.

The rest of the page is only tested. That includes all that it draws and says, the measurements, the fields, dragging, storage, reading a link, Undo, and whether each control asks for the right change. The order's print styles are tested, but not how it breaks across sheets. The catalog's figures are taken as given. Most proofs cover only calls that return, so they don't rule out a panic, and those that `stet prove` remarks on leave out a sofa that stands billions of kilometers from where it began.

## The rules and their limits

### Building

- Left and right are as you face the sofa.
- A sofa is a chain of 1 to 20 seats. A corner, a wedge, a recliner and a lounger each count as one, and a wedge turns 45° inward or outward.
- Each end is finished with an arm or a low panel. Those need floor too, so a piece is refused if it leaves no room for the arm beyond it. A lounger's sides beyond its joints are upholstered, and so is whatever shows above an arm or a panel.
- Pieces may touch. A closed ring can't be ordered, since its two ends aren't joined.
- The main fabric is the one on the most seats, and a tie goes to the first in the catalog. A piece, arm or panel that replaces another keeps its cover. Any other new one gets the main fabric.

### The floor that a piece needs

- A patch reaches up to 13 cm past a wedge's curve, and 4 cm past a footrest's side. So **the page may refuse a piece, or report a clash, where the real shapes would miss** by that much. If two pieces both have a margin, the margins add up. A way in can likewise come out too small by the margin of each wedge that borders it.
- A recliner needs 80 × 180 cm to open, which is the plan's dashed box. The sofa's size, gaps and fit count that whole box. Its footrest is narrower than its seat, so another piece may cross the box's two front corners, up to a diagonal that's 6 cm along each side.
- So two recliners can share a curve of one or two inward wedges, at any angle, and a recliner and a lounger can share one wedge. No clearance is asked for, and there's no warning. The footrests pass about 6 cm apart on one wedge and 1 cm apart on two, and a footrest passes a lounger by about 0.6 cm.
- Two recliners can't share a corner, or a curve of three or more wedges. Their footrests would overlap by about 5 cm on three wedges, and 11 cm on four.

### The way in

Two pieces, arms and panels included, face each other if the pieces between them turn inward in all by at least:

- 90°, if both are loungers, or each is an arm or a panel
- 135°, if just one is a lounger
- 180° otherwise.

An outward wedge counts as minus 45°. A sofa's way in is the least distance between two facing pieces, with recliners shut, and the sofa is *closed in* if that's under 60 cm. With no facing pieces, it isn't.

A closed-in sofa can be built and ordered. Build and the order, on screen and in print, warn that it has to be climbed into, and give the way in, rounded down to whole centimeters. The plan marks it.

The rule has limits:

- It doesn't look for a path. The narrowest spot counts even if it's at the far end of a wide opening, or between the backs of a chain that curls past itself.
- It ignores pieces that are close but don't face each other. So there's no warning for a lounger, a corner and a seat, though the lounger's side covers most of that seat's front, or for a corner that's shut in between a lounger and an arm.
- It ignores open footrests, the room's walls and other furniture.

### Splitting, and the spare arms

A split unhooks one joint, and covers its sides with two *spare arms* in the main fabric. A checkbox in Split adds them to the order.

- A joint is usable if it leaves at least two seats a side, and neither sofa closed in with its new arm on. Split offers only those, and says why if there are none. It ignores the room.
- If a finished sofa's chosen joint isn't usable, the nearest usable one is taken, and the leftmost on a tie. While an end is open there's no order, so the chosen joint and the spare arms both stay.
- The spare arms leave the order if the sofa has under four seats, or is finished and has no usable joint. They come back only by Undo or the checkbox.
- A notice says so whenever an edit, its Redo, or opening a link or a saved design drops them. A preview, a refused edit, unticking them and Start from give no notice.
- If a link hides such a saved design, the notice waits until that's shown. Opening a design doesn't rewrite it, so each reload gives the notice again until there's a change.
- The notice stays for five seconds, even after Undo, and on a phone it covers the price meanwhile.

### The room

The back wall is at the top of the plan. Entries are whole centimeters, and each wall is from 100 to 3000 long.

- **Obstacles** are measured from the left and back walls. A room has up to 12, lettered in order, and removing one moves the later letters up. A door has a wall, a distance along it and a width, and takes 90 cm of floor in front of it. A fireplace, radiator, table, cabinet or pillar has a position, a width and a depth. Sizes are at least 1, and a new obstacle starts in the back left corner. Obstacles may overlap, but a change that would leave one outside the walls is refused, naming it.
- **A number is entered** by Enter, by leaving its field, or by pressing on the plan with a mouse or a finger. A bad number is refused with its limits. Unless you're still typing in it, each field shows the number that's being judged. In a field, Ctrl+Z first drops any typing that hasn't been entered, and Ctrl+Shift+Z waits until there's none. With no such typing, they do what Undo and Redo do. The Undo in the browser's own menus does nothing there.
- **The sofa's place** is a gap from the left or right wall, or Centered, and a gap from the back or front wall. Gaps run from 0 to 3000, to the sofa's nearest point with recliners open. Choosing the opposite wall keeps the gap's number, and leaving Centered starts it at 0. Edits, turns and Start from keep the room and the gaps. Mirror swaps the side wall, and moves no obstacle.
- **Dragging the sofa** is one step of Undo. A drag stops at the walls, rounds its gaps down, and chooses the nearer walls, which are left and back on a tie.
- **The sofa fits** if every piece, with recliners open, is inside the walls and overlaps no obstacle. Touching is fine. Room lists each clash, and the plan marks it. The length to spare is measured wall to wall, whatever stands between. Build and the order warn of a sofa that doesn't fit, but the room never blocks an edit or an order, or changes a part or a price.
- **A sofa that fits cuts the room in two** if, with recliners shut, it's under 60 cm from each of two opposite walls, and 60 cm or more from both of the others. Room says so after "It fits.", and so do Build and the order, on screen and in print. Of any other sofa that fits, Room says to check that you can walk to the seats. At 1280 × 800, neither sentence needs scrolling to.
- **Find a place** moves a sofa that doesn't fit the shortest straight distance to whole-number gaps where it does, without turning it. It keeps the chosen walls, taking left for Centered. If they give no place, it tries the other choices in order: left, right and Centered, each with the back wall and then the front. In the first that has any, it takes the place nearest to where the sofa stands. Ties go to the smaller back or front gap, and then the smaller side gap. With no place from any choice, it changes nothing, and says whether there would be one after Mirror, and that other angles weren't tried.
- **The room belongs to the design,** so it's saved, undone and shared with it. A design has none until a size, an obstacle or the place is changed. Until then only Room judges the sofa, centered on the back wall of a room of 520 × 400, or of any size that this browser has saved apart from a design.

These rules have limits:

- "It fits" leaves no walkway, and no space in front of a seat, a fireplace or a cabinet. It doesn't ask whether the pieces can be carried in.
- It ignores heights, so a footrest can't pass under a table, or a back lean over a low radiator. It knows nothing of windows, sockets or baseboards.
- A room is a rectangle, and so is each obstacle, square to the walls. A door takes its 90 cm whichever way it swings, and however wide it is.
- The warning about cutting the room in two goes only by the sofa's nearest point to each wall, and looks for no path. It misses a way past that a cabinet blocks, a sofa that's near three or four walls, such as one whose seats face a wall, and one that shuts off a corner of the room, even with the door in it.
- Find a place ignores that warning, so it may wall off a door. It also misses a place that needs a fraction of a centimeter in a gap.

### Saving, links and trials

The browser saves one design, and may lose its last minute of saves if it crashes. Your tabs all follow that design, apart from one that shows a link or a trial. It's *your own* if it has a room, or isn't an unchanged starter.

- While you have a design of your own, a link to any other opens as a *trial*, and the page says that it isn't saved. No change to a trial touches the save, not even Start from.
- **Keep this sofa** saves the trial in place of your own, and **Back to my sofa** drops it. Either ends the trial, and can be undone.
- The address follows the trial, and a reload opens that as a link. So a reload shows the trial as you left it, but ends one that has become just like your own design, or if you no longer have one.
- With no design of your own, a link's design is saved once you change it, and undoing that change puts the starter back.
- **Start from** asks before it replaces a sofa of your own, and at no other time. It keeps your room, so it doesn't ask about an unchanged starter that's in one.
- A trial goes on whatever another tab saves. An unchanged link becomes a trial if another tab saves a design of your own, and an open question from Start from is withdrawn.
- A link with a room shows that room. One without opens in your room and place, or if you have none, moves into the first that another tab saves. Whenever a trial's room or place differs from yours, the page says that keeping it replaces your room too.

## The code

    stet test       # runs the tests, which need Chromium
    stet prove      # proves the claims
    stet release    # writes the site to site/dist

`stet test --scripts` adds the three scripts in test/, which need Python 3.10. They check that the turning view comes back after a lost WebGL context, time Find a place, and try the browser's own Undo in a field.

The page is in site/src:

- rules/ has the rules and all the proofs, with no vars or views. Begin with sofa.stet, and for the room, fit.stet. rules/model/ tests them against a slow model that shares none of their geometry. The one claim outside rules/ is about downloads, and the compiler checks it.
- studio.stet has the design that's on the page, and Undo. In studio/, saving.stet says when a design is saved, and spare_arms_notice.stet says when the notice shows.
- views/ has the markup, and views/helpers.tests has what the page's tests share.
- scene/ makes and draws the 3D shapes. It uses WebGL, with three short GLSL shaders, because Stet's own graphics need WebGPU, which fewer browsers have.

The code keeps one name for each idea. Two pieces *overlap*, and an edit is *allowed* or refused. A sofa *fits* its room, or has a *clash* with it. A *gap* is from a wall, and *slack* is how much longer the room is than the sofa. The spare arms are a "kit" only in the text of links and saves.

The page uses Stet's look, icons, data table, undo, dialog, menus, tabs, toasts, tooltips and shortcuts. The obstacles aren't in a data table, since a door and a fixture have different fields, and their letters fix their order. It leaves out three other parts:

- extra/sortable lets any row go anywhere, but a chain is built from its ends, its arms can't move, and many arrangements would be refused.
- extra/zoomable isn't needed, since the plan scales itself to the sofa or its room after each change, and a drag there moves the sofa.
- extra/panes isn't needed, since both pictures scale themselves, and on a phone the plan has to stay in sight while the turning view scrolls away.

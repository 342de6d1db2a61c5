# Outlines That Take a Breath

Draw flat outlines, and they swell into a shaded cloth puppet that breathes most deeply where its
body is widest. It's a web page that draws on 2D canvases, written in Stet. Stet's pages are
experimental, and this one has only been tried in Chromium.

    stet run --watch    # serves it at http://127.0.0.1:8080 (needs Node 22.15 or later)
    stet test           # runs the tests (needs Chromium)
    stet prove          # proves the claims

## Using it

- **Draw a loop** on the cutting table to add a part. Parts that overlap are sewn together.
- **Tap a part** to name it, change its cloth or stuffing, or pick it as the chest. It can lie in
  line with the parts that it overlaps, in front of them or behind, or be a pair, as ears are.
  Switch on "Stiff" for one that should keep its shape, as wood, a button or card would.
- **Alter the selected part** with the buttons under the table, beside its width and height:
  Smaller, Larger, Turn left, Turn right, Flip and Mirror copy. With the Move tool it has two
  handles, which resize and turn it by any amount. With Reshape, draw a line from its edge to its
  edge, outside it to add a bulge or across it to trim it.
- **Draw a wavy line** on the strip to set the rhythm. What you draw repeats.
- **Drag the puppet** to turn it. "Show breath" makes it glow wherever the breath has got to.
- **Keys:** D to draw, M to move parts, R to reshape one, Delete to remove one, Escape to call off a
  stroke, and Ctrl+Z and Ctrl+Shift+Z to undo and redo. While a menu or a question is open, no
  shortcut changes the puppet.
- **Without a pointer,** Tab to the table or the strip. The arrows move a pen, finely with Shift.
  Space starts a line or turns a corner, and Enter ends it. A line that starts on a handle drags it.

The browser keeps your puppet. If "New puppet" or an example replaces one that you've made or
changed, it's listed under "Examples", with a bin beside it to delete it. If there's no room to keep
it, the page asks first. One that was deleted while it was on the table is kept anew when it's
replaced. The rhythm stays as it is when the puppet is replaced. If a save can't be read, the page
says so, and keeps its text in the browser as "puppet.unread".

## The rules

The proofs are about where the puppet's cloth is, and they share two gaps, which are only tested:

- **Measuring the outlines:** each part's largest circle, to half a millimeter, whether two parts
  overlap, and whether one is mostly within others. Where the table says "found", the proof takes
  that measurement on trust.
- **Showing the puppet:** that the camera and the painting put the cloth and threads where the
  proofs have them. Of that, it's only proved that standing the puppet on the floor keeps touching
  cloth together, if both parts breathe or neither does.

| Rule | Proved | Only tested |
|-|-|-|
| Every inflated part is a closed surface. | This is checked each time a part is inflated. The check is proved to accept just those surfaces where each edge is shared by exactly two triangles, and no part can exist without passing it. | That inflating an outline always passes the check, and gives one bag with its right side out. |
| The part holding the largest circle is the chest, unless you pick another. | A part that you picked is the chest. Otherwise it's the first of those with the largest circle that was found. Removing a part drops its pick, and keeps the other parts. | That a shape gets the same circle wherever it lies, and so do boxes of one width. |
| Sewn parts never drift apart. | Each stitch is on the cloth of another part, which was found to overlap its own. At every moment of any rhythm, it's on the same point of that cloth. | That stitches are put where the two cloths cross, apart from a lone tack. That sewn parts both breathe or neither does. |
| The cloth at a stitch hardly stretches: an edge that ends there stays under 1.2 times its length at rest, plus 2 mm. | At a full, held breath, this is checked each time a puppet is sewn, and the breath is made shallower until it passes. The check is proved to accept just those puppets that keep the bound. Other edges have no bound, and those near a stiff part can stretch further. | That the breath stays deep all the same, and that the bound holds throughout the four ready-made rhythms. It can fail in a drawn one (see below). |
| Overlapping parts are sewn together. | Every part is in the puppet. Two that were found to overlap are joined by stitches, directly or through others. | That two parts whose cloths cross are sewn directly to each other, and that a part lies against one that it barely overlaps. |
| A stiff part keeps its shape. | At every moment of any rhythm, the breath gives every point of a stiff part the same shift, stitches included. For a pair, that's proved of each half alone, and the halves can move apart. | That making the shift changes no distance by a millionth of a millimeter. That the part rides on what it's sewn to. That a body doesn't swell out through a stiff strap or shell. |
| The Stiff switch doesn't change the puppet with its breath out, or when breath arrives. | The step that stiffens a sewn puppet leaves the cloth at rest and the stitches where they were, and doesn't change which parts breath reaches, or when. | That no other step changes those, so the picture with the breath out is the same, pixel for pixel. That the examples breathe as they did before there was a switch. |
| Parts that aren't stiff go on breathing. | | That a part's widest place swells as far as it did, within a quarter plus 2 mm, if it's over 45 mm from any stitch. That a body keeps half of its gain under a stiff pair, and that a part's facts say it's held back just when it keeps less (see Limits). |
| A part in front shows, and parts lie in the right order. | | That three quarters of a strip or patch shows on a head, with no holes, at rest, at a full breath and while panting (see Limits). That crowds of patches lie as the rule says, and that those behind don't reorder those in front. |
| The breath is deepest where the body is widest. | The formula for a breath's depth gives more to the wider of two places, if their radii differ by 0.01 mm or more. | Measuring the width, and how far the finished puppet really swells. |
| Breath travels out from the chest. | | That it reaches just the parts that are joined to the chest, by the shortest way through cloth and stitches, at 400 mm a second. |
| A move changes nothing but where one part lies, and the side and stuffing of parts that it would have buried. | Only the moved part gets another outline, and no name, cloth, stiffness or pick changes. Just those parts that are in line, and are found to be newly within roomier ones, go in front and from plump to soft. | Sliding the outline. |
| Altering or copying a part changes no other outline, and a refusal changes nothing. | Giving a part a new outline changes no other's, and no name, cloth, stiffness, pick or place in the list. A copy goes last, with no name and the original's settings. Parts come forward just as after a move. Either is refused for want of cloth just when it would pass the limits, and nothing changes then. | Making the new outline, and that it's on the table, closes and is sewn. Choosing the line to mirror across, and that a mirror image holds as large a circle. The other refusals, and that none adds a step to Undo. |
| Trying things doesn't wear a shape away. | Resizing, turning, flipping and moving keep a copy of the outline as it was drawn or last reshaped. The record of its size, angle and flip is put back exactly by the opposite alteration. | That the outline is made afresh from that copy and record, and so comes back corner for corner, even after a reload. That an enlarged one is smooth. |

Sewing and breathing are tested on generated puppets of scribbles, circles and boxes, with any sides
and stuffing, with or without a picked chest, and with or without stiff parts. Where no part is
stiff, the swell is measured from front to back, at each part's widest place:

- Over 45 mm from any stitch, it's within a quarter of the formula's, plus 2 mm.
- A part that's under three quarters as wide as the widest swells less than that one does. If a
  roomier part covers the place, that's only tested of a part that's under half as wide.

It's also proved that adding a part leaves the pick and the earlier parts alone, but for the side of
one that's in line and the stuffing of one that's plump.

Tracing strokes, reshaping, reading rhythms, painting, saving, keeping, deleting, the layout and the
controls are only tested.

The owner has also settled these:

- **A part in front shows over what it lies on.** Seen from straight ahead, throughout a breath, at
  least three quarters of it shows, with no holes. That goes for any stuffing, stiff or not, and for
  Behind and A pair from their own sides.
- **On one side, a part that's mostly within a roomier one always lies on top of it.** Otherwise the
  later lies on top, as far as that allows. A part that's Behind never changes the order of those in
  front, nor the other way round.
- **A stiff part neither swells nor bends.** At every moment of any rhythm, the distance between any
  two of its points is within 1 mm of what it is with the breath out. It may be carried along as a
  whole. The switch doesn't change how the puppet looks with the breath out, which part is the
  chest, which are loose, or when breath arrives anywhere, and the other parts go on breathing.
- **Each half of a stiff pair keeps its own shape,** and the halves may part, as two button eyes do
  when the head swells.
- **A cloth part that would gain 4 mm or more from front to back keeps at least half of that,**
  whatever is stiff. Stitches, their bound on stretch and stiff shapes come first. Where they don't
  allow half, the part's facts end with "A stiff part holds it back."
- **A part stays stiff** when it's moved, altered, copied, saved or kept. A newly drawn part isn't
  stiff, nor is any in an older save or an example. Each change of the switch is one Undo.
- **Moving brings a part to the front, as drawing does.** When a move leaves a part that's in line
  mostly within roomier ones, and it wasn't before, it goes in front, and from plump to soft. That's
  so whichever of them was moved. Any other part stays as you set it, and moving one out again
  changes neither setting. One Undo takes back the move and all that came with it.
- **A part is resized, turned and flipped about the center of its area.** A press makes it 1.1 times
  as large or as small, or turns it by 15°. An enlarged part is as smooth as one drawn at that size,
  and pressing the opposite buttons brings the shape back, to 2 mm.
- **Reshaping replaces the stretch of edge between the line's ends,** which must both be within 15
  mm of the selected part's edge. Of the two outlines that this could make, the one with more area
  is kept, and of one that crosses itself, its largest loop. The edge that's kept moves by 1 mm at
  most, except within 20 mm of the line's ends. A line that runs off the table follows the table's
  edge, and the part stays put.
- **A mirror copy** lies across the upright line through the center of the roomiest part that the
  original overlaps (the first, on a tie), or else through the table's middle. It goes last and is
  selected, with the same cloth, side, stuffing and stiffness, but no name or pick. Like a flipped
  part, it holds exactly as large a circle as the original.
- **Altering or copying a part changes no other outline,** and no name, cloth, pick or place in the
  list. Parts that it would bury come forward, as after a move. A result that runs off the table
  slides back by the least that will do. One that can't fit, is too small or thin to stuff, or needs
  more cloth than is left is refused with its reason, and changes nothing. Each press, drag or line
  is one Undo.
- **A saved puppet is never lost unless you delete it or agree to lose it.** One that's replaced by
  a new puppet, an example or a kept one stays on the table until the browser has stored it. If the
  browser won't, the page says so and asks, and doesn't list it as kept. If the puppet changes
  meanwhile, as in another tab, the page starts again with the changed one.
- **The whole table fits on the screen,** and shrinks on a low one. However far the page is
  scrolled, there's a place of 40 by 40 pixels where a swipe scrolls it. A finger on the table
  draws.
- **A kept puppet can be deleted,** but the three examples can't. The page asks first, and deletes
  just the one that it named, whatever another tab has done meanwhile. The rest keep their order and
  are numbered from 1, and one that's kept later goes last. The puppet on the table stays as it is.
- **A move of under 6 mm is a tap,** from the keyboard too.
- **Only cloth at stitches has a bound on stretch,** and a deep heap of parts may be slow to sew.
- **A drawn rhythm is played as drawn.** A quick one may stretch the cloth for a moment, though the
  stitches hold. On the elephant, the bound on stretch is passed by 2.5 mm at 120 breaths a minute,
  and by 18 mm for an upright line. Even a zigzag that's no steeper than "Out of breath" passes it
  by 0.2 mm.
- **Near seams, a narrower part may swell most,** since the bound on stretch comes first. In about 3
  of 100 crowded puppets, the part that thickens most isn't the roomiest. It's usually nearly as
  wide, but one that was 57% as wide gained 19 mm against 15.

## Where the brief is silent

- An open stroke is closed with a straight line, and one that crosses itself keeps its largest loop.
  A speck or a line is refused.
- A part that isn't joined to the chest is marked "loose", gets no breath and keeps still.
- Picking a chest changes where the breath starts. It's still deepest where the body is widest.
- Each half of a pair is sewn to its own face of a part, and not at the rim, so that they can part.
- A stiff part slides without turning, as the cloth under it would on average. From front to back,
  the cloth that would go furthest counts most. Stiff parts that are sewn together, or to the same
  scrap of cloth, slide as one. If seams can't keep up with them, they slide less far.
- A part's gain is in the depth from its nearest point to its furthest, and each half of a pair has
  its own. So a belt is held back by a stiff body, which it would have swelled around.
- The cloth that a stiff part is sewn to is held with it, so it swells less there. Cloth within 12
  cm is partly dragged along in the stiff part's time, but still swells when the breath gets to it.
- A stiff part can still count as the widest, and glows with "Show breath". The camera stands as far
  back as if it were cloth.
- Coming on stage isn't a breath. A stiff part still puffs up from flat then, and its stitches
  follow a new part that's puffing up under it.
- Of two parts that are just as roomy, the first is the chest. Radii go in steps of 1/32 mm.
- When drawing leaves a part mostly within roomier ones, it's put in front so that it isn't buried.
  If it was plump, it's made soft.
- Where the later parts can't all lie on top, the latest gets its way first.
- A part in line that's only held on by an arm in front or behind lies under that arm if it was
  drawn first, or if the arm is mostly within it. Otherwise it lies in line with the arm and covers
  its end, as a hand does. One on a pair makes a pair, unless the pair is mostly within it.
- Two parts that overlap on the table but don't touch, such as a near ear and a far one, are joined
  through what lies between them. That can also go for one that's wholly inside another.
- A part's shadow lies under the whole stretch that it stands on, which may wobble by 4 mm and slope
  by about 3°. If it stands on two feet, one shadow spans both.
- A part that slid back onto the table stays there when the opposite button is pressed. It gets its
  shape back, and Undo gives it its place too.
- The size handle is at a part's bottom right and the turning one is on top, unless the table ends
  there. A tap on one does nothing. Escape keeps the part selected when it calls off a handle's drag
  or a reshaping line.
- A reshaping line that crosses the edge within 20 mm of its end is cut off there, so that it leaves
  no spur. One that stops short is joined to the nearest point of the edge.
- There's cloth for 24 parts, or to cover the table about twice.

## Limits

The figures are from some thousands of generated puppets, at rest, at a full breath and panting.

- **A part can still have a small hole or gap, where what's under it shows.** Alone on a head, that
  was about 1 part in 500. All were strips under 12 mm wide, and most were Thin, on a head over 400
  mm across. In crowds of parts it was under 1 in 100, and some of those were wide. The bound on
  stretch comes before showing, and a drawn rhythm that's quicker than "Out of breath" opens more.
- **Less than three quarters can show for part of a breath,** in under 1 part in 1,000. That's been
  seen of strips under 12 mm wide that barely reach over a part's edge, or lie where the cloth
  puckers beside a stiff part.
- **An arm that's all that holds on the ball under it does worse.** About 1 in 20 had a gap, and 1
  in 100 showed less than three quarters. Most of those were under 12 mm wide.
- **A stiff part can hold back over half of a cloth part's gain,** whose facts then say so. That
  happens to a part that lies on a stiff one, and to one whose two faces are sewn to a stiff part,
  or to stiff parts that are joined. A pair on its own seldom does it, as when a shell overhangs a
  small body and is only tacked to its rim.
- **A small limb that's drawn first can be cut off, if the pen hooks inward as it lifts.** A beak of
  20 by 10 mm is lost that way, and nothing is said.
- **The end of a rhythm that fills the strip is dropped,** to make room for easing back to its
  start. A gasp in the last second can be lost.
- **"A pair" gives one piece if there's nothing for it to be on both sides of when its turn comes.**
  So an ear that's drawn before a head that's set In front is one ear. Draw the head first, or leave
  it in line.

## The code

In site/src, `shape` turns a stroke into an outline, alters that, and makes it into triangles, a
middle line and a pillow. `puppet` stacks, drapes and sews the pillows, and sends breath through
them as if all were cloth. It then stiffens those that aren't, and stops each face from sinking into
what it lies on. `picture` paints the result a pixel at a time. That runs as Wasm, and so do easing
the breath around seams and dragging cloth beside stiff parts. Only `page` and app.stet have vars
and views. The rules for stitches are on the type `Puppet`, and puppet/seams.stet proves what
follows. puppet/rigidity.stet does that for stiff parts.

The page uses Stet's look, icons, dialog, menus, toasts, tooltips, shortcuts and extra/undo. It
leaves extra/sortable and extra/tree_view, since the parts are a short row of buttons with no order
to arrange, and their seams can form loops that a tree couldn't show. It leaves extra/gestures and
extra/zoomable too, since they pan and zoom a whole picture, and the keyboard's pen has to be able
to drag a handle.

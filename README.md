# Outlines That Take a Breath

Draw flat outlines, and they swell into a shaded cloth puppet that breathes most deeply where its
body is widest. It's a web page that draws on 2D canvases, written in Stet. Stet's pages are
experimental, and this one has only been tried in Chromium.

    stet run --watch    # serves it at http://127.0.0.1:8080 (needs Node 22.15 or later)
    stet test           # runs the tests (needs Chromium)
    stet prove          # proves the claims

## Your first puppet

1. Press **New puppet** to clear away the elephant.
2. Draw a big loop on the cutting table. It swells into a body on the stage, and the page says "The
   chest is Part 1, for holding the largest circle."
3. Draw a smaller loop for a head, mostly outside the body but overlapping it. Its facts, under the
   list of parts, say "Sewn to Part 1."
4. Draw a little loop inside the head. Press **Black satin** and **A pair** to make two eyes of it.
5. Press **Trotting**, and the page says "Trotting, at 30 breaths a minute."
6. Drag the puppet to turn it. Switch on **Show breath**, and it glows wherever breath has got to.

## What's proved and what's only tested

It's proved that the right part is the chest, that sewn parts never drift apart and that a stiff
part keeps its shape. That a part is a closed surface is checked each time one is made, by a check
that's proved. Each subject below ends by saying just what is proved about it. **The other rules
rest on tests alone,** as do these two jobs, which the proofs take on trust:

- **Measuring outlines** finds each part's largest circle, to half a millimeter, whether two parts
  overlap, and whether one is mostly within others.
- **The camera and the painting** put the cloth and threads where the proofs have them. Here it's
  only proved that standing the puppet on the floor keeps touching cloth together, if both parts
  breathe or neither does.

Sewing and breathing are tested on generated puppets of scribbles, circles and boxes, with any sides
and stuffing, a picked chest or none, and stiff parts or none. Figures such as "1 in 500" come from
some thousands of those, at rest, at a full breath and panting.

## Drawing parts

A loop on the table becomes a part, which is inflated into a closed surface. Tap a part to select
it, and then you can name it, choose its cloth and stuffing, or remove it. An open stroke is closed
with a straight line, one that crosses itself keeps its largest loop, and a speck or a line is
refused. There's cloth for 24 parts, or to cover the table about twice.

A small limb that's drawn first can be cut off if the pen hooks inward as it lifts. A beak of 20 by
10 mm is lost that way, and nothing is said.

**Proved:** No part can exist without passing a check, each time it's inflated, which accepts just
those surfaces where each edge is shared by exactly two triangles. Adding a part is refused just
when the cloth would run out, and then changes nothing. Otherwise it leaves the pick and the other
parts alone, but for those that [come forward](#what-lies-on-what). Removing one keeps the others.
It's only tested that inflating always passes the check, and gives one bag with its right side out.

## Changing a part

- **Move** drags a part. A drag of under 6 mm is a tap, from the keyboard too.
- **Smaller, Larger, Turn left, Turn right and Flip** are under the table, beside the part's width
  and height. They work about the center of its area, by a factor of 1.1 or by 15° a press. An
  enlarged part is as smooth as one drawn at that size. The opposite buttons bring the shape back,
  to 2 mm, even after a reload.
- **Two handles** resize and turn the part by any amount, with the Move tool. They're at its bottom
  right and on top, unless the table ends there. A tap on one does nothing.
- **Reshape** takes a line whose ends are both within 15 mm of the selected part's edge, and puts it
  in place of the stretch between them. Draw outside the part to add a bulge, or across it to trim.
  Of the two outlines that this could make, the one with more area is kept, and of one that crosses
  itself, its largest loop. The edge that's kept moves by 1 mm at most, except within 20 mm of the
  line's ends. A line that crosses the edge that near its end is cut off there, and one that stops
  short is joined to the nearest point. One that runs off the table follows the table's edge, and
  the part stays put.
- **Mirror copy** reflects the part across the upright line through the center of the roomiest part
  that it overlaps (the first, on a tie), or else through the table's middle. The copy goes last and
  is selected. It has the same cloth, side, stuffing and stiffness, but no name or pick.

None of these changes another part's outline, or any part's name, cloth, stiffness, pick or place in
the list. A result that runs off the table slides back by the least that will do. The opposite
button then gives it back its shape, and only Undo its place. A result that can't fit, is too small
or thin to stuff, or needs more cloth than is left is refused with its reason, and changes nothing.
Each press, drag or line is one Undo, with all that came of it.

**Proved:** A move, a new outline or a copy changes nothing else, but for parts that come forward,
and a copy goes last with the original's settings and no name. A new outline or a copy is refused
for want of cloth just when it would pass the limits, and then changes nothing. Moving, resizing,
turning and flipping keep the outline as it was drawn or last reshaped, and the opposite alteration
exactly restores the record of its size, angle and flip. Making each outline from those, choosing
the line to mirror across and the other refusals are only tested.

## What lies on what

A part can lie **In line** with those that it overlaps, **In front** of them or **Behind**, or be
**A pair**, as ears are. It's "mostly within" others if over two thirds of its outline is.

- **A part comes forward rather than be buried.** If it's in line, and drawing, moving, altering or
  copying any part leaves it newly mostly within roomier ones, it goes in front, and from plump to
  soft. Any other part stays as you set it, and moving one out again changes neither setting.
- **On one side, a part that's mostly within a roomier one lies on top of it.** Otherwise the later
  lies on top, and where they can't all do so, the latest gets its way first. Parts that are behind
  never change the order of those in front, nor the other way round.
- **A part in line that's only held on by an arm** in front or behind lies under that arm if it was
  drawn first, or if the arm is mostly within it. Otherwise it covers the arm's end, as a hand does.
  One on a pair makes a pair, unless the pair is mostly within it.
- **A pair is one piece if there's nothing for it to be on both sides of** when its turn comes. So
  an ear that's drawn before a head that's set In front is one ear. Draw the head first, or leave it
  in line.
- **A part in front shows over what it lies on.** From straight ahead, all through a breath, at
  least three quarters of it shows, with no holes. That goes for any stuffing, stiff or not, and for
  Behind and A pair from their own sides. The bound on stretch comes first, and there are limits:
  - About 1 lone part in 500 on a head has a small hole or gap. All were strips under 12 mm wide,
    and most were Thin, on a head over 400 mm across. In a crowd it's under 1 in 100, and some of
    those were wide. A drawn rhythm that's quicker than "Out of breath" opens more.
  - Under 1 part in 1,000 shows less than three quarters for part of a breath. Those were strips
    under 12 mm wide that barely reach over an edge, or lie where cloth puckers beside a stiff part.
  - Of arms that are all that holds on the ball under them, about 1 in 20 has a gap, and 1 in 100
    shows less than three quarters. Most of those were under 12 mm wide.

**Proved:** Just those parts come forward that the first rule says.

## Seams

Parts that overlap are sewn together where their cloths cross, and never drift apart. A part lies
against one that it barely overlaps, and may be held by a lone tack. Each half of a pair is sewn to
its own face of a part, and not at the rim. Two parts that overlap on the table but don't touch,
such as a near ear and a far one, are joined through what lies between them. That can also go for
one that's wholly inside another.

The cloth at a stitch hardly stretches. An edge that ends there stays under 1.2 times its length at
rest, plus 2 mm, at a full breath and all through the ready-made rhythms. That bound has two limits:

- A quick drawn rhythm can pass it for a moment, though the stitches hold. On the elephant, it's
  passed by 2.5 mm at 120 breaths a minute, by 18 mm for an upright line, and by 0.2 mm even for a
  zigzag that's no steeper than "Out of breath".
- Other edges have no bound, and stretch further near a stiff part. With the elephant's front legs
  stiff, some pass it by 18 mm.

A deep heap of parts is slow to sew. With two dozen large ones in one place, each change or reload
can freeze the page for about ten seconds.

**Proved:** Every part is in the puppet, and two that overlap are joined by stitches, directly or
through others. Each stitch is on another part that overlaps its own, and is at the same point of
that cloth at every moment of any rhythm. The bound is checked at a full, held breath each time a
puppet is sewn, and the breath is made shallower until it passes. That check accepts just the
puppets that keep the bound. Where the stitches go, the bound during a rhythm and that the breath
stays deep all the same are only tested.

## The chest and the breath

**The part that holds the largest circle is the chest,** unless you pick another, and removing a
part drops its pick. Of two that are just as roomy, the first is the chest. Radii go in steps of
1/32 mm. A shape holds the same circle wherever it lies, even flipped or mirrored, and so do boxes
of one width.

**Breath travels out from the chest** at 400 mm a second, by the shortest way through cloth and
stitches. A part that isn't joined to the chest is marked "loose", gets no breath and keeps still.

**The breath is deepest where the body is widest,** whichever part is the chest. With no part stiff,
this is measured from front to back at each part's widest place:

- Over 45 mm from any stitch, it swells by what a formula gives, within a quarter plus 2 mm.
- A part that's under three quarters as wide as the widest swells less than that one does. If a
  roomier part covers the place, that's only tested of a part that's under half as wide.
- Near seams a narrower part may swell most, since the bound on stretch comes first. That happens in
  about 3 crowded puppets in 100. The part is usually nearly as wide as the roomiest, but one that
  was 57% as wide gained 19 mm against 15.

**The rhythm** is one of four that are ready-made, or a wavy line that you draw on the strip, which
is played as drawn and repeats. If it fills the strip, its end is dropped to make room for easing
back to its start, so a gasp in the last second can be lost.

**Proved:** The chest is the part that you picked, or else the first with the largest circle, and a
pick goes with its part. The formula gives more to the wider of two places, if their radii differ by
0.01 mm or more. Which parts breathe, when, and how far they really swell are only tested.

## Stiff parts

Switch on **Stiff** for a part that should keep its shape, as wood, a button or card would. Each
change of the switch is one Undo. A part stays stiff when it's saved or kept. A newly drawn part
isn't stiff, nor is any in an example or an older save.

- **A stiff part neither swells nor bends.** At every moment of any rhythm, the distance between any
  two of its points is within 1 mm of what it is with the breath out. Each half of a pair keeps its
  own shape, and the halves may part, as two button eyes do when the head swells.
- **It slides without turning,** as the cloth under it would on average. From front to back, the
  cloth that would go furthest counts most. Stiff parts that are sewn together, or to the same scrap
  of cloth, slide as one. If seams can't keep up with them, they slide less far.
- **The cloth that it's sewn to is held with it,** and swells less there. A body doesn't swell out
  through a stiff strap or shell. Cloth within 12 cm is partly dragged along in the stiff part's
  time, but still swells when the breath gets to it.
- **The other parts go on breathing.** Over 45 mm from any stitch, a part's widest place swells as
  far as it would with nothing stiff, within a quarter plus 2 mm. A part's gain is in the depth from
  its nearest point to its furthest, and each half of a pair has its own. One that would gain 4 mm
  or more keeps at least half of that, unless stitches, their bound or stiff shapes don't allow it.
  Just then, its facts end with "A stiff part holds it back." That happens to a part that lies on a
  stiff one, as a belt does, and to one whose two faces are sewn to a stiff part, or to stiff parts
  that are joined. A pair on its own seldom does it, as when a shell overhangs a small body and is
  only tacked to its rim.
- **The switch changes no pixel with the breath out,** nor which part is the chest, which are loose
  or when breath arrives anywhere. A stiff part can still count as the widest, and glows with "Show
  breath". The camera stands as far back as if it were cloth.
- **Coming on stage isn't a breath.** A stiff part still puffs up from flat then, and its stitches
  follow a new part that's puffing up under it.

**Proved:** At every moment of any rhythm, the breath gives every point of a stiff part, or of each
half of a stiff pair, the same shift, stitches included. The step that stiffens a sewn puppet leaves
the cloth at rest and the stitches where they were, and doesn't change which parts breath reaches,
or when. It's only tested that no other step changes those, and that rounding in the shift changes
no distance by a millionth of a millimeter.

## Saving and keeping

The browser saves your puppet. If a save can't be read, the page says so, and keeps its text in the
browser as "puppet.unread".

**A saved puppet is never lost unless you delete it or agree to lose it.** When "New puppet", an
example or a kept puppet replaces one that you've made or changed, it's kept and listed under
"Examples". It stays on the table until the browser has stored it. If the browser won't, the page
says so and asks, and doesn't list it. If the puppet changes meanwhile, as in another tab, the page
starts again with the changed one. The rhythm stays as it is when a puppet is replaced.

**The bin beside a kept puppet deletes it,** and the three examples have none. The page asks first,
and deletes just the one that it named, whatever another tab has done meanwhile. The rest keep their
order and are numbered from 1, and one that's kept later goes last. The puppet on the table stays as
it is, and if it's the one that was deleted, it's kept anew when it's replaced.

None of this is proved.

## Keys, touch and the stage

Press D to draw, M to move, R to reshape, Delete to remove a part, and Ctrl+Z and Ctrl+Shift+Z to
undo and redo. Escape calls off a stroke, and keeps the part selected if that was a handle's drag or
a reshaping line. While a menu or a question is open, no shortcut changes the puppet.

Without a pointer, Tab to the table or the strip. The arrows move a pen, finely with Shift. Space
starts a line or turns a corner, and Enter ends it. A line that starts on a handle drags it.

A finger on the table draws. The whole table fits on the screen, and shrinks on a low one. However
far the page is scrolled, there's a place of 40 by 40 pixels where a swipe scrolls it.

On the stage, a part's shadow lies under the whole stretch that it stands on, which may wobble by 4
mm and slope by about 3°. If it stands on two feet, one shadow spans both.

None of this is proved.

## The code

The code is in site/src, and only `page` and app.stet have vars and views.

- `shape` turns a stroke into an outline, alters that, and makes it into triangles, a middle line
  and a pillow.
- `puppet` turns the pillows into a puppet. Start at life.stet, which sews them, sends breath
  through them as if all were cloth, stiffens those that aren't, and stops each face from sinking
  into what it lies on. ordering.stet settles what lies on what. The rules for stitches are on the
  type `Puppet`, seams.stet proves what follows, and rigidity.stet does that for stiff parts.
- `picture` paints the result a pixel at a time. That runs as Wasm, as do the steps in
  puppet/heavy.stet.

The tests share their helpers in shape/strokes.tests, page/maker.tests, and puppet's
specimens.tests, gauges.tests and sights.tests.

The page uses Stet's look, icons, dialog, menus, toasts, tooltips, shortcuts and extra/undo. It
leaves extra/sortable and extra/tree_view, since the parts are a short row of buttons with no order
to arrange, and their seams can form loops that a tree couldn't show. It leaves extra/gestures and
extra/zoomable too, since they pan and zoom a whole picture, and the keyboard's pen has to be able
to drag a handle.

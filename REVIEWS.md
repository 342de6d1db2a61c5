# Reviews

## 2027-01-08, after "Let a part be stiff"

I drove the built page in Chromium: Undo and Redo, two tabs, odd names, kept puppets, a reload right
after "New puppet", and the largest puppets. Outside the page I tried 1,000 runs of reshaping and
altering with a save and restore after each step, the largest circle against a slow search on 400
shapes, 1,500 hand-like strokes, 210 choices of stiff parts in the examples, and over 800 stiff
shells and buttons. The proved rules for closed surfaces, the chest, stitches and stiff shapes held
on 200 crowded puppets in random rhythms. I found no panic and no lost save.

Points are the table's millimeters, across and then down. Each case starts on a new puppet.

### Bugs

1. **A close-fitting stiff shell stops a cloth body breathing.**
   - Input: draw a box from (200, 200) to (500, 250), and make it Soft. Draw a second from (201,
     201) to (499, 249), and make that A pair, Thin and Stiff.
   - Right: Part 1 isn't stiff, so it still swells. The ticket says "Parts that aren't stiff go on
     breathing", and so does README.md, which only lets held cloth swell less.
   - Seen: Part 1 keeps its shape as if it were stiff too, while its facts say "Breath starts here."
     A full breath makes it 0 mm thicker, against 6.5 mm with the switch off. With the shell 5 mm
     in from each edge, it does swell.
   - The same happens to a Plump oval of 75 by 50 under such a shell of 71 by 46. One of 120 by 80
     under 116 by 76 all but stops: its area on stage changes by 0.1% in a breath, against 24%.
2. **A small limb that's drawn first is cut off, if the pen hooks inward as it lifts.**
   - Input: draw a box with a beak in one stroke, with a point every 2 mm as a hand gives, through
     (400, 240), (420, 240), (420, 250), (400, 250), (400, 300), (300, 300), (300, 200), (400, 200),
     (400, 236) and (393, 236).
   - Right: it keeps its beak, and is 117 by 100 mm, as it is without the last point. The stroke
     never crosses or retraces itself, and README.md says that an open one is closed with a straight
     line.
   - Seen: the part is 102 by 100 mm and has no beak, and nothing is said. A beak of 15 by 15 goes
     the same way if the stroke ends at (393, 244). Of the 1,500 hand-like strokes, at least one
     lost a lobe like this, 18 mm deep.

### For the owner to decide

- **Should a stiff pair be one rigid thing?** The ticket says that any two points of a stiff part
  stay within 1 mm, but that holds only within each half. On the elephant, stiff Eyes move 21 mm
  apart in a full breath, and the halves of a stiff Blanket 29 mm. README.md means it so.
- **Should cloth beside a stiff part have a bound on stretch?** The bound covers only edges at
  stitches. With the elephant's Blanket stiff, other edges pass it by 9 mm at a full breath. With no
  stiff part, none does.
- **Is a long wait all right for a deep heap?** Draw a circle of radius 130 at (400, 280), and a
  pair of radius 100 at (420, 280). Press Mirror copy 21 times, with about half of the copies stiff.
  The last copy freezes the page for 11 s, and a reload takes 12 s. A table-sized puppet takes under
  2 s for a change.

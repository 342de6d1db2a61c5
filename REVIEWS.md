# Reviews

## 2027-01-08, after "Let a part be stiff"

I drove the built page in Chromium: Undo and Redo, two tabs, odd names, kept puppets, a reload right
after "New puppet", and the largest puppets. Outside the page I tried 1,000 runs of reshaping and
altering with a save and restore after each step, the largest circle against a slow search on 400
shapes, 1,500 hand-like strokes, 210 choices of stiff parts in the examples, and over 800 stiff
shells and buttons. The proved rules for closed surfaces, the chest, stitches and stiff shapes held
on 200 crowded puppets in random rhythms. I found no panic and no lost save.

Points are the table's millimeters, across and then down. Each case starts on a new puppet.

### Bugs

1. **A close-fitting stiff shell stops a cloth body breathing.**
   - Input: draw a box from (200, 200) to (500, 250), and make it Soft. Draw a second from (201,
     201) to (499, 249), and make that A pair, Thin and Stiff.
   - Right: Part 1 isn't stiff, so it still swells. The ticket says "Parts that aren't stiff go on
     breathing", and so does README.md, which only lets held cloth swell less.
   - Seen: Part 1 keeps its shape as if it were stiff too, while its facts say "Breath starts here."
     A full breath makes it 0 mm thicker, against 6.5 mm with the switch off. With the shell 5 mm
     in from each edge, it does swell.
   - The same happens to a Plump oval of 75 by 50 under such a shell of 71 by 46. One of 120 by 80
     under 116 by 76 all but stops: its area on stage changes by 0.1% in a breath, against 24%.
2. **A small limb that's drawn first is cut off, if the pen hooks inward as it lifts.**
   - Input: draw a box with a beak in one stroke, with a point every 2 mm as a hand gives, through
     (400, 240), (420, 240), (420, 250), (400, 250), (400, 300), (300, 300), (300, 200), (400, 200),
     (400, 236) and (393, 236).
   - Right: it keeps its beak, and is 117 by 100 mm, as it is without the last point. The stroke
     never crosses or retraces itself, and README.md says that an open one is closed with a straight
     line.
   - Seen: the part is 102 by 100 mm and has no beak, and nothing is said. A beak of 15 by 15 goes
     the same way if the stroke ends at (393, 244). Of the 1,500 hand-like strokes, at least one
     lost a lobe like this, 18 mm deep.

### For the owner to decide

- **Should a stiff pair be one rigid thing?** The ticket says that any two points of a stiff part
  stay within 1 mm, but that holds only within each half. On the elephant, stiff Eyes move 21 mm
  apart in a full breath, and the halves of a stiff Blanket 29 mm. README.md means it so.
- **Should cloth beside a stiff part have a bound on stretch?** The bound covers only edges at
  stitches. With the elephant's Blanket stiff, other edges pass it by 9 mm at a full breath. With no
  stiff part, none does.
- **Is a long wait all right for a deep heap?** Draw a circle of radius 130 at (400, 280), and a
  pair of radius 100 at (420, 280). Press Mirror copy 21 times, with about half of the copies stiff.
  The last copy freezes the page for 11 s, and a reload takes 12 s. A table-sized puppet takes under
  2 s for a change.

## 2027-01-08, a second look

I looked where the review above didn't: what lies on top of what, small details, drawn rhythms, a
phone, a full device, a frozen tab, going Back, 32 kept puppets and "Save a picture". Outside the
page I tried 6,000 strokes that go round up to three times, 14,000 reshapings on the keyboard's
grid, the cloth that 1,400 shapes need after a move, the framing of 600 puppets, and the depth of
breath with 700 parts added to the examples. Those found nothing, and nothing panicked.

I saw all that follows in the built page, in Chromium. Each case starts on a new puppet.

### Bugs

1. **A narrow detail, such as a mouth, sinks into the part that it's drawn on.**
   - Input: draw a circle of radius 150 at (400, 280). Draw a box from (350, 300) to (450, 308), and
     give it another cloth. The page makes it In front and Soft.
   - Right: the mouth shows. README.md says that it's "put in front so that it isn't buried", and
     the page didn't refuse it as too thin.
   - Seen: about a tenth of it shows. It has under 200 pixels on stage all through a breath, where
     one that's 10 mm high has over 1,600. One that's 6 mm high vanishes altogether for half of each
     Resting breath, and comes back. So does a box from (450, 280) to (550, 286) on the elephant. A
     curved smile that's 7 mm thick loses about half its length.
2. **A part that's in front can be buried under an earlier one.**
   - Input: draw circles of radius 200 at (400, 280) for a head, 50 at (370, 260) for an eye, and 10
     at (338, 260) for a pupil, in Black satin. The pupil shows. Now draw a patch of radius 110 at
     (445, 260). The page puts all three In front.
   - Right: the pupil stays on top of the eye. README.md says "Of two parts on one side, the later
     lies on top, unless the earlier is mostly within it."
   - Seen: the pupil vanishes from the stage. With the patch set to Behind, on the far side of the
     head, it still can't be seen from any angle. Removing the patch brings it back. It also
     vanishes if it's drawn before the eye.
   - Another input: draw circles of radius 120 at (250, 280) and 90 at (480, 280), and then an arm,
     as a box from (340, 265) to (500, 295). Set the second circle and the arm In front. The arm is
     later, so it should lie across that circle, but it disappears into it.
3. **A phone that's held sideways gets stuck on the cutting table.**
   - Input: on a touch screen of 844 by 390, flick the page up from its heading, so that it comes to
     rest about 260 pixels down. I used Chromium's touch emulation, and no real phone.
   - Right: there's some way to scroll on to the stage, or back to the buttons.
   - Seen: the table is 577 pixels high, so it fills the screen, and no button shows. Swiping up or
     down doesn't scroll, even 1 pixel from either side, and brings "That's too thin to stuff." A
     reload comes back to the same place.
4. **The end of a rhythm that fills the strip is thrown away.**
   - Input: draw along "out" from 0 to 11.3 s, and then up to "in" at 11.9 s.
   - Right: one gasp in each round, as there is if the rise comes a second earlier. README.md says
     "A drawn rhythm is played as drawn."
   - Seen: the gasp is gone, and the page says "Holding its breath."
5. **"A pair" can give a single piece, depending on the order of drawing.**
   - Input: draw an ear of radius 50 at (400, 180), and make it A pair. Draw a head of radius 110 at
     (400, 300), and set it In front. Turn the puppet to see it from the side.
   - Right: two ears, as there are if the head is drawn first, with the same settings.
   - Seen: one ear.

### For the owner to decide

- **Should "New puppet" go ahead when the old one can't be kept?** I saved a puppet, cut the site's
  storage quota to nothing, and pressed it. The page said "Your changes couldn't be saved on this
  device", but listed the puppet under Examples, and saved the empty table over it. The browser
  asked before a reload, and after that the puppet was gone, though it had been safely saved.
- **Should a part be movable by less than 6 mm?** With Move, put the keyboard's pen on a part, and
  press Space, Shift+Right once or twice, and Enter. That counts as a tap, so the part stays where
  it was, and nothing is said. Three fine steps do move it.

// Puppets to start from. Each part is a curve through a few points, traced as a stroke would be.
import ../shape/outline { Outline }
import ../shape/pillow { Pillow }
import ../shape/plane { Point }
import ./pattern { Cloth, Part, Pattern, Side, Stuffing }

pub table Sample | label: Str {
  elephant       | "Elephant"
  whale          | "Whale"
  hen            | "Hen"
}

table Sketch | sample: Sample | title: Str | cloth: Cloth | side: Side | stuffing: Stuffing
    | path: Str {
  elephant_body       | :elephant | "Body"       | :slate   | :middle | :plump | "310,270 365,165 490,132 615,165 672,275 620,380 490,408 360,375"
  elephant_head       | :elephant | "Head"       | :slate   | :middle | :plump | "168,205 195,125 270,92 345,120 375,200 345,280 270,305 198,275"
  elephant_trunk      | :elephant | "Trunk"      | :slate   | :middle | :plump | "195,190 238,255 192,335 128,372 66,340 44,268 52,205 76,190 90,212 86,266 104,304 136,300 160,255"
  elephant_front_legs | :elephant | "Front legs" | :slate   | :both   | :plump | "352,335 395,305 438,340 432,420 434,490 390,503 342,490 350,420"
  elephant_hind_legs  | :elephant | "Hind legs"  | :slate   | :both   | :plump | "535,330 585,295 635,335 630,420 634,490 590,503 543,490 548,420"
  elephant_tail       | :elephant | "Tail"       | :slate   | :middle | :plump | "645,222 695,232 726,280 748,322 742,362 714,332 708,288 684,256 645,250"
  elephant_blanket    | :elephant | "Blanket"    | :gingham | :both   | :thin  | "440,158 505,146 572,160 580,200 570,240 508,250 446,240 436,200"
  elephant_ears       | :elephant | "Ears"       | :rose    | :both   | :thin  | "288,140 325,88 388,80 428,130 424,205 388,280 342,292 312,250 292,200"
  elephant_tusks      | :elephant | "Tusks"      | :linen   | :both   | :plump | "246,262 256,284 236,322 200,350 176,352 200,326 222,290"
  elephant_eyes       | :elephant | "Eyes"       | :jet     | :both   | :soft  | "218,182 224,170 236,170 242,182 236,194 224,194"
  whale_body          | :whale    | "Body"       | :teal    | :middle | :plump | "70,330 120,215 260,175 410,225 520,305 590,300 628,235 664,245 645,350 540,440 370,478 190,465 95,415"
  whale_flukes        | :whale    | "Flukes"     | :teal    | :middle | :soft  | "636,290 588,232 548,150 600,155 648,190 695,148 755,140 718,222"
  whale_flippers      | :whale    | "Flippers"   | :mustard | :both   | :soft  | "275,385 320,372 372,420 402,496 340,484 290,440"
  whale_spout         | :whale    | "Spout"      | :linen   | :middle | :plump | "222,195 216,135 180,108 148,112 152,76 198,72 234,102 262,58 312,54 320,88 280,98 252,136 248,195"
  whale_cheeks        | :whale    | "Cheeks"     | :rose    | :both   | :thin  | "176,378 204,356 232,378 204,400"
  whale_eyes          | :whale    | "Eyes"       | :jet     | :both   | :soft  | "156,325 163,312 177,312 184,325 177,338 163,338"
  hen_body            | :hen      | "Body"       | :linen   | :middle | :plump | "255,290 320,205 430,205 540,205 595,280 545,385 425,425 305,385"
  hen_head            | :hen      | "Head"       | :linen   | :middle | :plump | "215,150 245,98 300,92 342,135 368,230 310,290 250,250"
  hen_comb            | :hen      | "Comb"       | :gingham | :middle | :plump | "240,112 218,68 238,48 260,66 274,28 300,30 304,64 336,52 348,78 315,115"
  hen_beak            | :hen      | "Beak"       | :mustard | :middle | :plump | "232,135 200,140 162,164 200,180 236,180"
  hen_tail            | :hen      | "Tail"       | :teal    | :middle | :soft  | "520,240 545,150 595,92 622,108 608,160 672,128 690,156 644,204 704,208 700,242 585,300"
  hen_legs            | :hen      | "Legs"       | :mustard | :both   | :plump | "404,372 426,352 448,372 438,450 442,498 464,516 420,524 358,518 376,500 412,492 414,450"
  hen_wings           | :hen      | "Wings"      | :rose    | :both   | :thin  | "350,290 390,250 465,252 548,268 508,335 438,362 375,342"
  hen_eyes            | :hen      | "Eyes"       | :jet     | :both   | :soft  | "250,142 255,132 265,132 270,142 265,152 255,152"
}

pub fn Sample.pattern(self) -> Pattern {
  sketches = Sketch.all.filter(sketch => sketch.sample == self)
  Pattern { parts: List.filled_by(sketches.size, i => sketches[i].part(i + 1)) }
}

// Whether the pattern is this sample, just as it came. It stops at the first part that differs,
// since making them all is slow.
pub fn Sample.matches(self, drawn: Pattern) -> Bool {
  sketches = Sketch.all.filter(sketch => sketch.sample == self)
  if drawn.picked is not none or drawn.parts.size != sketches.size { return false }
  for i, part in drawn.parts {
    if part != sketches[i].part(i + 1) { return false }
  }

  true
}

fn Sketch.part(self, id: Int) -> Part {
  points =
    @path.words().list().map(pair => point_in(pair) else panic("a path has pairs of numbers"))
  traced = Outline.trace(curve_through(points)) catch _ { panic("a sample's parts are all fit") }
  shape = Frozen.of(Pillow.inflate(traced))
  Part { id, name: @title, pillow: shape, cloth: @cloth, side: @side, stuffing: @stuffing }
}

fn point_in(pair: Str) -> Point? {
  (x, y) = pair.cut(',')
  plane.point(try x.to_float(), try (try y).to_float())
}

// This is a closed Catmull-Rom spline.
fn curve_through(points: [Point]) -> List<Point> {
  steps = 10
  List.filled_by(points.size * steps, step => {
    (i, t) = (step / steps, F64(step % steps) / F64(steps))
    (a, b) = (points[i], points[(i + 1) % points.size])
    (c, d) = (points[(i + 2) % points.size], points[(i + 3) % points.size])
    bend = a * 2.0 - b * 5.0 + c * 4.0 - d + ((b - c) * 3.0 + d - a) * t
    b + (c - a + bend * t) * (t / 2.0)
  })
}

// How an outline has been resized, turned and flipped since it was drawn. It's all in whole
// numbers, so an alteration and its opposite cancel out exactly, however many there have been.
import json { Json }
import ./plane { Point }

// Growing by this much makes an outline 1.1 times as large.
pub const one_size = 1000
pub const one_degree = 100
const full_turn = 360 * one_degree

type Angle = Int where 0 <= it < full_turn

// A turn is clockwise.
pub type Alteration = grow(Int) | turn(Int) | flip

// The flip comes last, after the growth and the angle.
pub data Pose { growth: Int = 0, angle: Angle = 0, is_flipped: Bool = false }
pub Pose is Json

pub fn Pose.altered(self, alteration: Alteration) -> Pose {
  match alteration {
    :grow(amount) => Pose { ..self, growth: @growth + amount }
    :turn(amount) => {
      angle = if @is_flipped { @angle - amount } else { @angle + amount }
      Pose { ..self, angle: angle.floor_mod(full_turn) }
    }
    :flip => Pose { ..self, is_flipped: not @is_flipped }
  }
}

pub proof fn opposites_cancel(pose: Pose, amount: i32) {
  claim pose.altered(:grow(Int(amount))).altered(:grow(-Int(amount))) == pose
  claim pose.altered(:turn(Int(amount))).altered(:turn(-Int(amount))) == pose
  claim pose.altered(:flip).altered(:flip) == pose
}

pub fn Pose.scale(self) -> F64 { F64.pow(1.1, F64(@growth) / F64(one_size)) }

// Resizes and turns the points about the origin, but doesn't flip them.
pub fn Pose.resized_and_turned(self, points: [Point]) -> List<Point> {
  radians = (F64(@angle) / F64(one_degree)).to_radians()
  scale = @scale()
  points.map(at => plane.turned(at * scale, radians))
}

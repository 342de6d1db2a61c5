// How the stage's lamps light the cloth. They stay where they are as the puppet turns.
import shading { Rgb, Vec3, rgb }

const toward_lamp = shading.vec3(-0.45, -0.62, 0.64)
const glint = (toward_lamp + shading.vec3(0, 0, 1)).normalize_or_zero()

const lamp = rgb(0.64, 0.58, 0.48)
const sky = rgb(0.56, 0.58, 0.64)
const floor = rgb(0.64, 0.56, 0.54)

// The cloth's color is multiplied by `tint`, and then `sheen`, from 0 to 255, is added.
pub data Light { tint: Rgb, sheen: F32 }

// `openness` is 1 for cloth that nothing overhangs, and less in a crease.
pub fn light_on(normal: Vec3, openness: F32, is_shiny: Bool) -> Light {
  // Cloth scatters light a little way round into its shadow, and its fuzz catches it at the edges.
  lit = shading.saturate((normal.dot(toward_lamp) + 0.25) / 1.25)
  grazing = 1 - shading.saturate(normal.z)
  fuzz = 38 * grazing * grazing
  gloss = if is_shiny { 230 * shading.smoothstep(0.9, 0.99, normal.dot(glint)) } else { 0 }
  tint = sky.mix(floor, 0.5 + 0.5 * normal.y) * (0.5 + 0.5 * openness) + lamp * lit * openness
  Light { tint, sheen: fuzz * openness + gloss }
}

// Warms the cloth from inside, like a lantern. The level is from 0 to 1.
pub fn Light.glowing(self, level: F32) -> Light {
  glow = level * level
  Light { tint: @tint + rgb(0.8, 0.25, -0.4) * glow, sheen: @sheen + 25 * glow }
}

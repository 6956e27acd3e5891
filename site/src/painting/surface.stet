// The height and color of the loaf at one place, before any light falls on it.
import shading { Rgb, Vec2, noise, rgb, saturate, sin, smoothstep }

const flour_color = rgb(0.97, 0.94, 0.88)
const dough_color = rgb(0.72, 0.61, 0.47)

pub data Surface { height: F32, color: Rgb }

// `reach` is 0 in the middle of the loaf and 1 at its edge.
pub fn surface(at: Vec2, reach: F32) -> Surface {
  rings = basket_rings(at, reach)
  height = dome(reach) + 1.4 * noise(at / 24) + 0.22 * noise(at / 3.5) - 0.3 * rings
  Surface { height, color: dough_color.mix(flour_color, flour(at, reach, rings)) }
}

fn dome(reach: F32) -> F32 { 52 * (1.03 - min(reach * reach, 1)).sqrt() }

// The coils of the proofing basket press grooves into the dough, which hold more flour.
fn basket_rings(at: Vec2, reach: F32) -> F32 {
  (0.5 + 0.5 * sin(reach * 66 + 1.5 * noise(at / 30))) * smoothstep(0.08, 0.2, reach)
}

fn flour(at: Vec2, reach: F32, rings: F32) -> F32 {
  drifts = 0.3 * noise(at / 21 + 7) + 0.16 * noise(at / 4.3)
  specks = 0.16 * noise(at * 0.9) + 0.22 * noise(at * 2.3)
  saturate(0.33 + drifts + specks + 0.16 * rings - 0.75 * smoothstep(0.8, 1.02, reach))
}

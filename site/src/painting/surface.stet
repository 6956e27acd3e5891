// The height and color of the loaf at one place, before any light falls on it.
import shading { Rgb, Vec2, mix, noise, rgb, saturate, sin, smoothstep, vec2 }
import extra/perlin { CellularNoise }
import ../baking/loaf { Loaf }
import ./gashes { Place }

const raw_flour = rgb(0.98, 0.96, 0.92)
const toasted_flour = rgb(0.94, 0.87, 0.75)

// The colors that dough goes through, from raw to nearly burnt.
const browns = [
  rgb(0.76, 0.64, 0.48),
  rgb(0.95, 0.77, 0.5),
  rgb(0.74, 0.46, 0.2),
  rgb(0.45, 0.22, 0.09),
  rgb(0.19, 0.08, 0.04),
]

const crazing = CellularNoise { grid_spacing: 8.0 }

pub data Surface { height: F32, color: Rgb }

// `reach` is 0 in the middle of the loaf and 1 at its edge.
pub fn surface(loaf: Loaf, at: Vec2, reach: F32, place: Place) -> Surface {
  // The crust's markings spread with it as it rises.
  on_dough = at / (1 + 0.2 * F32(loaf.tension))
  heat = smoothstep(0.15, 1, F32(loaf.baked))
  past_lip = place.past_lip + raggedness(at, place)
  openness = smoothstep(0.2, -0.2, past_lip)

  var found = Surface { height: 0, color: raw_flour }
  if openness < 1 {
    found = crust(on_dough, reach, Place { ..place, past_lip }, heat)
  }

  if openness > 0 {
    inside = bloom(at, Place { ..place, past_lip }, heat)
    found = Surface {
      height: mix(found.height, inside.height, openness),
      color: found.color.mix(inside.color, openness),
    }
  }

  Surface { ..found, height: found.height + dome(reach) + 1.4 * noise(on_dough / 24) }
}

fn dome(reach: F32) -> F32 { 52 * (1.03 - min(reach * reach, 1)).sqrt() }

// A fine cut keeps the blade's clean edge, a wide one frays a little, and a tear is jagged.
fn raggedness(at: Vec2, place: Place) -> F32 {
  if place.past_lip.abs() > 9 { return 0 }
  roughness = if place.is_torn {
    min(0.9 * place.half_width, 5)
  } else {
    min(0.25 * place.half_width, 0.9)
  }

  roughness * (1.1 * noise(at / 13) + 0.7 * noise(at / 5) + 0.3 * noise(at / 1.5) - 1.05)
}

fn crust(at: Vec2, reach: F32, place: Place, heat: F32) -> Surface {
  rings = basket_rings(at, reach)
  bumps = noise(at / 3.5)

  // The lip of a gash stands up, sheds its flour and catches the heat.
  ridge_width = 0.35 + min(0.22 * place.half_width, 1.8) + 0.9 * place.lift
  ridge = smoothstep(ridge_width * (0.8 + 0.7 * bumps), 0, place.past_lip)
  cover = flour(at, reach, rings, heat) * saturate(1 - ridge * (0.9 + 1.2 * noise(at * 1.6)))
  color = browned(heat * (0.68 + 0.12 * bumps + 0.22 * ridge.powi(4)))
    .mix(raw_flour.mix(toasted_flour, heat), cover)
  Surface {
    height: 0.22 * bumps - 0.22 * rings + place.lift + min(0.2 * ridge_width, 0.5) * ridge,
    color,
  }
}

// The coils of the proofing basket press grooves into the dough, which hold more flour.
fn basket_rings(at: Vec2, reach: F32) -> F32 {
  (0.5 + 0.5 * sin(reach * 66 + 1.5 * noise(at / 30))) * smoothstep(0.08, 0.2, reach)
}

fn flour(at: Vec2, reach: F32, rings: F32, heat: F32) -> F32 {
  drifts = noise(at / 21 + 7)
  patches = noise(at / 4.3)
  specks = 0.14 * noise(at.rotate(vec2(0.8, 0.6))) + 0.22 * noise(at * 2.3)
  down_side = smoothstep(0.8 - 0.1 * heat, 1.02, reach)
  cover = saturate(0.43 + 0.28 * drifts + 0.12 * patches + specks + 0.13 * rings - 0.85 * down_side)
  if heat == 0 { return cover }

  // The coat of flour dries and crazes, though the crust beneath it is whole.
  cell = crazing.sample(F64(at.x + 2.5 * patches), F64(at.y + 4 * specks))
  crack = smoothstep(0.9, 0.1, F32(cell.second_distance - cell.distance))
  cover * (1 - 0.4 * heat * crack * smoothstep(0.8, 0.3, drifts))
}

// The dough that wells up in a gash is drawn out into strands, which run from lip to lip.
fn bloom(at: Vec2, place: Place, heat: F32) -> Surface {
  lumps = noise(at / 5.5)
  along = place.along + 2.6 * lumps
  strands = 0.6 * noise(vec2(along * 0.55, place.across * 0.13))
    + 0.4 * noise(vec2(along * 1.5, place.across * 0.3))
  pores = smoothstep(0.7, 0.92, noise(vec2(along * 0.7 + 31, place.across * 0.33)))
  tide_lines = noise(vec2(along * 0.05, place.past_lip * 0.45 + lumps))

  // What came to light last, under the lips and most of all under the ear, has browned least.
  wideness = smoothstep(0.8, 5, place.half_width)
  sheltered = smoothstep(-0.5, 1, place.across / place.half_width) * smoothstep(0, 3, place.lift)
  exposure = smoothstep(0, 7, -place.past_lip)
  toast =
    0.16 + 0.2 * exposure + 0.3 * strands + 0.24 * tide_lines - 0.24 * sheltered + 0.12 * pores
  relief = 0.75 * strands + 0.6 * tide_lines + 0.9 * lumps - 0.45 * pores + 1.6 * exposure
  Surface {
    height: wideness * relief * (if place.is_torn { 1.9 } else { 1 })
      - min(0.7 * place.half_width, 3.4),
    color: browned(heat * mix(0.56 + 0.2 * strands, toast, wideness)),
  }
}

fn browned(toast: F32) -> Rgb {
  position = saturate(toast) * F32(browns.size - 1)
  lighter = position.to_int_clamped(0, browns.size - 2)
  browns[lighter].mix(browns[lighter + 1], position - F32(lighter))
}

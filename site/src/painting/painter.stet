// Paints the board and the loaf, pixel by pixel. Each picture has four bytes for a pixel, which are
// red, green, blue and opacity.
import math { tau }
import shading { Rgb, Vec2, fract, noise, rgb, saturate, smoothstep, vec2, vec3 }
import ../baking/loaf { Loaf }
import ./frame { Frame }
import ./gashes { place_of_each_pixel }
import ./surface { Surface }

const shadow_color = rgb(0.03, 0.02, 0.02)

// The light comes from the top left, and its rays fall this far for each millimeter that they go.
const light_slope: F32 = 0.95

export fn paint_board(frame: Frame) -> List<u8> {
  var bytes = List<u8>()
  for row in 0..frame.rows {
    for column in 0..frame.columns {
      put_pixel(edit bytes, board_color(frame.position(column, row)), 1)
    }
  }

  bytes
}

// Dark slate, with a ring of spilled flour.
fn board_color(at: Vec2) -> Rgb {
  layers = noise(vec2(at.x / 90, (at.y + at.x * 0.2) / 9 + 3 * noise(at / 50)))
  slate =
    rgb(0.13, 0.15, 0.16) * (0.95 + 0.25 * layers + 0.14 * noise(at * 1.7) - (at.x + at.y) / 900)
  spill = smoothstep(185, 85, (at - vec2(-12, 8)).length())
    * (0.75 * noise(at / 33 + 2) + 0.25 * noise(at / 6))
  specks = smoothstep(
    0.98 - 0.36 * spill,
    1.06 - 0.2 * spill,
    0.55 * noise(at * 2.1 + 5) + 0.45 * noise(at.rotate(vec2(0.8, 0.6)) * 1.2),
  )
  slate.mix(rgb(0.9, 0.88, 0.84), saturate(0.4 * spill * spill * spill + 0.75 * specks))
}

// Around the loaf, the picture is clear apart from its shadow.
export fn paint_loaf(loaf: Loaf, frame: Frame) -> List<u8> {
  reaches = reach_of_each_pixel(loaf, frame)
  surfaces = surface_of_each_pixel(loaf, frame, reaches)
  shade = shade_of_each_pixel(frame, surfaces)
  var bytes = List<u8>()
  for pixel, reach in reaches {
    at = frame.position(pixel % frame.columns, pixel / frame.columns)
    shadow = shadow_on_board(at, reach)
    covered = saturate((1 - reach) * 100 / frame.pixel_size())
    color = if covered > 0 { lit(frame, surfaces, pixel, shade[pixel]) } else { shadow_color }
    put_pixel(edit bytes, shadow_color.mix(color, covered), shadow + (1 - shadow) * covered)
  }

  bytes
}

// A pixel's reach is 0 in the middle of the loaf and 1 at its edge.
fn reach_of_each_pixel(loaf: Loaf, frame: Frame) -> List<F32> {
  corners = loaf.outline.size
  List.filled_by(frame.pixel_count(), pixel => {
    at = frame.position(pixel % frame.columns, pixel / frame.columns)
    around = fract(at.y.atan2(at.x) / F32(tau)) * F32(corners)
    corner = around.to_int_clamped(0, corners - 1)
    (before, after) = (F32(loaf.outline[corner]), F32(loaf.outline[(corner + 1) % corners]))
    at.length() / (before + (after - before) * (around - F32(corner)) + 2 * noise(at / 38) - 1)
  })
}

fn surface_of_each_pixel(loaf: Loaf, frame: Frame, reaches: [F32]) -> List<Surface> {
  places = place_of_each_pixel(loaf.gashes, frame)
  List.filled_by(frame.pixel_count(), pixel => {
    if reaches[pixel] > 1.02 { return Surface { height: 0, color: shadow_color } }
    at = frame.position(pixel % frame.columns, pixel / frame.columns)
    surface.surface(loaf, at, reaches[pixel], places[pixel])
  })
}

// Follows each ray down its diagonal, and keeps the height of the shadow that's been cast so far.
fn shade_of_each_pixel(frame: Frame, surfaces: [Surface]) -> List<F32> {
  fall = light_slope * frame.pixel_size() * F32(2.0.sqrt())
  var shadow_tops = surfaces.map(it => it.height)
  for pixel in frame.columns + 1..surfaces.size {
    shadow_tops[pixel] = max(shadow_tops[pixel], shadow_tops[pixel - frame.columns - 1] - fall)
  }

  List.filled_by(
    surfaces.size,
    pixel => smoothstep(0, 5, shadow_tops[pixel] - surfaces[pixel].height),
  )
}

fn lit(frame: Frame, surfaces: [Surface], pixel: Int, shade: F32) -> Rgb {
  here = surfaces[pixel]
  (to_left, above) = (surfaces[max(pixel - 1, 0)], surfaces[max(pixel - frame.columns, 0)])
  normal = vec3(to_left.height - here.height, above.height - here.height, frame.pixel_size())
    .normalize_or_zero()
  direct = saturate(normal.dot(vec3(-0.46, -0.46, 0.76))) * (1 - 0.8 * shade)
  here.color * (rgb(0.57, 0.47, 0.4) * (0.5 + 0.5 * normal.z) + rgb(0.52, 0.61, 0.67) * direct)
}

// The shadow hugs the loaf, and stretches further on the side away from the light.
fn shadow_on_board(at: Vec2, reach: F32) -> F32 {
  away = saturate(0.45 + 0.39 * (at.x + at.y) / (at.length() + 1))
  fade = smoothstep(1.08 + 0.42 * away * away, 0.92, reach)
  0.9 * fade
}

fn put_pixel(edit bytes: List<u8>, color: Rgb, opacity: F32) {
  for level in [color.r, color.g, color.b, opacity] {
    bytes.push(u8((level * 255 + 0.5).to_int_clamped(0, 255)))
  }
}

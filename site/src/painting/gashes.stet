// Works out where each pixel stands in relation to the gashes near it.
import shading { Vec2, saturate, smoothstep }
import ../baking/loaf { Gash, Rib }
import ../scoring/geometry { distance, left_of }
import ./frame { Frame }

// Even a cut that never opens shows the blade's own thickness, in millimeters.
const kerf = 0.55

// All of these are in millimeters. `past_lip` is negative inside a gash, and `across` is measured
// from its middle toward its ear. `lift` is how far ears have raised the crust here.
pub data Place {
  past_lip: F32 = 1000,
  along: F32 = 0,
  across: F32 = 1000,
  half_width: F32 = 0,
  lift: F32 = 0,
  is_torn: Bool = false,
}

// Where gashes overlap, a pixel belongs to the one that it's deepest in.
pub fn place_of_each_pixel(gashes: [Gash], frame: Frame) -> List<Place> {
  var places = List.filled(frame.pixel_count(), Place {})
  var own_places = List.filled(frame.pixel_count(), Place {})
  for gash in gashes {
    for pixel in measure_from(gash, frame, edit own_places) {
      own = replace(edit own_places[pixel], Place {})
      lift = max(own.lift, places[pixel].lift)
      if own.past_lip < places[pixel].past_lip { places[pixel] = own }
      places[pixel].lift = lift
    }
  }

  places
}

// Measures each pixel near a gash from the nearest stretch of it, and returns those pixels.
fn measure_from(gash: Gash, frame: Frame, edit places: List<Place>) -> List<Int> {
  var touched = List<Int>(), along = 0.0
  for i in 1..gash.ribs.size {
    stretch = Stretch.between(gash, gash.ribs[i - 1], gash.ribs[i], along)
    (left, top) = frame.pixel_at(stretch.start - stretch.reach())
    (right, bottom) = frame.pixel_at(stretch.start + stretch.reach())
    for row in top..=bottom {
      for column in left..=right {
        pixel = row * frame.columns + column
        place =
          stretch.place_within(frame.position(column, row), places[pixel].across) else continue
        if places[pixel].half_width == 0 { touched.push(pixel) }
        places[pixel] = place
      }
    }

    along += distance(gash.ribs[i - 1].at, gash.ribs[i].at)
  }

  touched
}

// The part of a gash between two ribs. Each pair has a value for its start and one for its end.
data Stretch {
  start: Vec2,
  span: Vec2,
  toward_ear: Vec2,
  along: F32,
  half_widths: (F32, F32),
  ears: (F32, F32),
  is_torn: Bool,
}

fn Stretch.between(gash: Gash, from: Rib, to: Rib, along: F64) -> Stretch {
  Stretch {
    start: from.at.to_f32(),
    span: (to.at - from.at).to_f32(),
    toward_ear: left_of((to.at - from.at) * 1.0.copysign(gash.lean)).to_f32(),
    along: F32(along),
    half_widths: (F32(from.width.hypot(kerf) / 2.0), F32(to.width.hypot(kerf) / 2.0)),
    ears: (F32(gash.ear_height(from.width)), F32(gash.ear_height(to.width))),
    is_torn: gash.is_torn,
  }
}

// An ear of this height slopes back into the crust over this distance.
fn flap_width(height: F32) -> F32 { 3 + 1.5 * height }

fn Stretch.reach(self) -> F32 { @span.length() + @half_widths.0 + flap_width(@ears.0) + 1 }

// Returns none if the position is further from the middle of the gash than `limit`.
fn Stretch.place_within(self, at: Vec2, limit: F32) -> Place? {
  fraction = saturate((at - @start).dot(@span) / (@span.length_squared() + 1e-6))
  offset = at - @start - @span * fraction
  if offset.length_squared() >= limit * limit { return none }

  across = offset.length().copysign(offset.dot(@toward_ear))
  half_width = shading.mix(@half_widths.0, @half_widths.1, fraction)
  past_lip = across.abs() - half_width
  ear = shading.mix(@ears.0, @ears.1, fraction)
    * smoothstep(-half_width, half_width, offset.dot(@toward_ear.normalize_or_zero()))
  lift = ear * saturate(1 - max(past_lip, 0) / flap_width(ear)).powi(2)
  Place {
    past_lip,
    along: @along + @span.length() * fraction,
    across,
    half_width,
    lift,
    is_torn: @is_torn,
  }
}

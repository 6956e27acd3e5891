// A slice through the dough, as it looks along the cut, with the blade in it.
import ../scoring/design { Blade }

pub view BladePicture(blade: Blade) {
  <div class="blade-picture">
    // The picture counts in millimeters from where the blade goes in.
    <svg viewBox="-32 -17 64 35" aria-hidden="true">
      <path class="dough" d="M -32 5 Q 0 -5 32 5 V 18 H -32 Z"/>
      <path class="flour" d="M -32 5 Q 0 -5 32 5"/>
      <g transform="rotate({F64(90 - blade.angle) * blade.flap.sign}) translate(0 {blade.depth})">
        <path class="steel" d="M 0 0 L 1 -4 V -20 H -1 V -4 Z"/>
        <rect class="handle" x="-2.2" y="-50" width="4.4" height="31" rx="1.5"/>
      </g>
    </svg>
    <p>{advice(blade.depth, blade.angle)}</p>
  </div>
}

table advice(depth: Int, angle: Int) -> Str {
  1..=3 | _       => "A scratch like this stays fine, and does little to stop a burst."
  4..=6 | _       => "This opens a little, if no deeper cut takes the rise from it."
  _     | 20..=55 => "A deep, slanting cut leaves a flap, which lifts into a crisp ear."
  _     | _       => "A deep, steep cut blooms wide, and opens to both sides."
}

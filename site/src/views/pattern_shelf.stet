// The row of patterns to start from, and the way back to the baker's own design.
import icons { Icon }
import ../scoring/cuts { cuts_of }
import ../scoring/design { Design }
import ../scoring/footprint { footprint_of }
import ../scoring/patterns { Pattern }
import ../state/bench
import ./svg { svg_points }

pub view PatternShelf() {
  <section class="box">
    <h2>"Start from a classic"</h2>
    <div class="shelf">
      for pattern in Pattern.all {
        <button class="plain" on.click={bench.start_from(pattern)}>
          <Sketch design={pattern.design()}/>
          {pattern.label}
        </button>
      }
    </div>
    if bench.can_bring_back {
      <button on.click={bench.bring_back()}>
        <Icon name={icons.history}/>"Bring back my design"
      </button>
    }
  </section>
}

view Sketch(design: Design) {
  footprint = footprint_of(design)
  reach = footprint.half_width

  <svg viewBox="{-reach} {-reach} {2.0 * reach} {2.0 * reach}" aria-hidden="true">
    <ellipse rx={reach} ry={footprint.half_height}/>
    for i, cut in cuts_of(design) key i {
      <polyline points={svg_points(cut.path)} stroke-width={cut.blade.depth}/>
    }
  </svg>
}

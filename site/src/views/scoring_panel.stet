// The controls for the blade, the repeats and the dough.
import ../scoring/design { Angle, Blade, Copies, Depth, Dimension, Motif, Pairs, Shape, Side }
import ../scoring/guide
import ../state/bench
import ./blade_picture { BladePicture }
import ./choices { Choices, ProofChoices }
import ./pattern_shelf { PatternShelf }

pub view ScoringPanel() {
  <section class="box" class.editing={bench.selected is not none}>
    <header>
      if bench.selected is some(stroke) {
        <h2 id="style-title">{guide.numbers_of(bench.cuts, stroke)}</h2>
        <button class="small ghost" on.click={bench.remove_selected()}>"Remove"</button>
        <button class="small" on.click={bench.select(none)}>"Done"</button>
      } else {
        <h2 id="style-title">"Your next cut"</h2>
      }
    </header>
    <BladeControls blade={bench.style.blade}/>
    <RepeatControls/>
  </section>
  <section class="box">
    <Choices label="Loaf">
      for shape in Shape.all {
        <button aria-pressed={bench.design.shape == shape} on.click={bench.set_shape(shape)}>
          {shape.label}
        </button>
      }
    </Choices>
    for dimension in Dimension.all {
      if dimension.shape == bench.design.shape { <SizeField dimension={dimension}/> }
    }
    <ProofChoices pressed={bench.design.proofing} on.choose={bench.set_proofing(value)}/>
    <small class="muted">"A shorter proof leaves more rise for the oven."</small>
  </section>
  <PatternShelf/>
}

view BladeControls(blade: Blade) {
  <BladePicture blade={blade}/>
  <Slider
    label="Depth"
    unit=" mm"
    low={design.least_depth}
    high={design.most_depth}
    amount={blade.depth}
    on.slide={bench.restyle(it => it.blade.depth = value)}
  />
  <Slider
    label="Angle"
    unit="°"
    low={design.least_angle}
    high={design.most_angle}
    step={5}
    amount={blade.angle}
    on.slide={bench.restyle(it => it.blade.angle = value)}
  />
  <Choices label="Ear on">
    for side in Side.all {
      <button
        disabled={blade.is_upright()}
        aria-pressed={blade.flap == side and not blade.is_upright()}
        on.click={bench.restyle(it => it.blade.flap = side)}
      >
        "The {side.name}"
      </button>
    }
  </Choices>
}

view RepeatControls() {
  <Choices label="Cut as">
    for motif in Motif.all {
      <button
        aria-pressed={bench.style.motif == motif}
        on.click={bench.restyle(it => it.choose(motif))}
      >
        {motif.label}
      </button>
    }
  </Choices>
  if bench.style.motif != :line {
    <Slider
      label={if bench.style.motif == :leaf { "Veins" } else { "Grains" }}
      unit=" pairs"
      low={design.least_pairs}
      high={design.most_pairs}
      amount={bench.style.pairs}
      on.slide={bench.restyle(it => it.pairs = value)}
    />
  }
  <Slider
    label="Copies"
    unit=" ×"
    low={design.least_copies}
    high={design.most_copies}
    amount={bench.style.copies}
    on.slide={bench.restyle(it => it.copies = value)}
  />
}

view Slider(label: Str, unit: Str, low: Int, high: Int, amount: Int, on.slide: Int, step: Int = 1) {
  <div class="control">
    <span>{label}</span>
    <input
      type="range"
      aria-label={label}
      min={low}
      max={high}
      step={step}
      value={amount}
      on.input={on.slide(value)}
    />
    <output>"{amount}{unit}"</output>
  </div>
}

// An entry is taken once it's finished, since "125" would otherwise pass through 12. It's read as
// text, so that whatever is refused gets the same advice.
view SizeField(dimension: Dimension) {
  <div class="control size">
    <span>{dimension.label}</span>
    <input
      type="number"
      aria-label={dimension.label}
      min={dimension.least}
      max={dimension.most}
      value="{bench.design.sizes.get(dimension)}"
      on.change={bench.resize(dimension, value)}
    />
    <span>{dimension.range()}</span>
  </div>
}

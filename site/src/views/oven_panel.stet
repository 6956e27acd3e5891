// How the bake is going, and which cuts have had the rise.
import icons { Icon }
import extra/data_table
import ../baking/oven { Bake }
import ../baking/report { Bloom }
import ../state/baking
import ./board
import ./choices { ProofChoices }
import ./pictures
import ./strain_map { Legend }

pub view OvenPanel() {
  // This comes first and is always drawn, so that it keeps its place and the focus.
  <section class="box">
    <ProofChoices pressed={baking.proofing} on.choose={baking.show_proofing(value)}/>
  </section>
  if baking.bake is some(bake) {
    <Findings bake={bake} minute={baking.last_reading}/>
  } else {
    <section class="box"><h2>"Heating the oven…"</h2></section>
  }
  <BloomTable blooms={baking.bake.map(bake => report.blooms(bake, baking.last_reading))}/>
  <div class="takeaways">
    <a class="button" href="#guide"><Icon name={icons.list_ordered}/>"Cutting guide"</a>
    <button disabled={pictures.baked?.is_sharp != true} on.click={board.save_picture()}>
      <Icon name={icons.camera}/>"Save a picture"
    </button>
  </div>
}

view Findings(bake: Bake, minute: F64) {
  live verdict = report.verdict(bake, minute)
  live strain = report.strain_percent(bake, minute)

  <section class="box verdict" class.burst={report.burst_by(bake, minute) is not none}>
    <div role="status">
      <h2>{@verdict.title}</h2>
      <p>{@verdict.detail}</p>
    </div>
    <p id="strain">"Worst strain now: "<strong>"{@strain}%"</strong>" of the limit"</p>
    <div class="bar"><div style.width="{@strain}%"></div></div>
    <label>
      <input
        type="checkbox"
        role="switch"
        checked={baking.shows_mesh}
        on.change={baking.show_mesh(checked)}
      />
      "Show the crust's mesh"
    </label>
    if baking.shows_mesh { <Legend/> }
  </section>
}

// This shows nothing while there's no bake, but stays to keep its order for the next one.
view BloomTable(blooms: List<Bloom>?) {
  live columns = [
    data_table.column("first_seam", "Cuts", width: 94),
    data_table.column("width", "Widest", width: 72, numeric: true),
    data_table.column("ear", "Ear", width: 56, numeric: true),
    data_table.column("share", "Share", width: 64, numeric: true),
  ]
  live table = data_table.table(blooms, bloom => bloom.name, @columns, is_paged: false)

  if blooms is none { return }
  <section class="box">
    <h2>"Where the rise went"</h2>
    <data_table.Table
      table={@table}
      label="Where the rise went"
      empty="Nothing has opened."
      cards={false}
      class="blooms"
    >
      view cell(bloom, field) {
        match field {
          "width" => "{bloom.width.to_fixed(1)} mm"
          "ear" => if bloom.ear < 0.5 { "none" } else { "{bloom.ear.round()} mm" }
          "share" => <div>
            "{bloom.share.round()}%"<div class="bar"><div style.width="{bloom.share}%"></div></div>
          </div>
          else => <BloomName bloom={bloom}/>
        }
      }
    </data_table.Table>
  </section>
}

view BloomName(bloom: Bloom) {
  <button
    class="link"
    aria-label="Point out {bloom.name}"
    aria-pressed={baking.pointed_out == bloom.name}
    on.click={baking.toggle_pointing(bloom.name)}
  >
    {bloom.name}
  </button>
  <small>{bloom.kind}</small>
}

import site
import ./views/board { Board }

const config = site.Config {
  base: "./",
  wasm: ["site/src/baking/oven", "site/src/painting/painter"],
}

view Page() {
  <main>
    <h1>"Score the Rye Loaf"</h1>
    <Board/>
  </main>
}

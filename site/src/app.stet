import site
import ./page/stage { Stage }

const config = site.Config { wasm: ["site/src/picture/portrait"] }

view Page() {
  <main><Stage/></main>
}

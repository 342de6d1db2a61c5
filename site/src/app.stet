import site
import widgets/toasts
import widgets/tooltips
import ./page/cutting_table { CuttingTable }
import ./page/parts { Parts }
import ./page/rhythm_strip { RhythmStrip }
import ./page/stage { Stage }

const config = site.Config { wasm: ["site/src/picture/portrait"] }

view Page() {
  <main>
    <header class="masthead">
      <hgroup>
        <h1>"Outlines That Take a Breath"</h1>
        <p>"Draw flat outlines, and they swell into a cloth puppet."</p>
      </hgroup>
    </header>
    <CuttingTable/>
    <Stage/>
    <Parts/>
    <RhythmStrip/>
    <toasts.ToastList/>
    <tooltips.Tooltips/>
  </main>
}

import site
import widgets/dialog
import widgets/toasts
import widgets/tooltips
import ./page/cutting_table { CuttingTable }
import ./page/keys
import ./page/parts { Parts }
import ./page/rhythm_strip { RhythmStrip }
import ./page/stage { Stage }
import ./page/toolbar { Toolbar }

const config = site.Config { wasm: ["site/src/picture/portrait", "site/src/puppet/heavy"] }

view Page() {
  <main on.keydown={keys.press(event)}>
    <Toolbar/>
    <CuttingTable/>
    <Stage/>
    <Parts/>
    <RhythmStrip/>
    <dialog.ConfirmDialog/>
    <toasts.ToastList/>
    <tooltips.Tooltips/>
  </main>
}

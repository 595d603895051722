import widgets/toasts
import widgets/tooltips
import ./panel/panel { Panel }
import ./sheets/band_step { BandStep }
import ./sheets/field_book { FieldBook }
import ./sheets/findings { Findings }
import ./sheets/ranking_step { RankingStep }
import ./sheets/stake_steps { LoweringStep, WaterStep }
import ./spotlight

view Page() {
  <div class="page light" on.keydown.escape={spotlight.clear()}>
    <header class="masthead">
      <h1>"Stake readings to ice loss"</h1>
      <p>"A summer's melt, worked out step by step."</p>
    </header>
    <Panel/>
    <main>
      <Findings/>
      <FieldBook/>
      <LoweringStep/>
      <WaterStep/>
      <BandStep/>
      <RankingStep/>
    </main>
    <toasts.ToastList/>
    <tooltips.Tooltips/>
  </div>
}

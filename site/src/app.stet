import ./panel/panel { Panel }

view Page() {
  <div class="page light">
    <header class="masthead">
      <h1>"Stake readings to ice loss"</h1>
      <p>"A summer's melt, worked out step by step."</p>
    </header>
    <Panel/>
    <main></main>
  </div>
}

import site
import ./booth
import ./stage/stage
import ./views/channels
import ./views/filters

const config = site.Config { base: "./" }

view Page() {
  <main class="dark">
    <header class="top">
      <h1>"Sound for the School Play"</h1>
      <button on.click={booth.raise_curtain()}>"Raise the curtain"</button>
    </header>
    <div class="house"><stage.Stage/></div>
    <div class="desk"><channels.Channels/><filters.Filters/></div>
  </main>
}

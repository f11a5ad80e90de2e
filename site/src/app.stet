import widgets/toasts
import ./forecast_panel { ForecastPanel }
import ./game
import ./money { dollars }
import ./scene { Scene }
import ./shelves_panel { ShelvesPanel }

view Page() {
  <div class="page light">
    <header>
      <h1>"Everyone Wins Something"</h1>
      <p class="till">"In the till " <strong>{dollars(game.booth.cash)}</strong></p>
    </header>
    <main>
      <Scene/>
      <div class="panels">
        <ForecastPanel/>
        <section class="panel"><ShelvesPanel/></section>
      </div>
    </main>
    <toasts.ToastList/>
  </div>
}

import widgets/toasts
import ./game
import ./money { dollars }
import ./scene { Scene }

view Page() {
  <div class="page light">
    <header>
      <h1>"Everyone Wins Something"</h1>
      <p class="till">"In the till " <strong>{dollars(game.booth.cash)}</strong></p>
    </header>
    <main>
      <Scene/>
    </main>
    <toasts.ToastList/>
  </div>
}

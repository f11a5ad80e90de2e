import widgets/dialog
import widgets/tabs
import widgets/toasts
import ./crowd_panel { CrowdPanel }
import ./forecast_panel { ForecastPanel }
import ./game
import ./money { dollars }
import ./scene { Scene }
import ./shelves_panel { ShelvesPanel }
import ./today_panel { TodayPanel }
import ./trail_panel { TrailPanel }

view Page() {
  <div class="page light">
    <header>
      <h1>"Everyone Wins Something"</h1>
      <p class="till">"In the till " <strong>{dollars(game.booth.cash)}</strong></p>
    </header>
    <main>
      <Scene/>
      <div class="panels">
        <TodayPanel/>
        <ForecastPanel/>
        <Books/>
        <TrailPanel/>
      </div>
    </main>
    <dialog.ConfirmDialog/>
    <toasts.ToastList/>
  </div>
}

table Book | label: Str {
  shelves  | "Odds and stock"
  crowd    | "Price and crowd"
}

view Books() {
  var book = Book.shelves

  <section class="panel books">
    <tabs.Tabs
      id="books"
      aria-label="The booth's books"
      items={Book.all}
      selected={@book}
      on.select={@book = value}
    >
      view label(item) { {item.label} }
    </tabs.Tabs>
    <tabs.Panel id="books" class="book">
      match @book {
        :shelves => <ShelvesPanel/>
        :crowd => <CrowdPanel/>
      }
    </tabs.Panel>
  </section>
}

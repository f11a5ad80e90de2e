import icons { Icon }
import widgets/dialog
import widgets/tabs
import widgets/toasts
import ./challenges_panel { ChallengesPanel }
import ./clock
import ./crowd_panel { CrowdPanel }
import ./entry_panel { EntryPanel }
import ./forecast_panel { ForecastPanel }
import ./game
import ./help { Help }
import ./ledger_panel { LedgerPanel }
import ./money { dollars }
import ./scene { Scene }
import ./shelves_panel { ShelvesPanel }
import ./sound
import ./today_panel { TodayPanel }
import ./trail_panel { TrailPanel }

// A season is never thrown away without asking.
claim before game.start_over() { dialog.confirm returned true }

view Page() {
  <div class="page light">
    <Marquee/>
    <main>
      <Scene/>
      <div class="panels">
        <TodayPanel/>
        if game.entry is some(entry) { <EntryPanel entry={entry}/> }
        <ForecastPanel/>
        <Books/>
        <TrailPanel/>
      </div>
    </main>
    <dialog.ConfirmDialog/>
    <toasts.ToastList/>
  </div>
}

view Marquee() {
  var shows_help = false

  action show_help() {
    skip if running

    @shows_help = true
    await clock.wait_behind(() => await until not @shows_help)
  }

  <header>
    <h1>"Everyone Wins Something"</h1>
    <nav aria-label="Game">
      <button aria-pressed={sound.is_on} on.click={sound.toggle()}>
        <Icon name={if sound.is_on { icons.volume_2 } else { icons.volume_x }}/>
        <span>"Sound"</span>
      </button>
      <button on.click={show_help()}>
        <Icon name={icons.circle_question_mark}/><span>"How to play"</span>
      </button>
      <button on.click={await start_over()}>
        <Icon name={icons.rotate_ccw}/><span>"Start over"</span>
      </button>
    </nav>
    <p class="till">"In the till " <strong>{dollars(game.booth.cash)}</strong></p>
  </header>
  if @shows_help { <Help on.close={@shows_help = false}/> }
}

fn start_over() {
  is_sure = await clock.wait_behind(
    () => await dialog.confirm(
      "Start a new season?",
      detail: "Your board, your takings and your ledger will be gone.",
      accept: "Start again",
      is_destructive: true,
    )
  )

  if is_sure { game.start_over() }
}

table Book   | label: Str {
  shelves    | "Odds and stock"
  crowd      | "Price and crowd"
  ledger     | "Ledger"
  challenges | "Challenges"
}

view Books() {
  var book = Book.shelves

  <section class="panel books">
    <tabs.Tabs
      id="books"
      aria-label="The booth's books"
      items={Book.all}
      selected={@book}
      on.select={@book = value}
    >
      view label(item) { {item.label} }
    </tabs.Tabs>
    <tabs.Panel id="books" class="book">
      match @book {
        :shelves => <ShelvesPanel/>
        :crowd => <CrowdPanel/>
        :ledger => <LedgerPanel/>
        :challenges => <ChallengesPanel/>
      }
    </tabs.Panel>
  </section>
}

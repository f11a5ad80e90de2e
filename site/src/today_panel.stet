// Says what day it is, and has the buttons that move it along.
import icons { Icon }
import ./afternoon { Afternoon }
import ./clock
import ./game
import ./opening { OpenButton }
import ./prizes { Prize, names_of }
import ./room { Room }
import ./warnings

pub view TodayPanel() {
  <section id="today" class="panel today" aria-label="Today" tabindex="-1">
    <div class="line">
      <h2>"Day {game.season.day()} · {game.booth.venue().label}"</h2>
      if game.season.phase is :open(today) {
        <PauseButton is_stalled={today.is_stalled()}/>
      } else if game.is_morning {
        <OpenButton class="primary go"/>
      }
    </div>
    <div class="line">
      <p class="news">
        match game.season.phase {
          :morning => <Room longest={need_for(Prize.all)}><Prospects/></Room>
          :open(today) => <Progress today={today}/>
          :evening(_) => "The booth has closed for the day."
        }
      </p>
      if game.season.phase is :open(today) { <Controls is_stalled={today.is_stalled()}/> }
    </div>
  </section>
}

view Prospects() {
  live missing = game.booth.sold_out()

  if @missing.is_empty() {
    "{game.occasion.label} will bring {game.occasion.visitors(game.booth)} visitors."
  } else if game.booth.is_stuck() {
    <strong class="danger">{warnings.stuck}</strong>
  } else {
    <strong class="danger">{need_for(@missing)}</strong>
  }
}

fn need_for(prizes: [Prize]) -> Text {
  "You can't open until you have {names_of(prizes)} in stock."
}

view Progress(today: Afternoon) {
  "{today.served} of {today.line.size} have come by, and {today.turns_sold()} played."
}

view PauseButton(is_stalled: Bool) {
  <button
    class="primary go"
    autofocus
    disabled={is_stalled}
    on.click={clock.set_paused(not clock.is_paused)}
  >
    if clock.is_paused {
      <Icon name={icons.play}/>
      "Go on"
    } else {
      <Icon name={icons.pause}/>
      "Pause"
    }
  </button>
}

view Controls(is_stalled: Bool) {
  <fieldset class="controls" disabled={is_stalled}>
    <button class="pack-up" on.click={game.close()}>"Pack up now"</button>
    <button on.click={game.skip_ahead()}>"Skip"</button>
    <button aria-pressed={clock.is_fast} on.click={clock.toggle_speed()}>"Fast"</button>
  </fieldset>
}

// The buttons that lie over the picture in the morning, for changing a peg or a slot's prize.
import widgets/floating { Placement }
import widgets/menus
import ./board { Peg }
import ./board_art { PegArt }
import ./booth { Booth }
import ./challenges { Challenge }
import ./game
import ./layout { slots_bottom, slots_top }
import ./money { dollars, short_dollars }
import ./odds
import ./prize_art { PrizeIcon }
import ./prizes { Prize }

const centered = Placement { align: :center }

pub view Fittings(booth: Booth) {
  <button class="skip" on.click={Window.focus("today")}>"Skip past the pegs"</button>
  for slot in 0..booth.slots.size { <SlotButton booth={booth} slot={slot}/> }
  for row in 0..booth.board.rows() {
    for column in 0..=row { <PegButton booth={booth} row={row} column={column}/> }
  }
}

// Turns the picture's units into a percentage of its size.
fn percent(units: F64) -> F64 { 100.0 * units / layout.size }

view PegButton(booth: Booth, row: Int, column: Int) {
  live rows = booth.board.rows()
  live place = layout.peg_at(@rows, row, column)
  live width = min(layout.spacing(@rows) * 0.75, 64.0)
  live fitted = booth.board.pegs[row][column]

  <menus.Menu
    class="fitting peg-button"
    aria-label="Row {row + 1}, peg {column + 1}: {@fitted.label}"
    placement={centered}
    popup_class="fitting-menu"
    style.left="{percent(@place.x)}%"
    style.top="{percent(@place.y)}%"
    style.width="{percent(@width)}%"
    style.height="{percent(@width)}%"
  >
    view label() {}
    <Wanted/>
    for peg in Peg.all {
      <PegChoice booth={booth} row={row} column={column} peg={peg}/>
    }
  </menus.Menu>
}

view PegChoice(booth: Booth, row: Int, column: Int, peg: Peg) {
  live cost = booth.cost_to_fit(row, column, peg)
  live is_fitted = booth.board.pegs[row][column] == peg

  <menus.RadioItem
    checked={@is_fitted}
    aria-label={peg.label}
    aria-describedby={if game.entry is none { none } else { "preview-{peg.name}" }}
    disabled={@cost > booth.cash}
    on.click={game.prepare(:fit(row, column, peg))}
  >
    <svg class="peg-icon" viewBox="-36 -24 72 52" aria-hidden="true">
      <PegArt peg={peg} radius={10.0}/>
    </svg>
    <span class="choice">{peg.label} <small>{effect_of(peg)}</small></span>
    <span class="cost">
      if @is_fitted {
        "fitted"
      } else if @cost < 0 {
        "{short_dollars(-@cost)} back"
      } else {
        {short_dollars(@cost)}
      }
    </span>
    if game.entry is some(entry) {
      <Preview id="preview-{peg.name}" entry={entry} booth={booth.if_fitted(row, column, peg)}/>
    }
  </menus.RadioItem>
}

table effect_of(peg: Peg) -> Str {
  :left_ramp       => "All go left"
  :left_deflector  => "3 in 4 go left"
  :pin             => "Half go each way"
  :right_deflector => "3 in 4 go right"
  :right_ramp      => "All go right"
}

view SlotButton(booth: Booth, slot: Int) {
  live rows = booth.board.rows()
  live chance = odds.of_slot(booth, slot)

  <menus.Menu
    class="fitting"
    aria-label="Slot {slot + 1}: {booth.slots[slot].label}, odds {@chance.text()}"
    placement={centered}
    popup_class="fitting-menu"
    style.left="{percent(layout.slot_x(@rows, slot))}%"
    style.top="{percent((slots_top + slots_bottom) / 2.0)}%"
    style.width="{percent(layout.spacing(@rows) - 4.0)}%"
    style.height="{percent(slots_bottom - slots_top)}%"
  >
    view label() {}
    <p class="menu-title" aria-hidden="true">"Odds {@chance.text()}, or {@chance.in_words()}"</p>
    <Wanted/>
    for prize in Prize.all {
      <menus.RadioItem
        checked={booth.slots[slot] == prize}
        aria-label={prize.label}
        aria-describedby={if game.entry is none { none } else { "preview-{prize.name}" }}
        on.click={game.prepare(:offer(slot, prize))}
      >
        <PrizeIcon prize={prize}/>
        <span class="choice">
          {prize.label} <small>"Looks worth {dollars(prize.worth)}"</small>
        </span>
        <span class="cost">"{dollars(prize.cost)} each"</span>
        if game.entry is some(entry) {
          <Preview id="preview-{prize.name}" entry={entry} booth={booth.if_offered(slot, prize)}/>
        }
      </menus.RadioItem>
    }
  </menus.Menu>
}

// A menu may cover the entry's panel, so it repeats what's wanted.
view Wanted() {
  if game.entry is some(entry) {
    <p class="fractions wanted" aria-hidden="true">
      <b>"{entry.label} wants"</b>
      for want in entry.wants() { <span>"{want.prize.name} {want.chance.text()}"</span> }
    </p>
  }
}

// The odds that a choice would give the prizes that the entry names.
view Preview(entry: Challenge, booth: Booth, ...span) {
  <span class="fractions preview" ...>
    for want in entry.wants() {
      is_met = entry.standing(booth, want.prize) == :met
      <span class.met={is_met}>
        "{want.prize.name} " <b>{odds.of_prize(booth, want.prize).text()}</b>
        if is_met { " ✓" }
      </span>
    }
  </span>
}

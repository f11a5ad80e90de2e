# Everyone Wins Something

A game in a web page. You own a fairground marble board, and buy pegs and prizes so that the odds
tempt the crowd and a lucky afternoon can't empty your shelves. It's written in Stet, whose pages
are experimental, and it has been tried only in Chromium.

    stet run --watch    # serves it at http://127.0.0.1:8080, with Node 22.15 or later
    stet prove          # proves the claims
    stet test           # runs the tests, some of them in Chromium
    stet release        # writes the site to site/dist

## How to play

Each morning, pick a peg to fit a deflector or a ramp, and a slot to change its prize. Set the price
and stock the shelves, watching the forecast's average profit and chance of running out. Then open
the booth. Odds readers pay for a fair deal, bear chasers for a shot at the giant bear, and
followers play while a winner carries a prize past. Play on for more takings, or press Pack up now
while you're ahead. The clock waits while How to play or Start over's question is open, and is then
as you left it.

Takings buy more rows, and each row earns a pitch at a bigger fair. Make $400 in one afternoon at
the Grand Pier, without emptying a shelf, to win Best in Show. Along the way, enter the judge's
challenges for purses and rosettes. The game is saved in the browser as you go.

## Packing up early

**Pack up now** ends the afternoon there and then, and asks no question. It works whenever Skip
does, whether the clock is running, fast or paused.

- Nobody else steps up. Those who haven't come by, and anyone who's waiting at the counter, count as
  having found the booth shut.
- Marbles that are still falling have been paid for, so they land at once and win their prizes. They
  count as turns, and one of them can still empty a shelf.
- Packing up costs what it always does, and the entry and Best in Show are judged by the usual
  rules. Leaving early is no fault.
- If some visitors found the booth shut, the receipt is headed "You packed up early" where it would
  have been "The shelves held".

The forecast and "Stock for a lucky day" assume that you play on until a shelf is empty.

## Saving, and two windows

Every window shows the same season. Each has its own clock and its own Pause, and plays only an
afternoon that it opened or was told to go on with. If two are told to, each has to be paused.

One window's clock never undoes a press in another, such as Pack up now, Skip or Start over. A beat
that's saved over such a press is ignored, and the save is put right a tenth of a second later. For
that, the browser's storage has a second copy of the season, from the latest press, as
`season.pressed`. So a season takes twice the room, and there's enough for over 10,000 days.

There are two limits:

- **A browser that's killed can lose its latest saves,** up to a minute of them, and so come back
  with a day open that you had packed up. Closing it in the usual way loses nothing.
- If two windows are both pressed at the same instant, they agree on just one of the presses.

## The judge's challenges

The judge pays for exact odds that plain pegs can't make.

| Challenge | Opens at | Posted odds, exactly | Turns | Purse |
|-|-|-|-|-|
| Bear Hunt | Village Green | bear 3/64 | 15 | $20 |
| Fair Shares | Village Green | sticker, lollipop, duck and crown 1/4 each | 20 | $25 |
| Coronation | School Fête | crown 45/64 | 25 | $40 |
| Staircase | Market Square | duck 1/2, crown 1/4, robot 1/8 | 35 | $60 |
| Twins | Harbor Regatta | robot and bear 3/128 each | 45 | $90 |
| Duck Pond | County Fair | duck 13/16, bear 3/128 | 60 | $130 |
| Three-Way Tie | City Carnival | lollipop, duck and crown 21/64 each | 75 | $180 |
| One in a Million | Grand Pier | bear 1/1048576 | 90 | $250 |
| Full House | Grand Pier | sticker 1/16, lollipop 1/8, duck 1/4, crown 1/2, robot and bear 1/32 each | 100 | $300 |

- **Entering.** A challenge is open from its fair on, until it's won. In the morning you may enter
  one, switch or withdraw, for free. The entry is fixed once the booth opens, and carries over to
  later days and boards. The booth may open without meeting it.
- **Working on it.** The page shows each wanted fraction beside the posted one, and each choice in a
  peg's or a slot's menu shows what they would become. Prizes that aren't named can have any odds.
  The forecast gives the chance of winning, and has the purse in just the rehearsals that win it.
- **Judging.** At closing, the entry is won if the posted odds are exactly those wanted, at least
  that many turns were sold, and no shelf was emptied, even one that a runner refilled. Only the
  entry is judged, and the receipt gives each reason why it wasn't won.
- **The purse** goes into the till after packing up is paid for. It's part of the day's profit, but
  doesn't count towards Best in Show's $400.
- **Rosettes.** Each win hangs one on the booth until you start over. With all nine and Best in
  Show, in any order, you're Grand Champion.

An entry changes nothing about who plays, where marbles land, or what "Stock for a lucky day" buys.
A season that was saved before there were challenges plays on, with no entry and no rosettes.

## The rules, and what's proved

A marble is a numbered ticket, with one base-four digit for each row of pegs. The digit decides
which way it goes at that row's peg. An afternoon goes in beats, and in each one a marble may land
and a visitor may step up. These are proved for every board and booth:

- **The posted odds are exact.** A slot's fraction equals the share of all tickets that the pegs
  send there, and a prize's is the sum of its slots'.
- **They total one,** both by slot and by prize.
- **They govern every marble.** Each ticket is a draw of its own from all of the board's, and stays
  as it was drawn. A visitor's ticket has no say in whether they play. Each win is the prize in the
  slot that its player's ticket leads to, and no marble lands where the odds are zero. The pegs, the
  prizes and the price can't change once the booth is open.
- **A visitor gets one marble and one prize at most,** and each marble is paid for once. An
  afternoon is never wound back.
- **Each win removes one prize from stock,** and nothing else leaves a shelf while the booth is
  open. Only the runner adds to one, and neither a beat nor Skip sends for the runner.
- **Sales pause whenever a possible result couldn't be honored.** The booth accepts a sale exactly
  when, for each prize that can be won, it has one for this marble and one for every marble that's
  still falling. So there's always a prize for a marble that lands. A visitor who wants a turn waits
  at the counter until it can be sold, or until you pack up. Skip never gets stuck.
- **A morning's change loses nothing.** Fitting a peg, offering a prize, stocking a shelf, setting
  the price or adding a row changes just that and the till. The till, the stock and the pegs are
  together worth what they were, less the price of a new row. The booth refuses one of these only
  if the till can't pay, for a row past the tenth, or for a row that would leave it worth less than
  a sticker.
- **"Stock for a lucky day" leaves a booth that can open,** if the till and the stock would pay for
  one of each prize that can be won, and otherwise changes nothing. It's never refused, changes only
  the stock and the till, and leaves the two together worth what they were.
- **The owner can always afford a prize to open with.** No purchase, fee or lucky afternoon leaves
  the till, the stock and the pegs worth less than the cheapest prize, unless the save that was
  loaded already was. That a booth can open and grow from there is only tested.
- **The money adds up.** The till is never overdrawn. Through an afternoon, the cash and the stock
  change in value by just the profit that the accounts show, and the day can't close while anyone is
  owed a prize.
- **Packing up early cheats nobody.** An afternoon can be closed at any beat. Nobody else is then
  served or charged, and each marble that was falling wins its player a prize. If one of those takes
  the last of a prize, there's no purse. The day is packed up, judged and written in the ledger just
  once, by the same rules as any other.
- **A late beat can't reopen the day.** A window that's showing the receipt takes in no save in
  which that afternoon is open, and one that's still playing it takes in the receipt. An ordinary
  beat that was played just as the day was packed up is still known to be out of date the next
  morning, and so is one that was played just as the season was started over.
- **One day leads to the next.** The afternoon begins with the morning's booth. Closing adds one
  line to the ledger, which has that afternoon's accounts, turns, missed visitors and emptied
  shelves, and earlier lines never change. The next morning has the till, the stock and the pegs
  just as they were packed up, and any purse. So the owner gains just the ledger's profit.
- **A purse is paid exactly when its challenge is won.** Closing pays the entry's purse if its odds
  are exactly those wanted, enough turns were sold and no shelf was emptied, and otherwise pays
  nothing. The whole purse goes in after packing up is paid for, and the ledger's line has both the
  purse and the win.
- **No challenge is won twice in a season,** so no purse is paid twice.
- **Entering is free, and changes only the entry.** It's accepted exactly in the morning, for a
  challenge whose fair has been reached and that hasn't been won, or to withdraw. Nothing else
  changes the entry, except that the morning after a win has none.
- **A purse has no say in Best in Show,** which takes the Grand Pier, $400 without the purse, and no
  emptied shelf. The owner is Grand Champion exactly when the ledger has such a day and all nine
  wins.

The proofs cover the game's rules, and not the page that shows and saves the season. They take the
tables of pegs, prizes, venues and challenges as given, and don't rule out a crash. Start over
replaces the season at any time, and is proved only to ask first.

A save is checked whenever it's read. If its till, stock, marbles and accounts don't agree, or it
has a purse that wasn't won, the page says so and starts a new season. The old text is kept in the
browser's storage as `season.unread`. The check can miss a careful forgery, or a change to the
ledger's older lines or to what the day's crowd will pay. It depends on what prizes cost and on what
the judge wants and pays, so `stet check` stops a change to those tables until the old saves have
been provided for.

These are only tested:

- That the random draws are even, on every size of board.
- That the clock and Skip give the same afternoon, play on to the last visitor or to an empty shelf,
  and never close the booth with a visitor still to come.
- That a shelf which was bare all day doesn't count as emptied, and so can't cost you a purse or
  Best in Show. It's proved that a shelf counts if a win takes its last prize, and only if it has
  been bare.
- The forecast. It's an estimate from 500 rehearsals of the same code that runs the real afternoon,
  so a chance near 50% can be out by four points or so. Tests compare it with the binomial formula
  and with sums done by hand, and check which rehearsals get the purse.
- That an entry changes neither the afternoon nor the suggested stock, that each challenge can be
  won at the fair where it opens, and whether odds that miss are called too high or too low.
- Who comes on each day, what they will pay, and which winners they see.
- How safe the suggested stock is. On drawn booths, it doesn't raise the chance of running out by
  more than the forecast's own error, and no rival stock that's tried is over five points safer. On
  small cases, its search is compared with trying every stock.
- The shortfalls that the button reports, and that a second press changes nothing.
- How many prizes the runner brings, the figures in the tables, and that a season can be won.
- When Pack up now can be pressed, the receipt's heading, and that a double click on "Open the
  booth" leaves it open. A day that's cut short is also compared with one to which nobody else was
  coming, played beat by beat.
- The clock, all that the page draws, and its saving. Page tests read back the odds, shelves, till,
  forecast, receipts, ledger, challenges, menus and rosettes, and try reloads, two tabs, damaged
  saves and a phone's width.
- That two windows end up agreeing, and that no late beat undoes Skip, the runner or later presses.
  The tests give each window its own copy of the storage, and hold its saves back.
- That the clock waits behind a dialog, that a refused count keeps the booth shut, and that a second
  press on "Open the booth" can't end the afternoon. Where Skip comes up is measured at 10 widths,
  and that the stock table stays still at 18, from 320 to 1920.
- That old saves still load. Four from before the challenges, in site/src/golden, have to go on
  being read. `stet check` couldn't prove it of every old save, so that was vouched for by hand:
  with no entry, win or purse, each new claim holds.

The notes that a marble plays are tested, but nobody has listened to them.

## Where the brief was silent

- With few of a prize left, sales wait until a marble lands. The booth doesn't peek at where the
  falling ones will go. Waiting loses no visitors.
- A prize that no marble can reach needs no stock.
- When a shelf is empty the clock stops. Send a runner, at twice the prizes' cost, or pack up early.
  The forecast assumes that you pack up then.
- "Running out" means that a shelf reached zero, even on the day's last marble.
- Stock and pegs go back for what they cost, but rows don't. Packing up costs 5% of the stock that's
  left, or all of the till if that's less, so overstocking isn't free.
- A lucky day's stock has one of each prize that can be won, and spares for four standard deviations
  more wins than the average of 200 trial afternoons. Their crowds aren't the forecast's.
- When the till and the stock can't pay for that, the button buys the stock that outlasts the most
  of 400 such trials, giving up cheap spares for a dear prize where that's safer. If none outlasts
  more than 2% of them, it buys the one that sells the most turns before a shelf is emptied. No
  shelf gets more than a lucky day's, and profit has no say. The stock that's there stays if it
  outlasts more of the trials.
- That's only about the safest stock, and the aim is within five points. The trials are a sample.
  And a thin shelf slows the sales, which changes how many followers play, but the search allows for
  that only on the rarest prize's shelf. In one run of 2,400 drawn booths, most on a holiday, a far
  slower search beat it by over four points on just one, and there by nine.
- If the money can't buy one of each prize that can be won, the button changes nothing. Whenever
  the money falls short, of opening or of a lucky day, the page says by how much.
- The board, the stock and the price are fixed once the booth opens. So if a click or a tap on "Open
  the booth" gets a typed count refused, it stays morning, and the next press opens the booth.
- Pause takes the place of "Open the booth", so a second press on that spot only pauses.
- Changing a count doesn't move the stock table, since the lines above it keep room for their
  longest wording. On a wide page, toasts come up over the picture, clear of the table.
- A rosette goes up at closing. The entry stays on the page for that evening, so that the forecast
  beside the receipt is still the morning's.
- The forecast says that the odds can't win only when they aren't those wanted. If they're met but
  no rehearsal wins, as at too high a price, it says "<1%".
- The booth can't go bankrupt. A row is refused if it would leave nothing to buy a prize with. If an
  older save is already worth less than a sticker, the page says that the season can't go on, and
  keeps it until the player starts over.

## The code

It's all in site/src. The rules have no vars or views: `board`, `booth`, `odds`, `crowd`,
`afternoon`, `judge`, `season`, `memory`, `forecast`, `stocking` and `spares`, with the tables in
`prizes`, `venues` and `challenges`. `game` holds the saved season, and `clock` plays it in time.
`scene` puts the picture together, and the `_panel` files are what's beside it.

The page uses Stet's look, icons, menus, tabs, dialogs, toasts and data table. The receipt and the
sold-out card aren't dialogs, since those are modal, and these should leave the shelves, the
forecast and the ledger in reach.

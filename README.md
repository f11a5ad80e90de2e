# Everyone Wins Something

This is a game in a web page, in which you own a fairground marble board. A visitor pays for a turn,
a marble rattles down through the pegs into a slot, and the visitor wins that slot's prize. You buy
pegs and prizes so that the odds tempt the crowd and a lucky afternoon can't empty your shelves.

Takings buy more rows of pegs, and each row earns a pitch at a bigger fair. The aim is to reach the
Grand Pier and win Best in Show, and along the way to win the judge's nine challenges.

## Starting it

The game is written in Stet, whose pages are experimental, and it has been tried only in Chromium.
Run these from the project's top folder.

    stet run --watch    # serves it at http://127.0.0.1:8080, with Node 22.15 or later
    stet prove          # proves the claims
    stet test           # runs the tests, some of them in Chromium
    stet release        # writes the site to site/dist

## Playing a day

In the **morning** you set up the booth. Pick a peg to fit a deflector or a ramp, and a slot to
change its prize. Set the price and stock the shelves, watching the forecast. In the **afternoon**
the booth is open, and the visitors come by. In the **evening** a receipt adds up the day, which
goes in the ledger. A run of days is a season, and it's saved in the browser as you go.

Here is a first morning. If you've played before, press Start over to follow along.

| What you do | In the till | The bear's odds | Average profit | Chance of running out |
|-|-|-|-|-|
| Open the page, on a day with 40 visitors. | $30.00 | 1/16 | $23.97 | 51% |
| Pick the top peg, and choose Left deflector. | $26.00 | 1/32 | $21.70 | 13% |
| Press + beside the giant bears, to have 3. | $6.00 | 1/32 | $21.68 | 7% |

The deflector steers marbles away from the bear, so you give up a little profit for far less risk.
Now press Open the booth, and watch the marbles fall or press Skip. Every afternoon has luck of its
own, so your receipt won't match the forecast. Press Next morning to go on to day 2.

## What is proved, and what is only tested

Each rule below is marked as one or the other. A **proved** rule holds for every board, booth and
crowd, and a rule that's **only tested** has held in the cases that the tests try.

In short, it's proved that the posted odds are exact and govern every marble, that every marble's
prize can be honored, that no cent goes astray, and that a purse is paid exactly when it's won. The
evenness of the luck, the crowd's tastes, the forecast and the safety of the suggested stock are
only tested.

The proofs cover the game's rules, and not the page that shows, times and saves the season. They
don't rule out a crash. They take the packing fee's 5% and the tables of pegs, prizes, fairs and
challenges as given, so those figures are only tested.

## The rules

### Marbles and odds

A marble is a numbered ticket, with one base-four digit for each row of pegs. The digit decides
which way it goes at that row's peg.

These are proved:

- **The posted odds are exact, and total one,** both by slot and by prize. A slot's fraction equals
  the share of all tickets that the pegs send there, and a prize's is the sum of its slots'.
- **They govern every marble.** Each ticket is a draw of its own from all of the board's, and stays
  as it was drawn. A visitor's ticket has no say in whether they play. Each win is the prize in the
  slot that its player's ticket leads to, and no marble lands where the odds are zero.

It's only tested that the random draws are even, on every size of board.

### Setting up the booth

These are proved:

- **A change loses nothing.** Fitting a peg, offering a prize, stocking a shelf, setting the price
  or adding a row changes just that and the till. Stock and pegs go back for what they cost, but
  rows don't. So the till, the stock and the pegs are together worth what they were, less the price
  of a new row.
- **A change is refused for just three reasons.** The till can't pay, or it's a row past the tenth,
  or it's a row that would leave the booth worth less than a sticker, which is the cheapest prize.
- **The booth opens only with one of each prize that can be won.** A prize that no marble can reach
  needs no stock. Once it's open, none of these changes can be made.
- **The booth can't go bankrupt.** No purchase, fee or lucky afternoon leaves it worth less than a
  sticker, unless the save that was loaded already was.

These are only tested:

- A booth that's worth just a sticker can open and grow from there, and a season can be won.
- If a save is worth less than that, the page says that the season can't go on, and keeps it until
  you start over.

### The forecast

The forecast is an estimate from 500 rehearsals of the same code that runs the real afternoon, so a
chance near 50% can be out by four points or so. It's only tested, against the binomial formula and
sums done by hand.

- "Running out" means that a shelf reached zero, even on the day's last marble.
- The forecast, like "Stock for a lucky day", assumes that you play on until a shelf is empty, and
  then pack up.
- A chance of running out is amber above 5%, and red above 20%.
- If you've entered a challenge, the forecast gives the chance of winning it, and has the purse in
  just the rehearsals that win. It says that the odds can't win only when they aren't those wanted.
  If they're met but no rehearsal wins, as at too high a price, it says "<1%".
- The forecast beside the receipt is still the morning's.

### Stock for a lucky day

It's proved that this button leaves a booth that can open, if the till and the stock would pay for
one of each prize that can be won, and that otherwise it changes nothing. It's never refused,
changes only the stock and the till, and leaves the two together worth what they were.

These are only tested:

- A lucky day's stock has one of each prize that can be won, and spares for four standard deviations
  more wins than the average of 200 trial afternoons. Their crowds aren't the forecast's.
- When the till and the stock can't pay for that, the button buys the stock that outlasts the most
  of 400 such trials, giving up cheap spares for a dear prize where that's safer. If none outlasts
  more than 2% of them, it buys the one that sells the most turns before a shelf is emptied. No
  shelf gets more than a lucky day's, and profit has no say. The stock that's there stays if it
  outlasts more of the trials. On small cases, this search is compared with trying every stock.
- Whenever the money falls short, of opening or of a lucky day, the page says by how much.
- A second press changes nothing.
- On drawn booths, the button doesn't raise the chance of running out by more than the forecast's
  own error, and no rival stock that's tried is over five points safer.

So what it buys is only about the safest stock, and the aim is to be within five points. The trials
are a sample. A thin shelf also slows the sales, which changes how many followers play, and the
search allows for that only on the rarest prize's shelf. Of 2,400 drawn booths, most on a holiday, a
far slower search beat it by over four points on just one, and there by nine.

### The afternoon

An afternoon goes in beats, and in each one a marble may land and a visitor may step up. Odds
readers pay for a fair deal, bear chasers pay for a shot at the giant bear, and followers play while
a winner carries a prize past.

These are proved:

- **A visitor gets one marble and one prize at most,** and each marble is paid for once. An
  afternoon is never wound back.
- **Each win removes one prize from stock,** and nothing else leaves a shelf while the booth is
  open. Only the runner adds to one, at twice the prizes' cost, and neither a beat nor Skip sends
  for the runner.
- **Sales pause whenever a possible result couldn't be honored.** The booth accepts a sale exactly
  when, for each prize that can be won, it has one for this marble and one for every marble that's
  still falling. It doesn't peek at where those will go. So there's always a prize for a marble that
  lands.
- **Waiting loses no visitors.** One who wants a turn waits at the counter until it can be sold, or
  until you pack up. Skip never gets stuck.
- **A shelf counts as emptied** if a win takes its last prize, and only if it has been bare.

These are only tested:

- The tests check who comes on each day, what they will pay, and which winners they see.
- The clock and Skip give the same afternoon. They play on to the last visitor or to an empty shelf,
  and never close the booth with a visitor still to come.
- At an empty shelf, you can send the runner or pack up early. The runner brings as many as would be
  won if two in three of the remaining visitors played, or as many as the till can pay for.
- A shelf that was bare all day doesn't count as emptied, and so can't cost you a purse or Best in
  Show.
- The clock waits while How to play or Start over's question is open, and is then as you left it.
  Fast lasts from day to day, but a reload turns it off and pauses the afternoon.

### Packing up

The day closes after its last visitor, or when you press Pack up now to stop while you're ahead.

These are proved:

- **Packing up costs 5% of the stock that's left,** or all of the till if that's less, so
  overstocking isn't free.
- **Packing up early cheats nobody.** It can be done at any beat, and nobody else is then served or
  charged. Those who haven't come by, and anyone who's waiting at the counter, count as having found
  the booth shut. Marbles that are still falling have been paid for, so they land at once and win
  their prizes. They count as turns, and one of them can still empty a shelf and so lose a purse.
- **Leaving early is no fault.** Every day is packed up, judged and written in the ledger just once,
  and by the same rules.
- **The money adds up.** The till is never overdrawn. Through an afternoon, the cash and the stock
  change in value by just the profit that the accounts show, and the day can't close while anyone is
  owed a prize.
- **One day leads to the next.** The afternoon begins with the morning's booth. Its line in the
  ledger has its accounts, turns, missed visitors and emptied shelves, and earlier lines never
  change. The next morning has the till, the stock and the pegs just as they were packed up, and any
  purse. So you gain just the ledger's profit.

These are only tested:

- Pack up now asks no question. It works whenever Skip does, whether the clock is running, fast or
  paused.
- A day that's cut short goes as if nobody else had been coming.
- If some visitors found the booth shut, the receipt is headed "You packed up early" where it would
  have been "The shelves held".

### Challenges and Best in Show

The judge pays a purse for exact odds that plain pegs can't make. The challenge that you're trying
for is your entry. Prizes that it doesn't name can have any odds.

| Challenge | Opens at | Posted odds, exactly | Turns | Purse |
|-|-|-|-|-|
| Bear Hunt | Village Green | bear 3/64 | 15 | $20 |
| Fair Shares | Village Green | sticker, lollipop, duck and crown 1/4 each | 20 | $25 |
| Coronation | School Fête | crown 45/64 | 25 | $40 |
| Staircase | Market Square | duck 1/2, crown 1/4, robot 1/8 | 35 | $60 |
| Twins | Harbor Regatta | robot and bear 3/128 each | 45 | $90 |
| Duck Pond | County Fair | duck 13/16, bear 3/128 | 60 | $130 |
| Three-Way Tie | City Carnival | lollipop, duck and crown 21/64 each | 75 | $180 |
| One in a Million | Grand Pier | bear 1/1048576 | 90 | $250 |
| Full House | Grand Pier | sticker 1/16, lollipop 1/8, duck 1/4, crown 1/2, robot and bear 1/32 each | 100 | $300 |

These are proved:

- **Entering is free, and changes only the entry.** You can enter, switch or withdraw only in the
  morning, and a challenge can be entered from its fair on, until it's won. Nothing else changes the
  entry, so it carries over to later days and boards, except that the morning after a win has none.
  The booth may open without meeting it.
- **A purse is paid exactly when its challenge is won.** Only the entry is judged, at closing. It's
  won if the posted odds are exactly those wanted, at least that many turns were sold, and no shelf
  was emptied, even one that a runner refilled. The whole purse goes into the till after packing up
  is paid for. It's part of the day's profit, and the ledger's line has both the purse and the win.
- **No challenge is won twice in a season,** so no purse is paid twice.
- **Best in Show** takes an afternoon at the Grand Pier that empties no shelf, and makes $400
  without counting any purse.
- **You're Grand Champion** exactly when the ledger has Best in Show and all nine wins, in any
  order.

These are only tested:

- Each challenge can be won at the fair where it opens.
- An entry changes nothing about who plays, where marbles land or what "Stock for a lucky day" buys.
- The page shows each wanted fraction beside the posted one, and says if it's too high or too low.
  Each choice in a peg's or a slot's menu shows what those fractions would become.
- The receipt gives each reason why the entry wasn't won.
- Each win hangs a rosette on the booth, from closing until you start over. The entry stays on the
  page for that evening.

### Saving

It's proved that Start over asks first. These are only tested:

- Start over replaces the season, at any time of day.
- A save is checked whenever it's read. If its till, stock, marbles and accounts don't agree, or it
  has a purse that wasn't won, the page says so and starts a new season. The old text is kept in the
  browser's storage as `season.unread`.
- Older saves still load, and one from before the challenges plays on with no entry and no rosettes.
  The four in site/src/golden have to go on being read. `stet check` couldn't prove that every old
  save is read as it was, so that's vouched for by hand in saved/.

Saving has these limits:

- **A browser that's killed can lose its latest saves,** up to a minute of them, and so come back
  with a day open that you had packed up. Closing it in the usual way loses nothing.
- The browser has room for over 10,000 days.
- The check on a save can miss a careful forgery, or a change to the ledger's older lines or to what
  the day's crowd will pay. It depends on what prizes cost and on what the judge wants and pays, so
  `stet check` stops a change to those tables until the old saves have been provided for.

### Two windows

Every window shows the same season. One window's clock can save a beat just after a press in
another, and such a late beat mustn't undo the press.

It's proved that **a late beat can't reopen the day.** A window that's showing the receipt takes in
no save in which that afternoon is open, and one that's still playing it takes in the receipt. An
ordinary beat that was played just as the day was packed up is still known to be out of date the
next morning, and so is one that was played just as the season was started over.

These are only tested, partly by giving each window its own storage and holding its saves back:

- Each window has its own clock and its own Pause, and plays only an afternoon that it opened or was
  told to go on with. If two are told to, each has to be paused.
- The windows end up agreeing, and no late beat undoes Skip, the runner or any later press. The beat
  is ignored, and the save is put right a tenth of a second later.
- For that, the browser's storage has a second copy of the season from the latest press, as
  `season.pressed`, so a season takes twice the room. It still loads if that copy is lost or
  damaged.

If two windows are both pressed at the same instant, they agree on just one of the presses.

### The page

Tests read back the odds, shelves, till, forecast, receipts, ledger, challenges, menus and rosettes,
and try reloads and a phone's width. The notes that a marble plays are tested, but nobody has
listened to them. These are only tested too:

- If a click or a tap on "Open the booth" gets a typed count refused, it stays morning, and the next
  press opens the booth.
- Pause takes the place of "Open the booth", so a double click leaves the booth open, and a second
  press on that spot can only pause. That's measured at 12 widths, from 320 to 1920.
- Changing a count doesn't move the stock table, since the lines above it keep room for their
  longest wording. That's measured at 18 widths. On a wide page, toasts come up over the picture,
  clear of the table.

## The code

It's all in site/src. Each name below is a .stet file, whose styles and tests are beside it under
the same name.

| Files | What they hold |
|-|-|
| `prizes`, `venues`, `challenges` | The tables of prizes, fairs and challenges |
| `board`, `booth`, `odds`, `crowd`, `afternoon`, `judge`, `season` | The rules and their claims, with no vars or views |
| `forecast`, `stocking`, `spares` | The forecast, and the search behind "Stock for a lucky day" |
| `saving`, `memory` | The saved season, and how windows keep in step |
| `game`, `warnings` | What the owner can do, and the words for when it's refused |
| `clock`, `sound`, `tune` | The afternoon in real time, and its notes |
| `app`, `help`, `opening`, the `_panel` files | The page's frame, How to play, "Open the booth" and the panels |
| `scene`, `layout`, `marbles`, `midway`, `rosettes`, the `_art` files | The picture |
| `fittings`, `notices` | The menus, the sold-out card and the receipt, which lie over the picture |
| `money`, `amount`, `columns`, `room` | Small parts that the views share |

Four subjects cross several files, and have tests of their own in saves.tests, windows.tests,
packing_up.tests and steady_table.tests. What tests share is in helpers/: made-up `booths` and
`crowds`, the `moves` of a season, `starts` that open the page on a save, `steps` on the page, and
reading the `receipt`.

Spec functions such as `Booth.worth`, `Booth.assets` and `Accounts.balance`, and slow models such as
`merit_by_hand`, repeat the code's sums on purpose. Keep them apart from the code that they check.

The page uses Stet's look, icons, menus, tabs, dialogs, toasts and data table. The receipt and the
sold-out card aren't dialogs, since those are modal, and these should leave the shelves, the
forecast and the ledger in reach.

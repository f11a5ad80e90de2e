# Reviews

## 2027-01-09, at 9d74e22

### Bug: Pack up now can be undone by another window's clock

It's rare, and needs the game in two windows that are both on screen.

- **Input.** Open the page in two windows. In the first, set up the ticket's hunting booth, open it
  and press Fast. Leave the second's clock stopped. Once 15 turns are sold, press Pack up now in the
  second, just as the first plays a beat.
- **Right answer.** The day ends in both windows, with the purse paid and one line in the ledger.
  The ticket says that the button "ends the afternoon there and then. Nobody else steps up", and
  that a second tab shows the same receipt and till.
- **What it did.** The second window drew the receipt, with "You won Bear Hunt!", the $20.00 purse
  and a till of $85.11. Within half a second the receipt was gone, the till had $67.00, the ledger
  was empty and the booth was open again. It went on selling, to 25 turns when I last looked, so the
  purse that had been won was at risk again. Nothing said why.
- **How often.** This was the built site in Chromium. With mouse clicks at random moments and the
  CPU slowed four times, it happened in 2 of 30 tries there, and in 3 of 130 at the Grand Pier. At
  full speed it happened in 6 of 150 presses that were timed to within 25 ms of a beat, and in none
  of 480 at random moments.

### For the owner to decide

- On a phone, Skip appears where "Open the booth" was. A second tap 0.6 s after the first skips the
  afternoon, and with it the chance to pack up while ahead. Taps up to 0.4 s apart are safe.
- The sold-out card disables Pause, so the clock runs as soon as the runner has been. Packing up
  "before the next visitor", as in the ticket's case 4, has to be done within one beat, unless the
  clock was paused before the card came up.

### Tried, and found right

- 371 days in Chromium on drawn boards, with runners, Skip, reloads and packing up, 218 of them with
  marbles falling. The odds, stock, till, profit, purse and heading all matched a separate model.
- "Stock for a lucky day" on 15,000 drawn booths with ample money, where the risk was 4% at worst.
  On 668 ten-row booths with all six prizes, it took 0.2 s at most, lost no cent, and a second press
  changed nothing.
- Double clicks and taps on "Open the booth" at 390 and 1280 wide, also on a slowed CPU.
- Starting over or opening the booth in one window, while the other had a menu open or marbles
  falling.
- Odd text in a stock field, a count that's typed but not entered, damaged saves, full storage, and
  a ledger of 5,000 days with a crowd of 234.

### What's called proved

Each of these slips left all 189 claims proved, and failed the tests. README.md now says that those
parts are only tested, and that two windows can overwrite each other.

- `Afternoon.is_over` saying yes with one visitor still to come. The claims about when the clock and
  Skip close the day use that same function.
- `Afternoon.land` recording the robots' shelf as emptied at a booth that never offered or stocked
  one. That would deny a purse or Best in Show. The claims ask only that such a shelf is bare.

## 2027-01-09, at f2aeb13

A second look at the same code. The bug above is still open.

### Bug: repeated clicks on an empty shelf's + miss, or buy another prize

It's minor, since stock goes back for what it cost, but it comes up in ordinary play.

- **Input.** In a new season, in a window of 1280 by 800, put the tin robot in slot 2. Then click
  the robot's + five times, without moving the mouse.
- **Right answer.** 5 robots, the same 4 crowns and $0.00 in the till, since each click was aimed at
  a $6.00 robot. That's what happens at 1366 by 768.
- **What it did.** The table jumped up 21 pixels at the first click, and only 1 robot was bought.
  With the mouse in the middle of the button, the other four clicks did nothing. With it 6 pixels
  lower they bought crowns: 4 for $8.00 when they were 0.7 s apart, and 2 when 0.2 s apart. It's the
  same at 1440 by 900 and 1920 by 1080, all on the built site in Chromium.
- **Also.** From the same start at 1280 by 800, type 3 as the robots' stock, and without pressing
  Enter click the middle of "Stock for a lucky day". The 3 robots are bought, but the click is lost,
  and nothing says so. It should give 9 robots and 1 bear, as a second click does.

### For the owner to decide

- The clock runs on behind How to play, where Pause and Pack up now can't be reached. I opened it
  with 2 of 40 visitors served, and 25 s later the day had closed.
- On the first morning, type 5 as the bears' stock and click "Open the booth" without pressing
  Enter. A toast says that the till can't pay, but the booth opens anyway, fixed at 2 bears.
- A browser that's killed can lose its latest saves. Killed 2 s after Pack up now, it came back
  with that afternoon open again. Closing and reopening it normally lost nothing.

### Tried, and found right

- 400 forecasts, read from the page, against a separate model with crowds of its own. Neither figure
  was biased, and 393 risks were within four points. The worst said 60% for about 54%.
- "Stock for a lucky day" on 200 drawn booths with $200 or less in the till. By that model, it never
  raised the risk by as much as a point.
- Winning all nine challenges on ten rows, from prepared saves, so buying rows early locks none out.
  Best in Show then made the owner Grand Champion.
- A tap on each of the 66 pegs and slots of a ten-row board, at 390 and 320 wide. Menus in dark mode
  and on a phone held sideways, and the price and the stock by keyboard.
- Going Back to the page, and waking a frozen tab, after another tab had played on. With storage
  blocked, the game plays and says that it can't save.
- The 112 tests that `stet test --js` can run as JavaScript, which the gate runs only natively.

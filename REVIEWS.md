# Reviews

## 2027-01-09, at 9d74e22

### Bug: Pack up now can be undone by another window's clock

It's rare, and needs the game in two windows that are both on screen.

- **Input.** Open the page in two windows. In the first, set up the ticket's hunting booth, open it
  and press Fast. Leave the second's clock stopped. Once 15 turns are sold, press Pack up now in the
  second, just as the first plays a beat.
- **Right answer.** The day ends in both windows, with the purse paid and one line in the ledger.
  The ticket says that the button "ends the afternoon there and then. Nobody else steps up", and
  that a second tab shows the same receipt and till.
- **What it did.** The second window drew the receipt, with "You won Bear Hunt!", the $20.00 purse
  and a till of $85.11. Within half a second the receipt was gone, the till had $67.00, the ledger
  was empty and the booth was open again. It went on selling, to 25 turns when I last looked, so the
  purse that had been won was at risk again. Nothing said why.
- **How often.** This was the built site in Chromium. With mouse clicks at random moments and the
  CPU slowed four times, it happened in 2 of 30 tries there, and in 3 of 130 at the Grand Pier. At
  full speed it happened in 6 of 150 presses that were timed to within 25 ms of a beat, and in none
  of 480 at random moments.

### For the owner to decide

- On a phone, Skip appears where "Open the booth" was. A second tap 0.6 s after the first skips the
  afternoon, and with it the chance to pack up while ahead. Taps up to 0.4 s apart are safe.
- The sold-out card disables Pause, so the clock runs as soon as the runner has been. Packing up
  "before the next visitor", as in the ticket's case 4, has to be done within one beat, unless the
  clock was paused before the card came up.

### Tried, and found right

- 371 days in Chromium on drawn boards, with runners, Skip, reloads and packing up, 218 of them with
  marbles falling. The odds, stock, till, profit, purse and heading all matched a separate model.
- "Stock for a lucky day" on 15,000 drawn booths with ample money, where the risk was 4% at worst.
  On 668 ten-row booths with all six prizes, it took 0.2 s at most, lost no cent, and a second press
  changed nothing.
- Double clicks and taps on "Open the booth" at 390 and 1280 wide, also on a slowed CPU.
- Starting over or opening the booth in one window, while the other had a menu open or marbles
  falling.
- Odd text in a stock field, a count that's typed but not entered, damaged saves, full storage, and
  a ledger of 5,000 days with a crowd of 234.

### What's called proved

Each of these slips left all 189 claims proved, and failed the tests. README.md now says that those
parts are only tested, and that two windows can overwrite each other.

- `Afternoon.is_over` saying yes with one visitor still to come. The claims about when the clock and
  Skip close the day use that same function.
- `Afternoon.land` recording the robots' shelf as emptied at a booth that never offered or stocked
  one. That would deny a purse or Best in Show. The claims ask only that such a shelf is bare.

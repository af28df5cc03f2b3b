# Lumber Counter Cut List

This is a page for the counter of a lumberyard. The clerk types a customer's pieces as they're read
out. The page fits them onto boards and leftovers, draws each cut, keeps a running quote, and points
out when a slightly shorter piece would save a board. It prints the quote and the saw ticket.

There's no server, so the stock and the orders live in one browser, and aren't shared between
computers. It's written in Stet, whose pages are experimental, and has been tried only in Chromium.

## Running it

    stet run --watch     # serves it at http://127.0.0.1:8080, and needs Node 22.15 or later
    stet prove           # proves the claims
    stet test --scripts  # runs the tests, and needs Chromium
    stet release         # writes the site to site/dist

The first visit has a sample yard and a sample order. Put your own yard in **Stock** and **Settings**.

## Taking an order to the saw

Ada wants two oak shelves and a treated rail. Start from a first visit.

1. Click **New order**, which puts the sample order on hold. Type `Ada`, and press Enter.
2. Type `2`, `oak` and `4 ft`, with Enter after each. Row A is two pieces of 1x10 Oak. With the trims
   and the cuts, they just miss fitting on one 8 ft board, so the total is $125.48.
3. Type `1`, `2x4 t` and `3 ft 7 5/8` in the same way. Row B is 2x4 Treated, and the total is $133.26.
4. An offer says "Save a whole board: $58.00 less", for 7/16 in off each shelf. Ada agrees, so click
   **Shorten…** and then **Customer approves**. The total falls to $71.05.
5. Click **Send to saw** and then **Send it**. The saw ticket opens, ready to print. It lists the wood
   to pull, and then these steps:

       1x10 Oak: 1 board of 8 ft
         Trim 1/4 in off the end
         A 2 × 47 9/16 in (3 ft 11 9/16 in)
         1/4 in scrap
       2x4 Treated: 1 board of 8 ft
         Trim 1/4 in off the end
         B 1 × 43 5/8 in (3 ft 7 5/8 in)
         4 ft 3 7/8 in for the rack, tag #6

6. Click **Close** and then **Stock**. Each of those two stacks has one board fewer, and the offcut is
   leftover #6, ready for the next order.

## What is proved, and what is only tested

A proved rule holds for every input, and a tested one has held for the inputs that were tried.

**Lengths are exact.** It's proved that every length is a whole number of 64ths of an inch, and that a
number of inches is turned into 64ths exactly or is refused. Working out those inches from what's
typed, and writing lengths out, are only tested.

**Pieces and cuts never exceed their board.** It's proved that every board in a plan is of its pieces'
type, and has room for them, their cuts and its trims. The parts of its drawing add up to its length,
and the saw ticket's steps cut each piece once. The widths on the screen and the ticket's words are
only tested.

**Every piece appears once, or is listed as unavailable.** It's proved that a finished row's pieces on
boards and its unavailable pieces add up to its quantity, and that there are no other pieces. A piece
is unavailable only if it fits neither on one of the plan's boards nor on a spare, unreserved one.
Only a row that's short is listed as short, and only once. Every row that isn't blank is planned or
listed as unfinished, and no two rows share a mark. Reading a quantity, the reason given for a
shortage, and what the page shows are only tested.

**A leftover is never used twice.** It's proved that no plan uses one twice, and that a sale uses only
leftovers that are on the rack, and takes them off it. Selling, adding, removing or correcting a
leftover never brings a used tag back.

**No length changes without approval.** It's proved that a row is planned at the length that was read
from it, unless it has an approval, and that typing never approves a row or changes another. That
Undo and Redo keep to this is only tested.

**The stock is what's in the yard.** It's proved that a plan chooses from the yard's unreserved stacks
and leftovers, at their lengths and prices, and uses no more boards than are on hand. A sale takes
exactly its ticket's boards out of stock. The rack gains exactly the long offcuts that the customer
doesn't take, each with its type and length, under the new tag that the ticket gives it. The Stock
screen and the printing of tags are only tested.

**The quote is for what's cut.** It's proved that it charges for exactly the plan's boards, at the
yard's prices, and the yard's fee for each piece that doesn't take a board whole. A leftover is priced
by the foot, and that price and the tax are to the nearest cent. The total is the boards, the fees and
the tax. Writing the amounts out, and the pull list, are only tested.

**Nothing drastic happens without a yes.** It's proved that the page waits for a yes in a dialog before
it sells, reserves, reopens, shortens a row, discards an order on hold, or removes a type, a stack or
a leftover. That the dialog asked the right question is only tested.

Among the rules below, those marked **Proved** are proved too. Take the others as only tested. All
the proofs share these gaps:

- Each is about one step, such as planning or selling. It's mostly only tested that the page and a
  sale hand each step the right order, row, tag, length, settings and stock.
- Saving, reloading and a second tab are only tested, and so is telling whether a row or an order is
  blank.
- They don't rule out a crash or a freeze, except that placing the pieces on the search's boards
  always ends.
- They don't say that a plan is the cheapest, or that an offer is made when one is due. See
  [Limits](#limits).

## Rules

### Rows and lengths

- A row has up to 999 pieces, of up to 100 ft. An empty quantity is one, and an empty board takes the
  type above as its row's length is entered.
- A length can be `3 ft 7 5/8`, `3' 7.5"` or `43 5/8`, and a bare number is inches. `3 7`, `75/8` and
  `3 ft 14` are refused as likely slips.
- A length that isn't a whole number of 64ths, such as 7.3 or 120 cm, is never rounded. The row offers
  the sixteenth on each side.
- A single pasted cell goes into its field. Otherwise each pasted line is a new row, even a lone line
  that has a tab, apart from the lines of a cell that a spreadsheet has put in quotes. A ditto mark is
  kept as it is, and doesn't stand for the cell above.

### Types of board

- A row gets no board of another size than was typed. A word may be cut short, but a number is typed
  in full, so `1x1` doesn't find 1x10. Each typed word needs its own word of the name, so `4x 4` doesn't
  find 4x4.
- A whole number and the fraction after it are one number, with a space, a hyphen or nothing between
  them. So `1 1/2`, `1-1/2` and `1½` find each other, and neither `1` nor `1/2` finds them. Stock won't
  add a type that differs from another only in that way, though a yard that has both can use both.
- A typed or pasted board that can mean just one type, such as `Cedar`, becomes it with no question.
  One that could mean none of the yard's types is unavailable.
- Any other board that isn't one of the yard's types, such as a pasted `2x4`, waits for the clerk to
  choose. It isn't charged for, and is listed under "Not included". This goes by the types as they are
  now, also for an order back from hold.
- **Proved:** A row whose type is still to be chosen is listed as unfinished, and never as unavailable.
  Finding the types that a text could mean is only tested.

### Keys, Undo and other tabs

- Ctrl+Z takes back what's being typed in the field that has the focus. At the counter, if there's
  nothing of that, it undoes a whole entry. Ctrl+Shift+Z redoes either, and Ctrl+P opens the quote.
- Undo, a paste or another tab gives no row a quantity or a length that wasn't entered for it.
- Tabs of one browser share the order at the counter. After a look at another tab or window, typing
  carries on where it was, in any field. If that tab has brought another order, the first half of the
  entry stays with its own order, and the rest goes into no row.
- What's being typed in the order is saved when its field is left, and also when the clerk goes to
  another tab or window, or closes the page. It's still one entry for Escape and Undo, unless another
  tab changes that row or brings another order. Stock and Settings wait for Enter, or for a move to
  another part of the page.
- **Proved:** An entry that's saved while the clerk is elsewhere goes into no other order. Taking it
  back leaves the order as it was, unless another tab has changed that.

### Plans and prices

- A board that's cut loses the trim from both ends, and a blade's width at every cut. A piece exactly
  as long as a board takes it whole, so 8 ft comes from an 8 ft board but 7 ft 11 3/4 doesn't.
- The best plan leaves out the least wood, then costs the least, and then has the fewest boards. Its
  cost is the quote's subtotal, so cutting fees count. The same order in the same yard always gets the
  same plan.
- Prices are in dollars. The customer pays for whole boards, and the offcuts stay with the yard unless
  the customer asks for them.

### Offers and approvals

- An offer shortens all of a row's pieces alike, to a sixteenth. It has to lower the price, so it never
  rescues an unavailable piece. It also has to leave no row with fewer pieces, and either save a board
  or save at least $1 and 5% of what that type costs. Approving it takes exactly its amount off the
  quote, before tax.
- **Proved:** An offered or approved length is shorter than the one asked for, by no more than the
  yard's limit at the time, and no more than a twentieth.
- **Proved:** Every offer is checked, and is dropped if each board of its own plan would hold its
  pieces at the lengths that they have now. That's judged for the whole row.
- A row gets one offer. It's the least shortening that saves as many boards as the largest saving
  does. If that saves none, it's the least that saves a board or as much money. But a stock length, or
  a smaller shortening, is offered instead if it saves more money, even where another length saves
  more boards.
- **Proved:** A search's offers are for rows of the order that it was given.
- The three best offers show. An order shows none until its own are ready, however it came to the
  counter, and a removed row's offer goes at once.
- **Proved:** A yes approves only the order and the row that were asked about. It's refused if the row
  has changed, another order has come to the counter, or the limit has been lowered past it.
- **Proved:** A new quantity, board or length removes an approval, and so does **Restore**. The row is
  then cut as it was typed.
- Otherwise an approval lasts, even if the limit is lowered or it no longer saves anything. Undo and
  Redo bring a row back with any approval that it had, without asking again.
- After **Keep** or **Restore**, a row gets no offers until its length is changed.

### Selling and holding

- **Proved:** At the counter, **Send to saw** and **Reserve** are refused if a row is unfinished, or if
  the order no longer works out as the clerk saw it. Otherwise they go ahead, even if some pieces are
  unavailable. A refusal changes nothing.
- A sale can't be undone or deleted, and keeps the papers that it had. Only a sale has a saw ticket,
  and printing a quote reserves nothing.
- Every saw ticket and reserved quote has a pull list, with a line for each stack and leftover.
- **New order** puts the current one on hold. **Orders** has those, the reserved orders, and the latest
  100 sales. **Discard** removes one order from hold, and leaves the others. No two orders get one
  number.
- **Proved:** New order, Resume, Reserve, Reopen and an expiry never lose, change or double an order
  that isn't blank. They leave the stock and the sales alone.

### Reservations

- **Reserve** sets the order's wood aside and starts a new order. The order is then sent to the saw
  from **Orders**, or reopened there to change or cancel it.
- **Proved:** A reservation keeps the plan and the quote that the clerk saw, with any unavailable pieces.
- **Proved:** No wood is promised twice. Every reserved leftover is on the rack and belongs to one
  order, and a stack's reserved boards never exceed its count. An order that's sold or reserved at the
  counter uses none of that wood. A short row names exactly the orders whose reserved wood could hold
  its piece.
- The plan and the offers on the screen leave reserved wood out, and those orders are named under "Not
  included".
- **Stock** shows what's reserved, and On hand still counts it. A count can't go below it, and a
  leftover, stack or type with reserved wood can't be removed. The refusal names the orders. Apart from
  a correction, no other change is refused for a reservation's sake.
- **Proved:** A reserved order is sold at most once, with the pieces, boards and amounts that were
  reserved, and today's blade, trim and shortest leftover. The sale changes the stock as any other does,
  ends the reservation, and leaves the order at the counter there. It's refused only if the
  reservation is gone or a board no longer holds its pieces, and then nothing changes.
- A refused sale names up to six layouts that no longer fit, and counts the rest.
- **Reopen** frees the wood, and brings the order to the counter with its approvals, to be priced afresh.
- A yes to Send to saw or Reopen is refused if the order has since been sold, has expired or has been
  reopened, even if it was then reserved again.
- **Proved:** The last day is the number of days that **Settings** gives, from 1 to 90, after the day of
  the yes. After that day, and not before, the wood is freed and the order goes on hold, marked as
  expired. The page looks for expiries before it sells or reopens a reserved order.
- Days go by the browser's calendar, and a last day never moves. An expiry shows at midnight, and its
  mark stays until the order is resumed.
- A reserved quote is reprinted as it was, with its date, the yard's name, and any orders that its
  notes named.

### Stock, and correcting a leftover

- In **Stock**, a bare number that's under 48 for a stack, or under 24 for a leftover, is questioned,
  and nothing is added. **Settings** never questions one.
- To correct a leftover's length, up or down, type over it. It's read as a new leftover's is, and is
  never rounded. Enter or leaving the field takes it. Escape, an empty entry or a reload puts the length
  back. A refused entry changes nothing, and a notice says why.
- **Proved:** The leftover gets exactly the length that was read, and keeps its tag and type. It stays
  on the rack, even if it's now under the shortest leftover. No tag is made or lost, and nothing else in
  the shop changes, past sales included.
- Its price follows at the type's rate. The counter's plan, quote and offers follow at once, in every
  tab.
- **Proved:** Nothing in Stock or Settings changes a reserved leftover's length or type. That's the
  only reason for refusing a length that has been read, and then nothing changes.
- That refusal names the order. Reopen it, correct the length, and reserve it again, at a fresh price.
  A shorter leftover might not hold the reserved pieces, and any other length would make the pull list
  and the offcut wrong.

### Saving

- A sale, a reservation or a reopening that the browser can't save is called off.
- What's read from the browser's storage is checked for its numbers' ranges, the rack's tags and wood
  that's promised twice. If it can't be read, the page says so and shows the sample yard.

## Limits

**Finding a type.** By the rule for fractions, `4x8 3/4 Plywood` is read as 4 by 8 3/4, so `4x8` doesn't
find a type of that name. Naming it `Plywood 3/4 4x8` avoids that.

**Pasting.** A note that opens with a quote mark, followed by a line that's just `50"`, looks like a
spreadsheet's quoted cell, and is read as one.

**The cheapest plan.** With up to five pieces of a type, the search runs to the end, and its quote is
tested against brute force, with various fees and up to 300 leftovers. A larger order is planned board
by board, and also as a mix of patterns, and gets the better plan. That search stops after a fixed
effort, which is counted and not timed. So it may miss a cheaper plan, or a way to fit more pieces when
stock is short. `rules/search.tests` measures it on drawn orders of one type, with the sample yard's
boards, prices and few leftovers:

| Orders | Measured | The test allows |
|-|-|-|
| 2 or 3 lengths, and up to 120 pieces | All 400 got the best plan, by an exact answer. | 20 misses |
| 4 to 12 lengths, and up to 160 pieces | 1 of 300 was cheaper with some stacks left out. | 6 |
| 2 to 12 lengths, with just the boards that they're known to fit | None of 1,000 was short. | 5 |

**Many lengths.** Misses grow with the number of lengths. With 13 to 30, 2 of 200 orders were cheaper
with some stacks left out. A mix has room for 64 rows. Each length of the type in the order takes one,
and each stack or length of leftover that could be used takes two. About 30 lengths of leftover are
enough to fill it. The leftovers are then chosen board by board and only the stacks are mixed, and
beyond about 56 lengths in the order nothing is. Such a plan can be several percent dearer than the
best, or call a piece unavailable that another plan would fit. One order of 81 lengths was 7% dearer
than its rows as two orders, and 19 of 50 orders of 90 pieces that exactly filled their boards were
short.

**Finding offers.** Offers are tested against retyping the row at every length and reading the quote.
With up to five pieces of a type, every length is tried. A larger order tries each stock length and the
shortest that's allowed, and halves its way up from that, so it may miss an offer in between. Where the
search has missed a plan, an offer may include a saving that needed no shortening. In orders of 40
rows, 38 of 120 offers did, for small amounts. Offers take about 9 s for 150 rows of one type, and 34 s
for 300. Nothing shows that they're still coming, and the order can be sold meanwhile.

**Full storage.** A browser has about 5 MB. 100 sales of 130 rows take 3.5 MB, and a reserved order takes
more room than a sale. The oldest sale is only dropped after 100, so a full storage blocks sales. A
change in Stock then shows, with a notice, but is gone after a reload.

**Damaged storage.** The warning about unreadable storage goes with the next entry, and there's no backup
to go back to. An approval, a reserved price or a past sale that's edited there by hand is trusted.

**Two tabs at once.** A browser has no lock on its storage. If two tabs saved within a few milliseconds
of each other, one change could be lost, or both could show the ticket of one sale.

**The computer's date.** An expiry is saved with the next change of any kind. Until then, setting the
date back brings the reservation back, with its wood.

## Known faults

The owner has left these as they are. Each starts from the sample yard and a new order.

- **An empty board isn't always the one above.** Paste the three lines `30`, `40` and `50` in Length A,
  and then enter `oak` in Board A. Rows B and C show 1x10 Oak in gray, but say "Needs a board type."
  A finished row ends up the same way if its board is cleared and then left with a click.
- **A setting can be typed into the wrong field.** While a notice is showing, such as New order's, type
  `100` in Days to reserve for, and press Tab. Click Most to shorten by, press Ctrl+A, and enter `2`.
  The click puts the focus back in the days, so reservations now last 2 days, and the limit is still 1 in.
- **A tick can outlast New order.** Tick "Customer takes the offcuts" in an order that has no rows and
  no name, and click New order. The box is still ticked.

## The code

`site/src/rules/` has the rules and their claims, with no vars or views. Start at `plan.stet`, which
takes as much as is valid of the layouts that `search.stet` and `mix.stet` propose. `shop.stet` is all
that's saved, and its parts in `shop/` edit the stock, sell, reserve and hold. `sale.stet` has a sale's
tags, `reservation.stet` works out which wood is free, and `type_names.stet` finds a type from its name.

`site/src/state.stet` keeps the shop in the browser, and the files beside it are what the clerk can do.
To follow a keystroke, start at the top of `typing.stet`. `site/src/views/` and `site/styles/` draw the
page. The scripts in `test/` drive the built site in Chromium, for real changes of tab and a large order.

The page uses Stet's look, data_table, panes, undo, combobox, dialog, tabs, toasts, tooltips, shortcuts
and icons. The order is a data_table with fields of its own, and leaves out data_table's spreadsheet
`grid`. There a cell has to be opened before it's edited, which is slow on a touch screen, and a paste
can't add rows.

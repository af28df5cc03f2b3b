# Lumber Counter Cut List

A page for the counter of a lumberyard. The clerk types a customer's pieces as they're read out. The
page fits them onto boards and leftovers, draws each cut, keeps a running quote, and points out when
a slightly shorter piece would save a board. It prints the quote and the saw ticket.

It's written in Stet, whose pages are experimental, and it has been tried only in Chromium. There's
no server, so the stock and the orders live in one browser, and aren't shared between computers.

    stet run --watch    # serves it at http://127.0.0.1:8080, and needs Node 22.15 or later
    stet prove
    stet test --scripts # needs Chromium
    stet release        # writes the site to site/dist

## Using it

The first visit has a sample yard and order. Put your own in **Stock** and **Settings**.

- Type a quantity, a board and a length, with Enter after each. `2x4 t` finds 2x4 Treated, but a
  number is typed in full, so `1x1` doesn't find 1x10. An empty quantity is one, and an empty board
  takes the one above as its row's length is entered. You can also paste rows from a spreadsheet.
- In a type's name, a whole number and the fraction after it are one number, with a space, a hyphen or
  nothing between them. So `1 1/2`, `1-1/2` and `1½` find each other, and neither `1` nor `1/2` finds
  them. Stock won't add a type that differs from another only in that way.
- A length can be `3 ft 7 5/8`, `3' 7.5"` or `43 5/8`. A bare number is inches. In **Stock**, one
  that's under 48 for a stack, or under 24 for a leftover, is questioned, and nothing is added.
  **Settings** never questions one.
- To correct a leftover's length, type over it in **Stock**. Enter or leaving the field takes it, and
  Escape leaves it as it was.
- **Shorten…** on an offer asks for the customer's approval, and **Restore** takes it back.
- **Send to saw** takes the boards out of stock, tags the long offcuts as new leftovers, and opens
  the saw ticket. It can't be undone.
- **Reserve** sets the order's wood aside and fixes its quote, for the days that **Settings** gives.
  Nothing leaves the stock, and **Stock** shows what's reserved.
- Every saw ticket and reserved quote has a pull list, with a line for each stack and leftover.
- **New order** puts the current one on hold. **Orders** has those, the reserved orders, and the
  latest 100 sales. A reserved order is sent to the saw from there, or reopened to change or cancel it.
- Ctrl+Z takes back what's being typed in the field that has the focus. At the counter, if there's
  nothing of that, it undoes a whole entry. Ctrl+Shift+Z redoes either, and Ctrl+P opens the quote.
- After a look at another tab or window, typing carries on where it was, in any field.

## Its rules

| Rule | Proved | Only tested |
|-|-|-|
| Lengths are exact. | Every length is a whole number of 64ths of an inch. A number of inches is turned into 64ths exactly, or is refused. | Working out those inches from what's typed, with its feet, fractions or metric units, and writing lengths out. |
| Pieces and cuts never exceed their board. | Every board in a plan is of its pieces' type, and has room for them, their cuts and its trims. The parts of a board's drawing add up to its length. The saw ticket's steps cut each piece once. | The drawing's widths on the screen, and the ticket's words. |
| Every piece appears once, or is listed as unavailable. | A finished row's pieces on boards and its unavailable pieces add up to its quantity, and there are no other pieces. A piece is unavailable only if it fits neither on one of the plan's boards nor on a spare, unreserved one. Only a row that's short is listed as short, and only once. Every row that isn't blank is planned or listed as unfinished, and no two rows share a mark. | Splitting a paste into rows, reading a quantity, the reason given for a shortage, and what the page shows. |
| An order is never sold while a row's type is still to be chosen. | Such a row is listed as unfinished, and never as unavailable. At the counter, Send to saw and Reserve are refused if a row is unfinished, or if the order no longer works out as the clerk saw it. Otherwise they go ahead. A refusal changes nothing. | Finding the types that a text could mean, and so whether one is still to be chosen. |
| A leftover is never used twice. | No plan uses a leftover twice. A sale uses only leftovers that are on the rack, and takes them off it. Selling, adding, removing or correcting a leftover never brings a used tag back. | The gaps below. |
| The stock is what's in the yard. | A plan chooses from the yard's unreserved stacks and leftovers, at their lengths and prices, and uses no more boards than are on hand. A sale takes exactly its ticket's boards out of stock. The rack gains exactly the long offcuts that the customer doesn't take, each with its type and length, under the new tag that the ticket gives it. | The rest of the Stock screen, and printing the tags. |
| A correction changes only that leftover's length and price. | The leftover gets exactly the length that was read, and keeps its tag and type. No tag is made or lost, and nothing else in the shop changes, past sales included. A length that has been read is refused only if it would change a reserved leftover, and then nothing changes. Nothing in Stock or Settings changes a reserved leftover's length or type. | Reading what's typed, Enter, Escape, the refusals' words, and the price that Stock shows. |
| The quote is for what's cut. | It charges for exactly the plan's boards, at the yard's prices, and the yard's fee for each piece that doesn't take a board whole. A leftover's price and the tax are to the nearest cent. The total is the boards, the fees and the tax. | Writing the amounts out, and the pull list. |
| No length changes without approval. | A row is planned at the length that was read from it, unless it has an approval. Typing never approves a row, and changes no other row. A new quantity, board or length removes an approval, and so does Restore. A yes approves only the order and the row that were asked about, and only if the row hasn't changed since. An offered or approved length is shorter than the one asked for, by no more than the yard's limit at the time, and no more than a twentieth. | Undo and Redo, which bring back a row along with any approval that it had. |
| Undo, a paste or another tab gives no row a quantity or a length that wasn't entered for it. | Only in part. An entry that's saved while the clerk is elsewhere goes into no other order. Taking it back leaves the order as it was, unless another tab has changed that. | The rest: Undo and Redo in every field, pastes, and real changes of tab. |
| A row gets no board of another size than was typed. | Nothing. | All of it, with each way of writing a fraction tried against the others. |
| Every offer on the screen is for the order at the counter. | A search's offers are for rows of the order that it was given. | That an order shows none until its own are ready, however it came to the counter. |
| Nobody is asked to shorten a row for nothing. | Only in part. Every offer is checked, and is dropped unless its own plan has a board that needs the shorter pieces. Another plan might still save as much without shortening them. | That approving an offer takes exactly its amount off the quote. |
| No wood is promised twice. | Every reserved leftover is on the rack and belongs to one order, and a stack's reserved boards never exceed its count. An order that's sold or reserved at the counter uses none of that wood. A short row names exactly the orders whose reserved wood could hold its piece. | That the plan and the offers on the screen leave that wood out, that Stock refuses no other change, and what Stock and the notes say. |
| A reserved order is sold at most once, as it was reserved. | A reservation keeps the plan and the quote that the clerk saw. Its sale has the same pieces, boards and amounts, and today's blade, trim and shortest leftover. The sale changes the stock as any other does, and ends the reservation. It's refused only if the reservation is gone or a board no longer holds its pieces, and then nothing changes. | That no two orders get one number, and the refusals' words. |
| Reserving, reopening and expiry lose nothing. | None of them loses, changes or doubles an order that isn't blank, and nor do New order and Resume. They leave the stock and the sales alone. A reservation's last day is the set number of days after it's made. After that day, and not before, its wood is freed and its order goes on hold, marked as expired. The page looks for expiries before it sells or reopens a reserved order. | Reading the browser's date, noticing midnight, and clearing the mark. |
| Nothing drastic happens without a yes. | The page waits for a yes in a dialog before it sells, reserves, reopens, shortens a row, discards an order on hold, or removes a type, a stack or a leftover. | That the dialog asked the right question. |

These gaps are common to the rules:

- Each proof is about one step, such as planning or selling. It's mostly only tested that the page and
  a sale hand each step the right order, row, tag, length, settings and stock.
- Saving, reloading and a second tab are only tested. So is calling off a sale, a reservation or a
  reopening that the browser can't save, which is one more reason for a refusal.
- Telling whether a row or an order is blank is only tested.
- That Discard leaves the other orders on hold is neither proved nor tested.
- The proofs don't rule out a crash or a freeze, except that placing the pieces on the search's
  boards always ends.
- What's read from the browser's storage is checked for its numbers' ranges, the rack's tags and wood
  that's promised twice. The rest is trusted, so an approval, a reserved price or a past sale that's
  edited there by hand is taken as it is.

The search for the cheapest plan isn't proved. It only proposes layouts, and `rules/plan.stet` takes
as much of them as is valid. With up to five pieces of a type it searches to the end, and its quote
is tested against brute force, with various fees and up to 300 leftovers. A larger order is planned
board by board, and also as a mix of patterns, and gets the better plan. The effort is counted and
not timed, so the same order in the same yard always gets the same plan. `rules/search.tests`
measures it on drawn orders of one type, with the sample yard's boards and prices:

| Orders | Measured | The test allows |
|-|-|-|
| 2 or 3 lengths, and up to 120 pieces | All 400 got the best plan, by an exact answer. | 20 misses |
| 4 to 12 lengths, and up to 160 pieces | 1 of 300 was cheaper with some stacks left out. | 6 |
| 2 to 12 lengths, with just the boards that they're known to fit | None of 1,000 was short. | 5 |

The limit that remains is that the search stops after a fixed effort, so above five pieces it may
still miss a cheaper plan, or a way to fit more pieces when stock is short. That grows with the number
of lengths: with 13 to 30, 2 of 200 orders were cheaper with some stacks left out. A mix has room for
64 rows. Each length of the type in the order takes one, and each stack or length of leftover that
could be used takes two. Beyond that, the leftovers are chosen board by board and only the stacks are
mixed, and beyond about 56 lengths nothing is. Such a plan can be several percent dearer than the best,
or call a piece unavailable that another plan would fit. About 30 lengths of leftover of one type are
enough for that, and the table's orders had only the sample yard's few leftovers. One order of 81
lengths was 7% dearer than its rows as two orders, and 19 of 50 orders of 90 pieces that exactly
filled their boards were short.

That an offer is made when one is due, which one it is, and what it saves, are only tested, against
retyping the row at every length and reading the quote. With up to five pieces of a type, every
length is tried. A larger order tries each stock length and the shortest that's allowed, and halves
its way up from that, so it may miss an offer in between. Where the search has missed a plan, an offer
may still include a saving that the pieces would have made in full, if they were arranged another way.
In orders of 40 rows, 38 of 120 offers did, for small amounts. Offers take about 9 s for 150 rows of one
type and 34 s for 300. Nothing shows that they're still coming, and the order can be sold meanwhile.

## Reservations

- Reserve is refused whenever Send to saw would be. It fixes the plan and the quote as the clerk saw
  them, with any unavailable pieces, and starts a new order.
- No wood is promised twice. Other orders, and their offers, are planned without the reserved wood. A
  row that's short names, under "Not included", the orders that have wood which could hold its piece.
- On hand counts reserved boards. A count can't go below them, and a leftover, stack or type with
  reserved wood can't be removed. The refusal names the orders.
- A reserved order is sold at most once, for just the pieces, boards and total that were reserved. Its
  ticket and offcuts follow the blade, trim and shortest leftover at the time of the sale, which is
  refused if a board no longer holds its pieces. The order at the counter stays there.
- Reopen frees the wood, and brings the order to the counter with its approvals, to be priced afresh.
- The last day is 1 to 90 days after the day of the yes, by the browser's calendar, and never moves.
  When it ends, the wood is free, and the order is on hold and marked until it's resumed.
- Reserving, reopening and expiry never lose or double an order, change a length, or change what's on
  hand.
- A yes to Send to saw or Reopen is refused if the order has since been sold, has expired or has been
  reopened, even if it was then reserved again. So is one that the browser can't save.
- A reserved quote is reprinted as it was, with its date, the yard's name, and any orders that its
  notes named. A refused sale names up to six layouts that no longer fit, and counts the rest.
- An expiry shows at midnight, and is saved with the next change of any kind. Until then, setting the
  computer's date back brings the reservation back, with its wood.

## Correcting a leftover

- A correction changes only that leftover's length, up or down, and its price, which follows at the
  type's rate. No tag is made or lost, and the rest of the stock stays as it was.
- The length is read as a new leftover's is, and is never rounded. A refused entry changes nothing, and
  a notice says why. An empty one just puts the length back, and so does a reload in the middle of one.
- A leftover that's now under the shortest leftover stays on the rack.
- The counter's plan, quote and offers follow at once, in every tab. Past sales keep their papers.
- A reserved leftover's length can't be changed, and the refusal names its order. Reopen that order,
  correct the length, and reserve it again, at a fresh price. That's because a reserved order is sold
  for just the boards that were reserved. A shorter leftover might not hold its pieces, and any other
  length would make its pull list and its offcut wrong.

## Where the brief was silent

- A board that's cut loses the trim from both ends, and a blade's width at every cut. A piece exactly
  as long as a board takes it whole, so 8 ft comes from an 8 ft board but 7 ft 11 3/4 doesn't.
- A length that isn't a whole number of 64ths, such as 7.3 or 120 cm, is never rounded. The row
  offers the sixteenth on each side. `3 7`, `75/8` and `3 ft 14` are refused as likely slips.
- A single pasted cell goes into its field. Otherwise each pasted line is a new row, even a lone line
  that has a tab, apart from the lines of a cell that a spreadsheet has put in quotes. A note that
  opens with a quote mark, followed by a line that's just `50"`, looks the same, and is read as one
  cell. A ditto mark is kept as it is, and doesn't stand for the cell above.
- A row has up to 999 pieces, of up to 100 ft.
- A typed or pasted board that can mean just one type, such as `Cedar`, becomes it with no question. Any
  other that isn't one of the yard's types, but could mean one or more of them, such as a pasted `2x4`,
  leaves its row unfinished until the clerk chooses. It isn't charged for, and is listed under "Not
  included". This goes by the types as they are now, also for an order back from hold. A board that
  could mean none of them is unavailable. A past sale keeps the papers that it had.
- The best plan leaves out the least wood, then costs the least, and then has the fewest boards. Its
  cost is the quote's subtotal, so cutting fees count.
- The customer pays for whole boards, for leftovers by the foot, and for each piece that's cut. A
  piece that takes a board whole isn't cut. Prices are in dollars. Offcuts stay with the yard unless
  the customer asks for them.
- An offer shortens all of a row's pieces alike, to a sixteenth, by at most the yard's limit and a
  twentieth of their length. It has to lower the price, leave no row with fewer pieces, and either
  save a board or save at least $1 and 5% of what that type costs. Its amount is before tax. Since it
  has to lower the price, no offer rescues an unavailable piece. None is shown if every board of its
  own plan would hold its pieces at the lengths that they have now. That's judged for the whole row.
- A row gets one offer. It's the least shortening that saves as many boards as the largest saving
  does. If that saves none, it's the least that saves a board or as much money. But a stock length,
  or a smaller shortening, is offered instead if it saves more money, even where another length saves
  more boards.
- A yes is refused if the row has changed, another order has come to the counter, or the limit has
  been lowered past it, since the question was asked. Once given, an approval lasts until the row's
  quantity, board or length is changed, even if the limit is lowered or it no longer saves anything.
  The row is then cut as it was typed. Undo brings an approval back without asking again.
- After Keep or Restore, a row gets no offers until its length is changed.
- Printing a quote reserves nothing, and only a sale has a saw ticket. An order can be sold without its
  unavailable pieces, but not while a row is unfinished, and not if the browser can't save the sale.
- Sales can't be deleted, and a full storage blocks a sale. 100 sales of 130 rows take 3.5 of a
  browser's 5 MB or so, and a reserved order takes more room than a sale. The oldest is only dropped
  after 100. While the storage is full, a change in Stock shows, with a notice, but is gone after a
  reload.
- If what's saved can't be read, the page says so and shows the sample yard. The warning goes with the
  next entry, and there's no backup to go back to.
- What's being typed in the order is saved when its field is left, and also when the clerk goes to
  another tab or window, or closes the page. It's still one entry for Escape and Undo, unless another
  tab changes that row or brings another order. Stock and Settings wait for Enter, or for a move to
  another part of the page.
- Tabs of one browser share the order at the counter. A browser has no lock on its storage, so if two
  tabs saved within a few milliseconds of each other, one change could be lost, or both could show the
  ticket of one sale.

## Known faults

The owner has left these as they are. REVIEWS.md has their inputs.

- A board that's filled in later isn't carried down to rows that already have a length, and nor is one
  to a row whose board is cleared and left with a click. Such a row shows the type in gray, but says
  "Needs a board type."
- After a refused number of days and Tab, a click on another setting puts the focus back in the days,
  and what's typed is saved there.
- "Customer takes the offcuts" stays ticked through New order, if the order has no rows and no name.

## The code

- `site/src/rules/` has the rules and their claims, with no vars or views. Start at `plan.stet`.
  `search.stet` proposes its layouts, with `mix.stet` for larger orders. `shop.stet` sells,
  reserves and corrects a leftover, and `reservation.stet` works out which wood is free.
- `site/src/state.stet` keeps what's saved. The files beside it are what the clerk can do.
  `keystrokes.stet` and `looking_away.stet` stand between the browser and every field, for its Undo
  and its changes of tab.
- `site/src/views/` and `site/styles/` draw it.
- `test/` drives the built site in Chromium, for real changes of tab and a large order.

It uses Stet's look, data_table, panes, undo, combobox, dialog, tabs, toasts, tooltips, shortcuts and
icons. The order is a data_table with fields of its own, and leaves out data_table's spreadsheet
`grid`. There a cell has to be opened before it's edited, which is slow on a touch screen, and a paste
can't add rows.

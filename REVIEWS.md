# Reviews

## 2027-01-09, of cd93e3a

Two small bugs, both in entering rows. I found none in corrections, reservations, sales or money.

I used the released page in Chromium, with real keys, clicks and pastes. I tried odd lengths, prices
and names, corrections against reservations and a second tab, approvals with Undo, a stale yes and a
double yes, expiry and a time zone, printing 45 rows, a phone's width, a killed browser, and storage
that was full or cut short. The largest cases were 30 rows of 999 pieces (planned in 1 s, with offers
after 30 s), 1,500 leftovers, and 100 sales of 130 rows. In scratch tests, 2,500 drawn orders in odd
yards gave no panic, and in 300 orders of 6 to 19 pieces, every offer saved just what it said.

### Bugs

Each starts from the sample yard and a new order.

1. **One pasted row that has only a length puts that length in Quantity.**
   - Input: enter A as 2 of 1x10 Oak at `70`. Copy one spreadsheet row whose quantity and board are
     empty, `\t\t48\r\n`, and paste it in Quantity B.
   - Right answer: a new row, 1 of 1x10 Oak at 4 ft. README.md says that each pasted line is a row, an
     empty quantity is one, and an empty board is the one above. The same line is read that way when
     `\t\t36\r\n` is pasted along with it.
   - What it did: B got a quantity of 48, and "Needs a length." Typing `48` for that length quotes 48
     pieces. Pasted in Quantity A, it adds no row, and changes A from 2 pieces to 48, and the total from
     $125.48 to $564.67. Likewise, `\t48\r\n` in Board B makes `48` the board.
2. **An empty board isn't always the one above.**
   - Input: paste `30\n40\n50\n` in Length A, and then type `oak` and Enter in Board A.
   - Right answer: all three rows are 1x10 Oak. README.md says that an empty board is the one above,
     and Board B shows "1x10 Oak" in gray, as any empty board does.
   - What it did: B and C say "Needs a board type." and aren't quoted, and Send to saw says "Finish or
     remove row B first." A finished row also ends up so if its board is cleared, and the clerk then
     clicks elsewhere. Nothing wrong is sold.

### For the owner to decide

These look deliberate, or README.md names them. I saw each one.

1. **Full storage stops sales, and the page has no way to clear old ones.** With 88 sales of 200 rows
   saved, the next such sale was refused. The oldest is only dropped after 100, and clearing the
   browser's data loses the stock too. A change in Stock still shows then, with a notice, and is gone
   after a reload. Should old sales make room?
2. **Unreadable storage looks like a fresh start after one entry.** With the saved text cut short, the
   page warns and shows the sample yard. After one entry the warning is gone. The browser still has
   the old text, but the page has no way to get it back, and there's no backup.
3. **A full rack can make a plan dearer, or wrongly short.** With 88 leftovers of a type, one order of
   24 pieces cost $68.99, and $63.96 with only 24 of those leftovers. Of 60 orders that were known to
   just fit on leftovers alone, none was short with 25 leftovers, 6 were with 35, and 13 were with 50.
   The page then says "There aren't enough boards in stock." README.md's "None of 1,000 was short" is
   for the sample yard's few leftovers.
4. **Keep and Restore stop a row's offers until its length is changed.** Enter 2 of 1x10 Oak at 4 ft,
   Keep, and change the quantity to 8. There's no offer, where a fresh row gets "Save 4 whole boards:
   $232.00 less". A new board doesn't bring offers back either. README.md doesn't say so.
5. **An approval outlasts its saving.** Approve 28 1/4 for 1 of 1x10 Oak at 28 1/2, to fit #5, and then
   correct #5 to 26. The piece takes an 8 ft board, and is still cut short, for no saving.
6. **A pasted board that could mean just one type is chosen without asking.** `Cedar` became 4x4 Cedar,
   and was quoted. README.md says that a board that could mean "one or more" types waits for the clerk.
7. **A reserved leftover can't be corrected.** One that's found split means reopening its order, which
   loses the promised price.
8. Smaller ones:
   - Two tabs that said yes in the same millisecond both showed the saw ticket, for one saved sale.
   - A correction that's still being typed is lost by a reload.
   - Pasting `48\t"A side\n50"\n` in Length makes one row, and the 50 in piece ends up in its note.
   - An approval that's edited by hand in storage is planned as it is, even 18 1/2 in short.
   - Setting the date back revives an expired reservation, until something is saved.
   - In orders of 6 to 19 pieces, 1 of 239 rows that were due an offer got none.

## 2027-01-09, second review, of 9242227

Five bugs. The first three can put a wrong length or a wrong board on a ticket, though the grid shows
it. I found none in corrections, reservations, sales or the arithmetic of money.

I looked where the first review didn't, on the released page in Chromium with real keys and clicks. I
tried shortcuts in fields and behind dialogs, leaving the tab in mid-entry, fast typing on a slowed
processor, touch with a composing keyboard, sizes with fractions, refused settings, five locales, Back
and a frozen tab after another tab's sale, an older save, searching and sorting 100 sales, and printing
long notes. The largest cases were 300 rows of one type, and 5 pieces with 400 leftovers. In scratch
tests, about 1,450 drawn orders of 10 to 120 rows tried the gaps that README.md names in the search.

### Bugs

Each starts from the sample yard and a new order.

1. **Ctrl+Z can turn a finished row's 45 in into 4 in.**
   - Input: type `4`, `oak` and `45` in row A, with Enter after each, for $126.56. Type `3` in
     Quantity B, and press Ctrl+Z twice. Or, in place of the `3`, click Customer and press it once.
   - Right answer: row A is still 45 in, or its whole entry is undone and it "Needs a length.", as it
     does after Ctrl+Z in an untouched cell. README.md says that Ctrl+Z undoes an entry, and SPEC.md
     that no length changes without approval. Nobody entered 4 in.
   - What it did: the focus jumped to Length A, which lost its last digit, while the total still said
     $126.56. Leaving the field took the `4`. Send to saw then sold the order for $13.81, and its
     ticket says "4 × 4 in". The keys have to be typed one at a time, as a person does.
2. **A size finds a different size that has a fraction.**
   - Input: in Stock, add the types `1x1 1/2 Maple` and `1 1/2 Dowel`, each with 8 ft boards. Paste
     `2\t1x1 Maple\t40\r\n2\t1/2 Dowel\t40\r\n` in Quantity A.
   - Right answer: both rows are unavailable, since the yard has neither size. README.md says that a
     number is typed in full. With a hyphen, `1x1 ash` rightly doesn't find `1x1-1/2 Ash`.
   - What it did: the rows became 1x1 1/2 Maple and 1 1/2 Dowel, with no question, and were sold so.
     Likewise `2x2 Teak` became `2x2½ Teak`. Even after `1x1 Maple` is added too, `1x1 m` and Enter
     gives 1x1 1/2 Maple.
3. **Looking at another tab in the middle of a length loses its first half.**
   - Input: enter `2` and `oak` in row A, and type `3 ft 7` in Length A. Switch to another browser
     tab, as to check the customer's email. Come back, and type ` 5/8` and Enter.
   - Right answer: 3 ft 7 5/8 in, which is what was typed. The Customer field carries on where it was.
   - What it did: the text came back selected, so the row became 2 pieces of 5/8 in, quoted at $12.74.
     In Stock, `2 ft 3` and then ` 1/2` saved leftover #5 as 2 ft 3 in, with a notice about the `1/2`.
4. **One order shows another order's offer, for some seconds.**
   - Input: paste 150 rows of 2x4 Fir, where row i, from 0, is `1 + i % 4` pieces of
     `14 + 37 * i % 71` and `1 + i % 7` eighths inches. Resume the sample order 1001, wait for its
     offer, and then resume the large order.
   - Right answer: no offer until this order's are ready. Its best saves $1.20.
   - What it did: for 8 s, the total bar said "Could save $58.00" beside this order's total. The card
     said to cut A to 3 ft 11 9/16 in, though A is 14 1/8 in. The card's buttons were disabled.
5. **After a refused number of days, the next setting is typed into the wrong field.**
   - Input: in Settings, type `100` in Days to reserve for, and press Tab. Click Most to shorten by,
     press Ctrl+A, and type `2` and Enter.
   - Right answer: the limit is 2 in, and reservations still last 7 days.
   - What it did: the click put the focus back in Days to reserve for. Reservations now last 2 days,
     and the limit is still 1 in. It doesn't happen with Enter in place of Tab.

### For the owner to decide

These look deliberate, or README.md names them. I saw each one.

1. **In a large order, many offers ask for a shortening that isn't needed.** With 40 rows of 2x4 Fir,
   the price of 38 of 120 offers could be had at full length, by leaving some stacks out. With 25 rows
   it was 4 of 39, and with 10 or 16 rows none of 74. The amounts were small. This order, in inches,
   is $493.64 before tax, and is offered "Save a whole board: $2.25 less" for 7/8 in off W. With no
   10 ft boards on hand, it's $2.25 less as it is.

       6×84 6×80 2×72 5×70 1×33 5×80 1×85 4×62 1×83 2×61 3×27 4×79 3×20 5×85 1×72 4×87 4×82 2×45 3×19 6×84
       2×19 1×22 4×65 3×86 1×41 5×28 5×40 2×67 5×31 5×51 5×46 2×91 3×26 4×28 4×32 6×60 2×54 5×82 1×22 5×52

2. **An order of many lengths can be 7% dearer than the same rows as two orders.** With no leftovers
   and 500 boards in each stack, 2 each of 2x4 Fir at 28, 28 1/2 and so on to 68 in is $482.75 before
   tax. Its whole inches and its half inches, as two orders, come to $451.50. Of 60 drawn orders of 70
   rows, 21 were over 1% dearer than their two halves.
3. **Many lengths can be wrongly short, even with an empty rack.** Of 50 orders of 90 pieces that were
   known to fill 30 oak boards exactly, 19 had unavailable pieces. With up to 1 or 3 in to spare on
   each board, 5 of 100 did. With 9 boards or fewer, none of 450 did.
4. **Nothing shows that offers are still being looked for.** They took 3 s for 40 rows of one type,
   9 s for 150 and 34 s for 300. The order can be sold before they come.
5. "Customer takes the offcuts" stays ticked through New order, if the order has no rows and no name.

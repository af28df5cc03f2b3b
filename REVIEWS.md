# Reviews

## 2027-01-09, of cd93e3a

Two small bugs, both in entering rows. I found none in corrections, reservations, sales or money.

I used the released page in Chromium, with real keys, clicks and pastes. I tried odd lengths, prices
and names, corrections against reservations and a second tab, approvals with Undo, a stale yes and a
double yes, expiry and a time zone, printing 45 rows, a phone's width, a killed browser, and storage
that was full or cut short. The largest cases were 30 rows of 999 pieces (planned in 1 s, with offers
after 30 s), 1,500 leftovers, and 100 sales of 130 rows. In scratch tests, 2,500 drawn orders in odd
yards gave no panic, and in 300 orders of 6 to 19 pieces, every offer saved just what it said.

### Bugs

Each starts from the sample yard and a new order.

1. **One pasted row that has only a length puts that length in Quantity.**
   - Input: enter A as 2 of 1x10 Oak at `70`. Copy one spreadsheet row whose quantity and board are
     empty, `\t\t48\r\n`, and paste it in Quantity B.
   - Right answer: a new row, 1 of 1x10 Oak at 4 ft. README.md says that each pasted line is a row, an
     empty quantity is one, and an empty board is the one above. The same line is read that way when
     `\t\t36\r\n` is pasted along with it.
   - What it did: B got a quantity of 48, and "Needs a length." Typing `48` for that length quotes 48
     pieces. Pasted in Quantity A, it adds no row, and changes A from 2 pieces to 48, and the total from
     $125.48 to $564.67. Likewise, `\t48\r\n` in Board B makes `48` the board.
2. **An empty board isn't always the one above.**
   - Input: paste `30\n40\n50\n` in Length A, and then type `oak` and Enter in Board A.
   - Right answer: all three rows are 1x10 Oak. README.md says that an empty board is the one above,
     and Board B shows "1x10 Oak" in gray, as any empty board does.
   - What it did: B and C say "Needs a board type." and aren't quoted, and Send to saw says "Finish or
     remove row B first." A finished row also ends up so if its board is cleared, and the clerk then
     clicks elsewhere. Nothing wrong is sold.

### For the owner to decide

These look deliberate, or README.md names them. I saw each one.

1. **Full storage stops sales, and the page has no way to clear old ones.** With 88 sales of 200 rows
   saved, the next such sale was refused. The oldest is only dropped after 100, and clearing the
   browser's data loses the stock too. A change in Stock still shows then, with a notice, and is gone
   after a reload. Should old sales make room?
2. **Unreadable storage looks like a fresh start after one entry.** With the saved text cut short, the
   page warns and shows the sample yard. After one entry the warning is gone. The browser still has
   the old text, but the page has no way to get it back, and there's no backup.
3. **A full rack can make a plan dearer, or wrongly short.** With 88 leftovers of a type, one order of
   24 pieces cost $68.99, and $63.96 with only 24 of those leftovers. Of 60 orders that were known to
   just fit on leftovers alone, none was short with 25 leftovers, 6 were with 35, and 13 were with 50.
   The page then says "There aren't enough boards in stock." README.md's "None of 1,000 was short" is
   for the sample yard's few leftovers.
4. **Keep and Restore stop a row's offers until its length is changed.** Enter 2 of 1x10 Oak at 4 ft,
   Keep, and change the quantity to 8. There's no offer, where a fresh row gets "Save 4 whole boards:
   $232.00 less". A new board doesn't bring offers back either. README.md doesn't say so.
5. **An approval outlasts its saving.** Approve 28 1/4 for 1 of 1x10 Oak at 28 1/2, to fit #5, and then
   correct #5 to 26. The piece takes an 8 ft board, and is still cut short, for no saving.
6. **A pasted board that could mean just one type is chosen without asking.** `Cedar` became 4x4 Cedar,
   and was quoted. README.md says that a board that could mean "one or more" types waits for the clerk.
7. **A reserved leftover can't be corrected.** One that's found split means reopening its order, which
   loses the promised price.
8. Smaller ones:
   - Two tabs that said yes in the same millisecond both showed the saw ticket, for one saved sale.
   - A correction that's still being typed is lost by a reload.
   - Pasting `48\t"A side\n50"\n` in Length makes one row, and the 50 in piece ends up in its note.
   - An approval that's edited by hand in storage is planned as it is, even 18 1/2 in short.
   - Setting the date back revives an expired reservation, until something is saved.
   - In orders of 6 to 19 pieces, 1 of 239 rows that were due an offer got none.

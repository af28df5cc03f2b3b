# Lumber Counter Cut List

A page for the counter of a lumberyard. The clerk types a customer's pieces as they're read out. The
page fits them onto boards and leftovers, draws each cut, keeps a running quote, and points out when
a slightly shorter piece would save a board. It prints the quote and the saw ticket.

It's written in Stet, whose pages are experimental, and it has been tried only in Chromium. There's
no server, so the stock and the orders live in one browser, and aren't shared between computers.

    stet run --watch    # serves it at http://127.0.0.1:8080, and needs Node 22.15 or later
    stet prove
    stet test           # needs Chromium
    stet release        # writes the site to site/dist

## Using it

The first visit has a sample yard and order. Put your own in **Stock** and **Settings**.

- Type a quantity, a board and a length, with Enter after each. `2x4 t` finds 2x4 Treated. An empty
  quantity is one, and an empty board is the one above. You can also paste rows from a spreadsheet.
- A length can be `3 ft 7 5/8`, `3' 7.5"` or `43 5/8`. A bare number is inches.
- **Shorten…** on an offer asks for the customer's approval, and **Restore** takes it back.
- **Send to saw** takes the boards out of stock, tags the long offcuts as new leftovers, and opens
  the saw ticket. It can't be undone.
- **New order** puts the current one on hold. **Orders** has those, and the latest 100 sales.
- Ctrl+Z undoes an entry, Ctrl+Shift+Z redoes it, and Ctrl+P opens the quote.

## Its rules

| Rule | Proved | Only tested |
|-|-|-|
| Lengths are exact. | A length is a whole number of 64ths of an inch. Once its digits and units have been read, turning it into 64ths either is exact or is refused. | Reading the digits and units, and writing lengths out. |
| Pieces and cuts never exceed their board. | Every board in a plan has room for its pieces, cuts and trims, and is of the pieces' type. The stretches that it's drawn from add up to its length. | Their widths on the screen, and the ticket's steps. |
| Every piece appears once, or is listed as unavailable. | A plan has each piece of each finished row just once, on a board or as unavailable, and no others. A piece is unavailable only if it fits on none of the plan's boards and on no spare one. Each row with such pieces gets an entry in the list of shortages. The finished and unfinished rows add up to all the rows that have anything in them. | Gathering the yard's boards for the plan, that no row is listed as both, and what the page shows. |
| An order is never sold while a row's type is still to be chosen. | Such a row is listed as unfinished, and never as unavailable. A sale is refused while any row is listed as unfinished. | Finding the types that a text could mean, and that a finished order can be sold. |
| A leftover is never used twice. | No plan uses a leftover twice, or more of a stack than it was told is on hand. A sale uses only leftovers that haven't been used, and marks them as used. Nothing that the rack can do brings a used tag back. | That this holds through saving, reloading and a second tab, and that a sale takes new boards off their stacks. |
| No length changes without approval. | A row is planned at the length that its text was read as, unless it holds an approval. Typing never gives it one, and changes no other row's length. The page approves a row only after a yes in a dialog, and only if the row is still as it was when the question was asked. | The dialog's words, and Undo and Redo, which bring back a row along with any approval that it had. |

It's also proved that a quote's lines for boards add up to the prices of the boards in its plan. The
cutting fee, the tax and the prices of leftovers are only tested.

The search for the cheapest plan isn't proved, and nor are the offers. The search only proposes
layouts, and `rules/plan.stet` takes as much of them as is valid. With up to five pieces of a type it
searches to the end, and its quote is tested against brute force, with various fees and up to 300
leftovers. On a larger order it stops after a fixed effort, so it may miss a cheaper plan, an offer,
or a way to fit one more piece when stock is short.

## Where the brief was silent

- A board that's cut loses the trim from both ends, and a blade's width at every cut. A piece exactly
  as long as a board takes it whole, so 8 ft comes from an 8 ft board but 7 ft 11 3/4 doesn't.
- A length that isn't a whole number of 64ths, such as 7.3 or 120 cm, is never rounded. The row
  offers the sixteenth on each side. `3 7`, `75/8` and `3 ft 14` are refused as likely slips.
- A row has up to 999 pieces, of up to 100 ft.
- A row whose board isn't one of the yard's types, but could mean one or more of them, such as a
  pasted `2x4`, is unfinished until the clerk chooses. It isn't charged for, and is listed under "Not
  included". This goes by the types as they are now, also for an order back from hold. A board that
  could mean none of them is unavailable. A past sale keeps the papers that it had.
- The best plan leaves out the least wood, then costs the least, and then has the fewest boards. Its
  cost is the quote's subtotal, so cutting fees count.
- The customer pays for whole boards, for leftovers by the foot, and for each piece that's cut. A
  piece that takes a board whole isn't cut. Prices are in dollars. Offcuts stay with the yard unless
  the customer asks for them.
- An offer shortens all of a row's pieces alike, by at most the yard's limit and a twentieth of their
  length. It has to lower the price, and either save a board or save at least $1 and 5% of what that
  type costs. Its amount is before tax. An approval lasts until the row's length is changed.
- A quote reserves nothing, and only a sale has a saw ticket. An order can be sold without its
  unavailable pieces, but not while a row is unfinished, and not if the browser can't save the sale.
- Tabs of one browser share the order at the counter. A browser has no lock on its storage, so if two
  tabs saved within a few milliseconds of each other, one change could be lost.

## The code

- `site/src/rules/` has the rules and their claims, with no vars or views. Start at `plan.stet`.
- `site/src/state.stet` keeps what's saved. The files beside it are what the clerk can do.
- `site/src/views/` and `site/styles/` draw it.

It uses Stet's look, data_table, panes, undo, combobox, dialog, tabs, toasts, tooltips, shortcuts and
icons. The order is a data_table with fields of its own, and leaves out data_table's spreadsheet
`grid`. There a cell has to be opened before it's edited, which is slow on a touch screen, and a paste
can't add rows.

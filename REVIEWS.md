# Reviews

## 2027-01-09, at 2c9c58d

Three bugs, all with "Count longer prefixes under my destinations" on, and all in a month's second or later report. Each was seen in the built page, in Chromium.

Every case starts from the ticket's small month. Alpha lists 44 at 0.01 and 447 at 0.10. Beta lists 33 at 0.02 and 44 at 0.15, and is promised 600 minutes, with a flat fee of $50. UK mobile, +447, has 1,000 minutes sent with Alpha and 200 with Beta, and its 1,000 to come are planned 600 and 400. Reports have the headings `Supplier,Prefix,Minutes,Destination`, and keep the month's minutes. "Also lower minutes already sent" stays off unless a case says otherwise.

### Bugs, worst first

**1. A report reprices minutes that were already sent, with no warning and no box.**

1. Load `Alpha,4471,100`, `Alpha,4472,900` and `Beta,4472,200`. The total is $250.00.
2. Add `4471, 0.30` to Alpha's list, with the correction box off. It's still $250.00.
3. Load `Alpha,4471,100`, `Alpha,4472,1200` and `Beta,4472,300`.

- **Right:** $250.00. Nothing more has gone to 4471, so its 100 minutes keep their $0.10, and the 400 new minutes are all within the plan. That's rules 1, 6 and 7 in README.md, and what Alpha's form promised in step 2. README.md also says that a prefix that leaves a destination shows as a lowered figure.
- **Seen:** $280.00. The preview lists no lowered figure, and Load works. The old 100 minutes are now at $0.30 under a new +4471, and there are 700 to come in place of 600.
- **It also happens to a destination that's added by hand.** In step 2, raise Alpha's 447 to 0.30 instead, and add London, +4471, with no minutes. Step 3 then bills the old 100 minutes at $0.30 under London, and the total goes from $370.00 to $400.00.

**2. One supplier's first minute to a prefix moves another's sent minutes, and a promise that will be missed is shown as won.** No list changes during this one. Start with `4471, 0.30` in Alpha's list, and with 700 minutes promised to Beta.

1. Load `Alpha,4472,1000`, `Beta,4471,100` and `Beta,4472,100`. Beta is 100 short, and the total is $300.00.
2. Load `Alpha,4472,1000`, `Alpha,4471,1`, `Beta,4471,100` and `Beta,4472,200`.

- **Right:** Beta's 100 new minutes come off its 400 planned ones, as they do without the line `Alpha,4471,1`. It still ends on 600 and owes the fee, so the total is about $300.30. One minute with Alpha can't keep a promise to Beta, and SPEC.md says that sent minutes never move.
- **Seen:** "The promise to Beta would be won", and $265.30, with no lowered figure. Beta's old 100 minutes have moved to +4471, and its 400 planned ones are all still there. A manager who trusts this stops steering toward Beta, and pays the fee.
- If Beta raises its 44 to 0.25 between the two reports, its old 100 minutes also go from $0.15 to $0.25.

**3. After a supplier withdraws a destination, a true report is refused for minutes that aren't new.** Start with `4471, 0.30` in Alpha's list.

1. Load `Alpha,4472,1000` and `Beta,4471,200`.
2. Remove 44 from Beta's list. The same report is still accepted.
3. Paste it again, with one more line, `Alpha,4471,5`.

- **Right:** it loads. Beta has sent nothing more, and README.md says that a withdrawn destination's sent minutes stay and keep their cost, and that only new minutes need a rate.
- **Seen:** "Beta has no rate for +4471, to price its new minutes", whichever boxes are on. Reports cover the month to date, so every later one has those lines too.

### For the owner to decide

README.md names or implies most of these. Each was tried, and could hurt.

- **Should a prefix with its own price stay out of its destination?** The ticket says to count it there, and README.md makes an exception. If Alpha lists 4471 at 0.30, the ticket's dial code report adds +4471, lowers two figures, raises the minutes to come from 1,000 to 1,600, and gives $495.00.
- **Should the box for lowering also allow repricing?** Load the dial code report, add `4471, 0.30` to Alpha's list, and load the same report again with that box on. No call was made, but the total goes from $250.00 to $490.00, with 700 sent minutes repriced and 1,000 more to come. The preview doesn't speak of prices.
- **Should a corrected report restore the forecast?** Load `Alpha,447,13000` and `Beta,447,300`, and then the same with 1300, lowering. There would be 11,700 minutes to come and not 600, and the total stays at $1,395.00. Undo is the way out, and a reload ends it.
- **Should `1.300` and `1,300` be doubtful between tabs too?** They are between semicolons, but a paste from the same spreadsheet has tabs. There `1.300` is read as 1 minute, and `250,125` as 250,125. In a supplier's form, a fee of `2.000` is $2.00.
- **Should more doubtful lines be refused?** These are all accepted without a word.
  - The ones that README.md names: `4471-9` prices +44719, `44,0,12` under `Prefix,Price,Note` is a free route, and `Beta,33,1,400` under `Supplier,Prefix,Minutes,Calls` is 1 minute.
  - In a rate list, `44-45` prices +4445 and `44 33` prices +4433. Under `Country,Country code,Code,Rate`, the line `UK,44,7,0.1` prices +7.
  - In a report, a ditto mark (`"`) as the Destination of two lines in a row makes one quoted cell of them, so the second line's minutes aren't counted.
- **Should "Start an empty month" stop if another tab saves while it asks?** It replaces the report that the other tab has just loaded, where "Start next month" is meant to refuse. Undo brings it back.

### Also tried, with nothing found

- **Reports:** a byte-order mark, CR and CRLF, UTF-16 and Latin-1 files, stray quotes, a report pasted twice, a totals line, and each side of the limit on minutes. One of 30,000 lines, against 30,000 rates, loaded in under two seconds, and changed nothing the second time.
- **Bills and the search:** 300 generated months with many ties, against a model written for this review. Every total agreed to the cent, and in the 150 small ones the cheapest plan was the cheapest of all. A total of $2 trillion was exact. The cheapest plan took up to 7 seconds for 1,000 to 2,000 destinations and six suppliers, and 15 for 5,000 and four.
- **Saved work:** a backup saved, replaced, cut short and opened again, next month and its Undo, a report in two tabs, full and unreadable storage, and odd names in the plan's CSV.
- **Controls:** keys, drags and bad figures on a slider, Ctrl+Z behind a dialog, and the report's form at 390 pixels.

## 2027-01-09, a second review, at 8de9ac3

This one looked where the first didn't: rate lists, the search when every supplier has a deal, what the sliders draw, the tables, and long runs of mixed changes. It found four bugs, and the last two are small. Each was seen in the built page, in Chromium. The code hasn't changed since the first review, so its three bugs are still open. "The small month" is the one given above.

### Bugs, worst first

**1. Ditto marks in a rate list drop a rate, and its calls are priced by a shorter prefix.** In the small month, paste this as Alpha's rates, with tabs between the cells, and save.

    Destination  Prefix  Price
    UK           44      0.01
    "            447     0.10
    "            4480    0.05

- **Right:** $250.00, as with `UK` in place of each mark, or else a refusal. The list has 447, and SPEC.md prices a call by the longest prefix that matches. README.md says that other doubtful rates are refused, and this isn't one of its two exceptions.
- **Seen:** it's saved with no warning, Alpha has "2 rates", and the total is $196.00. UK mobile's minutes to come are priced by +44, at a tenth of their price. Commas do the same, and so do ditto marks in a Note column, where every second line is lost. The first review asked about the same marks in a report.

**2. With six suppliers and 5,000 destinations, the cheapest plan takes over three minutes.** Destination `d`, from 0 to 4,999, has the prefix 200000 + `d`, nothing sent and 1,000 minutes to come. Each supplier prices it at $0.1000 + $0.0002 × (`d` mod `p`), where `p` is 37, 41, 43, 47, 53 or 59, one for each. Each is promised 900,000 minutes, with a fee of $3,000 and $0.002 for each minute short, and gives 4% off at 1,600,000.

- **Right:** $503,053.91, in seconds. A short exact solver in JavaScript, written for this review, found that total in under 2 seconds on the same machine. README.md gives six suppliers as the size that the search covers, and has loaded a report of 5,000 prefixes.
- **Seen:** the same total, after 204 seconds of "Searching for the best plans…", with no chart and no "Use the cheapest plan". The rest of the page still works. Even renaming a destination starts the wait again.
- With random prices and deals, six suppliers took 54 seconds for 3,000 destinations and 266 for 5,000. For 1,000 destinations, eight suppliers took 73 seconds, and ten took 112.

**3. One cliff's flag can hide another's completely.** Alpha lists 44 at 0.10, is promised 480,000 minutes and gives its discount at 490,000. Northlight lists 44 at 0.11, is promised 500,000 and gives its discount at 510,000. Each fee is $500, and each discount is 5%. UK, +44, has nothing sent and 1,000,000 to come.

- **Right:** Alpha's slider shows four flags, and each can be pressed. SPEC.md has the cliffs marked on every slider.
- **Seen:** three, at 1,400 pixels and at 390. The flag for Alpha's own promise lies wholly under the one for Northlight's, so it can't be seen or clicked. A stub of its dashed line is all that shows.

**4. Traffic's search doesn't find a prefix as the table shows it.** In the small month, type `+447` in "Search destinations".

- **Right:** UK mobile, whose Prefix cell reads "+447". Plan's search accepts the plus sign.
- **Seen:** "No results". A prefix is found only without its plus sign.

### For the owner to decide

- **Should following the pace clear a forecast that has had no calls?** README.md leaves it alone, even on the last day. In the small month, plan all of UK mobile with Alpha, and add France, +33, with 500 to come. Load `Alpha,447,2000` and `Beta,447,200` through day 30 of 30. France keeps its 500, so the page gives $240.00 and "Promise of 600 kept", though Beta has ended on 200 and the bill is $280.00.
- **Should a range that follows its country code be refused?** `447400-447499` is, but `+44 7400-7499` is read as the one prefix +4474007499. In a rate list, +447400 then takes the price of +44, and in a report it adds a destination. README.md's only example of a shortened range is `4471-9`.
- **Should a rate list's other columns be mentioned when they're ignored?** Under `Prefix,Rate,Status`, the line `447,0,Blocked` is a free route. A Currency of EUR is taken as dollars, and a rate that takes effect next month is used today.
- **Should the warning about longer prefixes name the worst one?** If Alpha lists 4471 at 0.1001 and Beta at 2.00, UK mobile's card gives only Alpha's price, and counts Beta's as "1 other longer prefix". A supplier that lists 4471 and 4472, but neither 447 nor 44, gets "No rate" and no warning.
- **Should Ctrl+Z in a slider's minutes field undo the change?** In the small month, enter 500 for Alpha, and press Enter and then Ctrl+Z. Only the text goes back, so the fields read 600 and 500 of 1,000 minutes, and the total stays at $255.00 until the field is left.
- **Should the sliders be wider in a half-screen window?** They're 461 pixels wide in a window of 859, but 98 in one of 860, where the flags lose their names, and 198 in one of 960.

### Also tried, with nothing found

- **About 3,000 random steps on the page,** among suppliers, destinations, reports, drags, keys, flags, suggestions, dots, next month, Undo and Redo. After each, the total matched a separate model, and the sliders and the Traffic table matched what was saved. Each preview and offered saving came true, and each Undo and Redo gave back the exact month.
- **Rate lists:** some 60 odd ones, and one of 250,000 rates. That was too large to store, which the page said, and its 7 MB backup opened again.
- **A report of 40,000 new destinations** took 10 seconds to load, and was also too large to store. One of 20,000 took 3, and was kept.
- **Controls:** a figure left half entered before a drag or a press, a touch that scrolls, sliders of 1 to 100,000,000 minutes, double clicks, repeated Escape, 105 Undos, and long names at 320 pixels.
- **Saved work:** names with control characters or half an emoji, going Back after another tab's save, cleared storage, and Undo in a tab that couldn't save while another could.

# Reviews

## 2027-01-09, at 2c9c58d

Three bugs, all with "Count longer prefixes under my destinations" on, and all in a month's second or later report. Each was seen in the built page, in Chromium.

Every case starts from the ticket's small month. Alpha lists 44 at 0.01 and 447 at 0.10. Beta lists 33 at 0.02 and 44 at 0.15, and is promised 600 minutes, with a flat fee of $50. UK mobile, +447, has 1,000 minutes sent with Alpha and 200 with Beta, and its 1,000 to come are planned 600 and 400. Reports have the headings `Supplier,Prefix,Minutes,Destination`, and keep the month's minutes. "Also lower minutes already sent" stays off unless a case says otherwise.

### Bugs, worst first

**1. A report reprices minutes that were already sent, with no warning and no box.**

1. Load `Alpha,4471,100`, `Alpha,4472,900` and `Beta,4472,200`. The total is $250.00.
2. Add `4471, 0.30` to Alpha's list, with the correction box off. It's still $250.00.
3. Load `Alpha,4471,100`, `Alpha,4472,1200` and `Beta,4472,300`.

- **Right:** $250.00. Nothing more has gone to 4471, so its 100 minutes keep their $0.10, and the 400 new minutes are all within the plan. That's rules 1, 6 and 7 in README.md, and what Alpha's form promised in step 2. README.md also says that a prefix that leaves a destination shows as a lowered figure.
- **Seen:** $280.00. The preview lists no lowered figure, and Load works. The old 100 minutes are now at $0.30 under a new +4471, and there are 700 to come in place of 600.
- **It also happens to a destination that's added by hand.** In step 2, raise Alpha's 447 to 0.30 instead, and add London, +4471, with no minutes. Step 3 then bills the old 100 minutes at $0.30 under London, and the total goes from $370.00 to $400.00.

**2. One supplier's first minute to a prefix moves another's sent minutes, and a promise that will be missed is shown as won.** No list changes during this one. Start with `4471, 0.30` in Alpha's list, and with 700 minutes promised to Beta.

1. Load `Alpha,4472,1000`, `Beta,4471,100` and `Beta,4472,100`. Beta is 100 short, and the total is $300.00.
2. Load `Alpha,4472,1000`, `Alpha,4471,1`, `Beta,4471,100` and `Beta,4472,200`.

- **Right:** Beta's 100 new minutes come off its 400 planned ones, as they do without the line `Alpha,4471,1`. It still ends on 600 and owes the fee, so the total is about $300.30. One minute with Alpha can't keep a promise to Beta, and SPEC.md says that sent minutes never move.
- **Seen:** "The promise to Beta would be won", and $265.30, with no lowered figure. Beta's old 100 minutes have moved to +4471, and its 400 planned ones are all still there. A manager who trusts this stops steering toward Beta, and pays the fee.
- If Beta raises its 44 to 0.25 between the two reports, its old 100 minutes also go from $0.15 to $0.25.

**3. After a supplier withdraws a destination, a true report is refused for minutes that aren't new.** Start with `4471, 0.30` in Alpha's list.

1. Load `Alpha,4472,1000` and `Beta,4471,200`.
2. Remove 44 from Beta's list. The same report is still accepted.
3. Paste it again, with one more line, `Alpha,4471,5`.

- **Right:** it loads. Beta has sent nothing more, and README.md says that a withdrawn destination's sent minutes stay and keep their cost, and that only new minutes need a rate.
- **Seen:** "Beta has no rate for +4471, to price its new minutes", whichever boxes are on. Reports cover the month to date, so every later one has those lines too.

### For the owner to decide

README.md names or implies most of these. Each was tried, and could hurt.

- **Should a prefix with its own price stay out of its destination?** The ticket says to count it there, and README.md makes an exception. If Alpha lists 4471 at 0.30, the ticket's dial code report adds +4471, lowers two figures, raises the minutes to come from 1,000 to 1,600, and gives $495.00.
- **Should the box for lowering also allow repricing?** Load the dial code report, add `4471, 0.30` to Alpha's list, and load the same report again with that box on. No call was made, but the total goes from $250.00 to $490.00, with 700 sent minutes repriced and 1,000 more to come. The preview doesn't speak of prices.
- **Should a corrected report restore the forecast?** Load `Alpha,447,13000` and `Beta,447,300`, and then the same with 1300, lowering. There would be 11,700 minutes to come and not 600, and the total stays at $1,395.00. Undo is the way out, and a reload ends it.
- **Should `1.300` and `1,300` be doubtful between tabs too?** They are between semicolons, but a paste from the same spreadsheet has tabs. There `1.300` is read as 1 minute, and `250,125` as 250,125. In a supplier's form, a fee of `2.000` is $2.00.
- **Should more doubtful lines be refused?** These are all accepted without a word.
  - The ones that README.md names: `4471-9` prices +44719, `44,0,12` under `Prefix,Price,Note` is a free route, and `Beta,33,1,400` under `Supplier,Prefix,Minutes,Calls` is 1 minute.
  - In a rate list, `44-45` prices +4445 and `44 33` prices +4433. Under `Country,Country code,Code,Rate`, the line `UK,44,7,0.1` prices +7.
  - In a report, a ditto mark (`"`) as the Destination of two lines in a row makes one quoted cell of them, so the second line's minutes aren't counted.
- **Should "Start an empty month" stop if another tab saves while it asks?** It replaces the report that the other tab has just loaded, where "Start next month" is meant to refuse. Undo brings it back.

### Also tried, with nothing found

- **Reports:** a byte-order mark, CR and CRLF, UTF-16 and Latin-1 files, stray quotes, a report pasted twice, a totals line, and each side of the limit on minutes. One of 30,000 lines, against 30,000 rates, loaded in under two seconds, and changed nothing the second time.
- **Bills and the search:** 300 generated months with many ties, against a model written for this review. Every total agreed to the cent, and in the 150 small ones the cheapest plan was the cheapest of all. A total of $2 trillion was exact. The cheapest plan took up to 7 seconds for 1,000 to 2,000 destinations and six suppliers, and 15 for 5,000 and four.
- **Saved work:** a backup saved, replaced, cut short and opened again, next month and its Undo, a report in two tabs, full and unreadable storage, and odd names in the plan's CSV.
- **Controls:** keys, drags and bad figures on a slider, Ctrl+Z behind a dialog, and the report's form at 390 pixels.

# Call Minutes and Commitments

This page is for the routing manager of a wholesale phone carrier. Partway through a month, she has to decide which suppliers will carry the rest of its international calls. The cheapest rate isn't always best, because a missed volume promise costs a penalty and enough volume earns a discount. The page projects each supplier's bill, and shows where a dearer route lowers the total.

It runs in the browser with no server, and saves the month there. It's written in Stet, whose pages are experimental, and has been tried only in Chromium. To start it, run the first of these commands, which needs Node 22.15 or later, and open http://127.0.0.1:8080.

    stet run --watch    # serves the page
    stet test           # runs the tests, some of them in Chromium
    stet prove          # proves the claims
    stet release        # writes the site to site/dist

## A worked example

Your first visit shows a made-up month. If you've changed it, choose **Month → Load the example**. site/src/readme.tests follows these steps and checks their figures.

1. **Read the bill.** The month is projected to cost $180,171.50. Every destination is on its cheapest route, which leaves Northlight 420,000 minutes short of its promise, for a penalty of $3,680.00.

2. **Take a dearer route.** On the Plan screen, the first suggestion is to move 420,000 minutes of UK mobile to Northlight, at $0.0139 a minute against $0.0112 with Kestrel. The calls cost $1,134.00 more, but the penalty goes. Press **Save $2,546.00**, and the total falls to $177,625.50.

3. **Load a day's report.** The next morning, your phone switch reports the minutes that it has sent so far this month. Open **Traffic**, press **Load a report**, and paste all of this.

```
Supplier,Prefix,Minutes
Tidewire,9198,515000
Tidewire,4474,90000
Tidewire,52,420000
Tidewire,23480,318000
Tidewire,55119,25000
Tidewire,2547,91000
Northlight,9198,140000
Northlight,4474,98000
Northlight,52,65000
Northlight,23480,20000
Northlight,55119,247000
Northlight,639,15000
Kestrel,9198,60000
Kestrel,4474,378000
Kestrel,23480,95000
Kestrel,639,173000
Kestrel,4915,15000
Aurum,639,10000
Aurum,4915,162000
```

4. **Check the preview.** It shows 89,000 new minutes for Tidewire, 65,000 for Northlight, 21,000 for Kestrel and 12,000 for Aurum. The minutes still to come would fall from 2,820,000 to 2,633,000. The day went as planned, except that 20,000 minutes to Mexico went with Northlight and not Tidewire, which costs $54.00 more.

5. **Press Load.** The total is now $177,679.50, and Northlight's promise is kept with 20,000 minutes to spare.

To enter your own month, choose **Month → Start an empty month**. Add your suppliers and their rates under Suppliers, and then your destinations under Traffic.

## Using it

- **Suppliers** has each supplier's promise, discount and rate list. Type the rates, paste them from a spreadsheet or load a CSV file. Type a number to see which line of each list prices it.
- **Traffic** has each destination's minutes sent so far, and how many are still to come. A destination's form shows how many of each supplier's sent minutes are at each price. **Load a report** takes all of the figures from the switch's report, pasted or as a CSV file, and can count the switch's longer dial codes under your destinations.
- **Plan** has a slider for each route. The line above it is the month's total at each position, green where that's lower than now, with a green dot at its lowest. Each line has its own scale, on which a saving or a cliff of a dollar or more is stretched if it would be too small to see. Flags mark the cliffs, where any supplier's promise or discount is won or lost. A drag snaps to a cliff, and pressing a flag goes to its good side. Cliffs that are too crowded for their own flags share one, which says how many there are and opens a menu of them. The arrow keys move by 1%, or by a minute with Shift, and Page Up and Page Down go to the next cliff. The destinations can be ordered by most minutes to come, which steering never changes.
- Each supplier's gauge has a solid notch with a flag for its promise, and a dotted one with a percent sign for its discount.
- Above the sliders are the dearer routes that would lower the total, and a chart of the best plans, from the cheapest to the highest in quality. Press one to use it.

The last 100 changes can be undone, until the page is reloaded or another tab changes the month. A drag or a held key is one change. An Undo or a Redo that changes sent minutes or their cost says so, and names the destination or the supplier, or says that the whole month was replaced. One that crosses a report always says that. The Month menu downloads the plan as CSV, saves and opens backups, and starts next month.

## The rules

1. Every minute is billed once, by the longest prefix that matches in its supplier's list. For a sent minute, that's the list as it stood when the minute was entered or last corrected. For a planned one, it's today's.
2. Minutes already sent never move. They and their cost change only by their destination's form, a report, the correction box, replacing the whole month, Undo or Redo.
3. The remaining whole minutes are all assigned.
4. A supplier with no rate for a destination gets none of its remaining minutes.
5. After a report is loaded, the sent minutes are exactly the report's, each under one destination, and loading it again the same way changes nothing. A refused report changes nothing.
6. A report never reprices a sent minute, and lowers none without its box.
7. If a report lowers nothing, and each route's new minutes are within its planned ones, keeping the month's minutes leaves every bill as it was.
8. Every line of a loaded report is counted once, for its own supplier.
9. A minute that a report has given keeps its cost through later reports, and is new only once.
10. No line of a rate list or a report is lost without a word.
11. Every cliff on a slider can be seen and pressed.

The brief leaves the rest open, and the page decides it like this.

- **A promise** that's missed costs a flat fee, a price for each minute short, or both. **A discount** takes a percentage off all of the month's calls, and never off a penalty. Each is reached at exactly its number of minutes, and a supplier has at most one of each.
- **Money** is in dollars, and a price has up to five places. A supplier's calls, discount and penalty are each rounded once, to the nearest cent.
- **Sent minutes keep the price that they had when they were entered.** A new list prices only the minutes still to come, and those entered later, so enter the traffic to date first. Raising a sent figure adds minutes at the present price, and lowering it takes off the latest first. A new prefix prices all of its destination's sent minutes afresh. A month that was saved before prices were kept takes them from its own lists, so it opens with the total that it had.
- **A destination is one prefix, with one price from each supplier.** If a supplier has another price for a longer prefix inside it, the page warns you to enter that as a destination of its own.
- **Sent minutes** can be corrected in their destination's form. It asks before it lowers any, or changes their prefix, and gives the month's total before and after. If another tab saves before the answer, a yes saves nothing. A supplier or a destination that has any can't be removed.
- **A mistyped list** is put right by the box "Also correct the price of minutes already sent", in the form of a supplier that has any. It's off whenever the form opens. It prices all of that supplier's sent minutes by the list being saved, even an unchanged one, and is refused if any would have no rate.
- **A list may withdraw a destination.** Its sent minutes stay under Traffic, keep their cost and count toward the promise and the discount. That figure can be lowered, but not raised.
- **A doubtful rate is refused:** a decimal comma, a range or a list of prefixes, two columns of one kind, or a price with no decimal point beside a quality or on a line with spaces between its digits. Two mistakes can't be told from a good line. A shortened range such as 4471-9 is read as one prefix, and under the heading `Prefix,Price,Note`, the line `44,0,12` is a free route with a note.
- **A blocked prefix is refused:** that's a list in which any cell, even a heading, says just "Blocked" or "Barred", in any case. The page can't bar a prefix, so if you delete that line, a shorter prefix will price its calls.
- **A list with a "Country code" column** is refused if a prefix doesn't begin with its line's country code, which a code in letters never fits. The two are never joined.
- **Stray quotation marks** refuse a list or a report, at the line of the first. That covers ditto marks, and any pair that would join two lines that each have a prefix and a figure. A quoted name may hold a separator or a line break, unless it both begins and ends with one, as two ditto marks would.
- **A form is refused** if another tab has changed its destination's figures or its supplier since it was opened. A tab that has missed another's save catches up at its next change, and refuses that change. One that couldn't save keeps its own month on the screen, and doesn't save it over another tab's.
- **Unsaved work** is asked about before it's lost: at Escape in a form that's been changed, and on leaving the page with such a form or with a month that couldn't be saved.
- **A slider trades** with the cheapest other supplier, or the one that you choose, and then with the next cheapest. The cheapest route also takes up a change in the forecast, and planned minutes that lose their rate. A forecast that no supplier has a rate for is refused.
- **New minutes use up their own supplier's plan first,** stopping at zero, and the cheapest route takes up only what's left. That's so for every report, and for a destination's form that lowers the forecast and keeps the prefix.
- **Start next month** always asks first. It keeps the suppliers, deals, lists and destinations, and clears the sent minutes and their prices. Each forecast becomes its destination's sent and remaining minutes together, up to 100,000,000, on the cheapest route, or zero if there's none. If another tab saves before the answer, a yes saves nothing.
- **Quality** is a score from 0 to 100, for a supplier or for one of its rates. The page averages it over the minutes still to come, and never counts it as money in a bill. Of plans that cost the same before rounding, the cheapest plan is the one with the best quality.

### A report

- **Its first line has the headings** Supplier, Prefix, Minutes and perhaps Destination, in any order or case. Other columns are ignored, and separators are as for rate lists. Suppliers match in any case. Minutes may have decimals, and lines with the same supplier and prefix are added exactly, and then rounded once, halves up.
- **It's the whole month to date,** so a figure that it leaves out is zero. New minutes take today's price. Lowering takes off the latest, and needs the box "Also lower minutes already sent", which goes off whenever the text changes, or the box for longer prefixes is turned on or off.
- **Each prefix is one destination,** unless it's counted under another. An unknown one that has minutes after rounding is added, named by its first Destination cell that isn't blank, or else like "+4474". Existing names stay.
- **"Count longer prefixes under my destinations"** is a box that's off when the form opens, and that new text leaves as it is. With it on, a line whose prefix isn't a destination is counted under the longest destination that it begins with, which keeps its name and prefix. A supplier's lines under one destination are added and then rounded once, and the limit on minutes applies to that sum. Any other line is handled as it is with the box off, so a report's own +331 and +3315 are both added. There are two exceptions.
  - **A line isn't counted under a destination that would change its price.** If Alpha's list has one price for 447, or none, and another for 4471, Alpha's line for 4471 is handled as it is with the box off. That goes by today's list, so a new list can send a prefix's new minutes to a destination of their own.
  - **The destinations that a report adds take in its other lines, if that gives other figures.** So once Alpha's line adds +4471, the other suppliers' new minutes to 4471 and 44712 are counted there, and not under +447. And 0.4 minutes to 3315, too few to be added, are counted under a new +331 if that changes its figure.
- **Old minutes stay where they were counted.** A destination remembers how many of each supplier's minutes came from each longer prefix, or *dial code*, with their decimals, even in a figure that rounds to nothing. Whichever boxes are on, that many of a later line's minutes stay there, keep their cost and need no rate. Only the rest are counted as above. So one dial code can have old minutes under +447 and new ones under +4471.
- **A dial code that falls** by a whole minute or more loses its own latest minutes, and needs the box for lowering, even if its destination's figure rises. But if a shorter or a longer form of it rises under the same destination, as from 4471 to 44712 or to a line for all of 447, those are taken to be the same calls. The minutes to come and the plan go by the destination's figures, after both falls and rises.
- **Some minutes have no dial code:** those typed by hand, saved before dial codes were kept, or reported only under their destination's own prefix, and all of a destination's once its prefix is changed. They're taken to be among whichever lines the next report counts under their destination, and get those lines' codes.
- **The minutes to come** are set in one of two ways. "Keep the month's minutes" lowers them by as much as the destination's sent minutes rose, stopping at zero, or raises them by as much as those fell. "Follow the pace so far", through day D of a month of N days (28 to 31), makes them its sent minutes × (N − D) ÷ D, halves up. A destination that has no sent minutes before the report and none after it is left alone, and one that nobody has a rate for gets none to come.
- **It's refused as a whole** for an unknown supplier, a bad or doubtful figure, more cells than headings, new minutes with no rate, a result over the page's limits, or having no lines. The first 20 bad lines are listed by number, with reasons. A forecast that would pass 100,000,000 is named by its destination.
- **A doubtful figure** is one with a sign, an exponent or a decimal comma, a range or a list of prefixes, or two columns of one kind. So are whole minutes that seem to run on into a Destination cell or one with no heading, as in `Beta,447,1,400`. Between semicolons, so are `1.300` and `1,300`, unless another figure has a point that can only be a decimal one. One mistake can't be told from a good line: under the headings `Supplier,Prefix,Minutes,Calls`, the line `Beta,447,1,400` is 1 minute and 400 calls.
- **A preview** gives each supplier's new minutes, each destination that took in longer prefixes and how many different ones, the new destinations, each lowered figure, each lowered dial code that new minutes would hide, each promise or discount that would be won or lost, and the total before and after. Loading is one change. If another tab saves meanwhile, only a fresh preview can be loaded, and making one turns the box off.

## Limits

- **A longer prefix in a rate list only gets a warning.** If a supplier prices part of a destination differently, those calls are projected at the shorter prefix's price until that part is entered by itself.
- **A rate list's other statuses, its currencies and its effective dates aren't read.** Every rate is taken to be open, in dollars and in force today.
- **A prefix without its country code isn't always caught.** An area code that happens to begin with its country's, as in `33,3355,0.10`, is read as a whole prefix, +3355. Nor is a line checked whose country code is blank, or a list whose column has another heading.
- **Minutes with no dial code can't be followed out of their destination.** If a report counts some of those calls elsewhere, as when 4471 already has its own price, they're new there, at today's price. That shows as a lowered figure only if the old destination's figure falls. So load a report with the box for longer prefixes on before you change a list or add a destination inside another. The same goes for a dial code that the switch splits or joins after it has left its destination.
- **Prices are kept for whole minutes.** So when a dial code with decimals falls, one of the minutes may come off at another of its destination's prices.
- **Forms don't go by dial codes.** The correction box prices a minute by its destination's prefix, even if its dial code has another price by then. Lowering a figure by hand takes off the latest price's minutes, whatever their dial codes, and a report that still has them brings them back as new.
- **The search is sure to finish for six suppliers.** In trials it finished for ten, and usually not for twelve or fifteen, where its "cheapest plan found" was up to 1.8% above the cheapest.
- **The cheapest plan can take minutes for thousands of destinations,** and the search starts again after a change to them. The rest of the page works meanwhile.
- **The search ignores rounding,** so the page can say "Yours is the cheapest plan" while a slider offers to save a cent. That's at most 3 cents a supplier.
- **The month is kept only in the browser,** and backups are made by hand. A browser that's killed can lose its last minute of saves. A saved month that can't be read is set aside under the key `month.unread` at the next change, and the page has no way to fetch it. Removing a supplier or a destination asks nothing, and relies on Undo.
- **A version of the page from before prices were kept** drops them when it saves, and can't read a month whose sent minutes have lost their rate. One from before dial codes were kept drops those. So reload any tab that still has either.

## What's proved

These hold for every input, for calls that return. Most of the claims are in site/src/rules. Those about the whole page are in site/src/app.stet and desk.stet, and rely on Stet's experimental model of how a page runs. No claim says what the page draws.

**Rule 9 is only tested.** The proofs follow each supplier's sent minutes to each of your destinations. Which of a dial code's minutes are old, and where they stay, isn't proved, and rules 1, 6 and 7 rely on that once a report has counted longer prefixes.

**Prices and bills**

- A route's price is that of the longest matching prefix, and there's a route whenever any prefix matches.
- Each minute is billed once: a sent one at the price that it keeps, and a planned one at its route's. Penalties and discounts are as agreed, to the nearest cent, and no bill is negative. The total is the sum of the bills.
- A what-if total for one destination's split is the total that the month has once that split is made.

**The month**

- Every month, and every plan that's only being priced, has all of its remaining minutes assigned, and none of them to a supplier that has no rate.
- Each sent minute has one price. Raising a figure adds minutes at today's price and leaves the rest, lowering it takes off the latest, and a new destination or prefix has today's price for all. The count of minutes at each price is right.
- Correcting a supplier's prices gives all of its sent minutes today's price, and changes no figure, no plan and no other supplier's prices. It's refused just when one of them has no rate.
- No two destinations share a prefix, and no two suppliers share a name.
- A saved month or a backup is loaded just when it keeps those rules, and every month that's saved does keep them. It loads with the prices that it kept, or with its own lists' if it kept none. Writing and reading the JSON is only tested.
- Adding, correcting or removing a destination changes no supplier, and no other destination's figures or split. Adding, changing or removing a supplier changes no other supplier, and no destination's prefix, forecast, sent minutes or kept prices.
- A split that still fits after an edit is untouched. Otherwise only a cheapest route gains minutes, and a route loses some only if it has lost its rate or the forecast is lower. For a report, and for a form that lowers the forecast and keeps the prefix, that's said of the split that's left once the new minutes have come off their own suppliers.
- A destination is accepted just when its prefix is free, and its forecast and any sent minutes that need a price have a rate. A supplier is accepted just when its name is free and every forecast still has a rate. Either can be removed just when it has no sent minutes, and every forecast that's left has a rate. A refused edit changes nothing.
- Next month has the same suppliers and destinations, nothing sent, and the forecasts that are described above, on a cheapest route.

**Reports**

These begin with the lines that were read. Reading them, the arithmetic of adding and rounding decimals, which reports are refused, and what the preview says are only tested.

- Once a line's old minutes have been set apart, the rest goes into just one figure, which is its own supplier's. Each figure is the sum of its old minutes and those lines, rounded once. With the box for longer prefixes off, that's the figure for the line's own prefix. In a month that has no dial codes, nothing is set apart. In any other, that the parts add up to the line is only tested.
- With that box on, the rest of a line is counted under its own prefix, or under a shorter one that has the same price in its supplier's list today. It never passes over a destination that fits it for a shorter one. That it's counted under your destination whenever it should be is only tested.
- After a report, the sent minutes are exactly its figures, and zero where it has none. Destinations keep their names and prefixes, just the unknown prefixes that have minutes are added, and no supplier changes.
- Each destination's minutes to come are as the chosen way gives them. New minutes have today's price. Lowering takes off the latest, apart from minutes that a dial code has lost. That just the right ones of those come off is only tested, and a month that has no dial codes has none.
- The same figures, loaded again in the same way with no dial code lowered, are accepted and change no figure, price or plan. Once longer prefixes are counted, that the same text gives the same figures and dial codes again is only tested.
- A refused report changes nothing.
- If a report adds no destination and lowers no figure or dial code, and each route's new minutes are within its planned ones, keeping the month's minutes leaves every supplier's bill as it was.

**The page**

- No control moves or reprices a minute that's been sent, apart from a destination's form, a report, the correction box, replacing the whole month, and Undo and Redo. Another tab's change is taken as it comes.
- A report never reprices a sent minute that it doesn't take off, and takes none off unless "Also lower minutes already sent" is on. When that box turns itself off, and that an out-of-date preview isn't loaded, are only tested.
- With the correction box on, a supplier's form reprices just that supplier's sent minutes, by the list being saved, and moves none.
- A destination's form takes off, moves or reprices a sent minute only after a yes. That the yes is the answer that you gave, what the question says, and that other edits ask nothing, are only tested.
- Outside the Suppliers and Traffic screens, any other control changes only the plan. That covers the sliders, the flags, the suggestions and the chart's dots.
- A form that's accepted puts what it read into the month, with sent minutes under the suppliers that it named. It replaces only the destination or the supplier that it showed, and only if that hasn't changed since, and an edit never adds a second one. Reading the fields, and that a correct form is accepted, are only tested.

These are about the month that a control hands over to be saved. Every save goes through one function, but that it stores that month, and never over another tab's, is only tested. Two tabs that save within a few milliseconds can still lose a change.

**Steering**

That the controls pass the right positions and distances to these rules is only tested.

- A route has a slider just when there are minutes to come and another route to trade with. Every position is a split that the month allows.
- A slider has all of its cliffs, and no others. Each is given to just one flag, and no two flags at one level are within a quarter of the slider. That the flags are then in view and can be pressed is only tested. A pointer within 1% of one lands on the nearest, except at the slider's two ends. A key goes its whole distance, unless a cliff or an end stops it first.
- A suggestion's split is allowed, and is the present one with just the move that it describes. Its route really is dearer, and it lowers the total by just the saving that's given.
- The suggestion for a supplier saves at least as much as any move to it, as a dearer route, that just reaches a promise or a discount, just keeps one, or takes all of a route's minutes. That leaves out a move that changes neither the penalties nor the discounts. Moves of other sizes are only tested.
- Each dot of the chart is higher in both price and quality than the one before. The search works without rounding, and its figure for a supplier's bill is within 1.5 cents of the real one. That it finds the best plans is only tested.

## What's checked on every call

A split is checked against rules 3 and 4 before it's priced or stored. If it broke one, that call would stop and the month would stay as it was. This is all that guarantees those rules for the search's plans, and for a slider or a suggestion that's out of date.

## What's only tested

- **Against trying every possibility, with three suppliers and whole dollars:** that a slider's line passes through the real total, that no single move to a dearer route beats the suggestions, that the cheapest plan is the cheapest, and that at every stage of the search, no plan is as good as a dot of the chart in price and quality and better in one.
- **The same with four to six suppliers, nested prefixes, and prices that need rounding and have changed since minutes were sent,** against a plain model that shares no code with the page. Totals agree to the cent. The line and the search are exact before rounding, so a plan could still be up to 3 cents cheaper for each supplier, and a move could save up to 12 cents more than a suggestion. The search is checked on months of three destinations and seven remaining minutes, and on the same months made 100,003 times as large.
- **Against a diary of every sent minute:** that the bills and refusals are right through any run of new lists, figures, prefixes, corrections and reloads.
- **Against a report worked out a minute at a time:** the figures, prices, plan and refusals through a run of reports and changes of list.
- **Against a log of every minute to each dial code:** that through any run of reports, new lists, new destinations and reloads, with either box on or off, each minute keeps its first price, only new ones need a rate, a fall needs the box and takes off just that code's latest, and a report that has been loaded changes nothing later.
- **Through unrelated reports and figures typed by hand:** that each line is counted once, and that a second load changes nothing.
- **Against reports of nested prefixes counted by hand:** the figures with the box for longer prefixes on and off, that a second load changes nothing, and that when whole minutes are loaded into a month with none, the box changes no bill.
- **On lists and reports with stray quotation marks in any column:** that each is refused or gives every line, and that sound quoted names are read.
- **The search's limit.** It stops after 2,000 tries, which covers any six suppliers, and then says "cheapest plan found". With seven to nine suppliers and five remaining minutes, a plan that it calls the cheapest is checked against every other. Nothing checks one that's only the cheapest found.
- **By examples:** reading figures, rate lists and reports, the scale of a slider's line, who a slider trades with, the quality average, the warning about longer prefixes, and the downloads.
- **By page tests:** what the page shows and does, including that each control applies the split that it offers, drags, keys, a canceled touch, Undo and its messages, two tabs, a tab that has slept, unsaved work and a phone's width. The largest month tried has 150 destinations, 30,000 rates and 4,500 kept prices, and the largest report has 2,700 lines. One of 30,000 lines and 5,000 prefixes has been loaded by hand, once with the box for longer prefixes off and once with it on. Its dial codes took 0.6 MB. A browser stores about 5 MB, and the page says so if it can't save.

## The code

In site/src, rules/ has the month and its bills, search/ finds the best plans, and forms/ reads and writes text. None of those has any state. desk.stet holds the month, and views/ draws it.

The page uses Stet's look, data table, pagination, code field, uploads, undo, icons, dialogs, toasts, tabs, menus, tooltips and shortcuts. It leaves two parts that might have fitted. widgets/range_slider has two thumbs for one range, and a share needs one thumb, so the sliders are the browser's own. The data table's grid edits a record's fixed fields, and the traffic has a column for each supplier, so a destination is edited in a form.

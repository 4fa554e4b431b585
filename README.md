# Call Minutes and Commitments

This page is for the routing manager of a wholesale phone carrier. Partway through a month, she has to decide which suppliers will carry the rest of its international calls. The cheapest rate isn't always best, because a missed volume promise costs a penalty and enough volume earns a discount. The page projects each supplier's bill, and shows where a dearer route lowers the total.

It runs in the browser with no server, and saves the month there. It's written in Stet, whose pages are experimental, and has been tried only in Chromium. To start it, run the first of these commands, which needs Node 22.15 or later, and open http://127.0.0.1:8080.

    stet run --watch    # serves the page
    stet test           # runs the tests, some of them in Chromium
    stet prove          # proves the claims
    stet release        # writes the site to site/dist

## A worked example

Your first visit shows a made-up month. If you've changed it, choose **Month → Load the example**. site/src/readme.tests follows these steps and checks their figures.

1. **Read the bill.** The month is projected to cost $180,171.50. Every destination is on its cheapest route, which leaves Northlight 420,000 minutes short of its promise, for a penalty of $3,680.00.

2. **Take a dearer route.** On the Plan screen, the first suggestion is to move 420,000 minutes of UK mobile to Northlight, at $0.0139 a minute against $0.0112 with Kestrel. The calls cost $1,134.00 more, but the penalty goes. Press **Save $2,546.00**, and the total falls to $177,625.50.

3. **Load a day's report.** The next morning, your phone switch reports the minutes that it has sent so far this month. Open **Traffic**, press **Load a report**, and paste all of this.

```
Supplier,Prefix,Minutes
Tidewire,9198,515000
Tidewire,4474,90000
Tidewire,52,420000
Tidewire,23480,318000
Tidewire,55119,25000
Tidewire,2547,91000
Northlight,9198,140000
Northlight,4474,98000
Northlight,52,65000
Northlight,23480,20000
Northlight,55119,247000
Northlight,639,15000
Kestrel,9198,60000
Kestrel,4474,378000
Kestrel,23480,95000
Kestrel,639,173000
Kestrel,4915,15000
Aurum,639,10000
Aurum,4915,162000
```

4. **Check the preview.** It shows 89,000 new minutes for Tidewire, 65,000 for Northlight, 21,000 for Kestrel and 12,000 for Aurum. The minutes still to come would fall from 2,820,000 to 2,633,000. The day went as planned, except that 20,000 minutes to Mexico went with Northlight and not Tidewire, which costs $54.00 more.

5. **Press Load.** The total is now $177,679.50, and Northlight's promise is kept with 20,000 minutes to spare.

To enter your own month, choose **Month → Start an empty month**. Add your suppliers and their rates under Suppliers, and then your destinations under Traffic.

## The rules that always hold

A rule that's *proved* holds for every input, in any call that returns. One that's *only tested* has been tried on examples and on generated cases. No proof says what the page draws, and those about its controls rely on Stet's experimental model of how a page runs.

**1. Every minute is billed once, by the longest prefix that matches in its supplier's list.** A planned minute goes by today's list, and a sent one by the list as it stood when the minute was entered or last corrected.

- It's proved that a route's price is that of the longest prefix that its destination matches, that a minute takes that price when it's entered, that each is billed once, and that the total is the sum of the bills. Penalties and discounts are proved to be as agreed, to the nearest cent, and no bill is negative.
- Reading a rate list is only tested. So is telling a report's old minutes from its new ones, as rule 2 says.

**2. Minutes already sent never move, and they keep their cost.** Only their destination's form, a report, the correction box, replacing the whole month, Undo and Redo can change them. A report never reprices one, never counts one as new twice, and lowers none without its box for lowering.

- It's proved that no other control in this tab moves or reprices a sent minute. A destination's form does so only after a yes. The correction box moves none, and reprices just its own supplier's, by the list being saved. A report takes none out of a destination without the box for lowering, and reprices none that it leaves there.
- Following a minute by the switch's longer prefixes is only tested. That covers which of them are old, where they stay, and which come off when they fall. It's also only tested that the yes is the answer you gave, and when the box turns itself off.

**3. The remaining whole minutes are all assigned, and none goes to a supplier that has no rate for them.**

- This is proved of every month, including one that's opened from a backup, and of every plan that's being priced.
- For the search's plans, and for a slider or a suggestion that's out of date, that's because the rule is checked on every call. A split that broke it would stop that call, and leave the month as it was.

**4. After a report is loaded, the sent minutes are exactly the report's.** Each line is counted once, for its own supplier, and each minute is under one destination. Loading it again in the same way changes nothing, and nor does a report that's refused.

- It's proved that each figure is the sum of its old minutes and the rest of its supplier's lines, rounded once, and that the month then has just those figures. The same figures change nothing a second time if no longer prefix has fallen, and a refused report changes nothing.
- Reading the lines, adding their decimals, which reports are refused and what the preview says are only tested. Once longer prefixes have been counted, it's also only tested that a line's old minutes and its others add up to the line, and that the same text gives the same figures again.

**5. A day that goes as planned leaves every bill as it was.** That's a report which keeps the month's minutes, lowers nothing, and has each route's new minutes within its planned ones.

- This is proved of a report's figures, if it adds no destination. Getting those figures from its text is partly only tested, as rules 2 and 4 say.

**6. No line of a rate list or a report is lost without a word.**

- This is only tested, on sheets that have stray quotation marks in any column.

**7. Every cliff on a slider can be seen and pressed.** A cliff is a position where a supplier's promise or discount is won or lost.

- It's proved that a slider has all of its cliffs and no others, that each belongs to one flag, and that flags at one level are at least a quarter of the slider apart.
- That the flags are then in view and can be pressed is only tested.

### What else is proved

- **A suggestion** is a dearer route, makes just the move that it describes, and saves just what it says. It saves at least as much as any dearer move to that supplier that changes a penalty or a discount, and that just reaches one, just keeps one or takes all of a route's minutes. Moves of other sizes are only tested.
- **A slider** is there just when a route has minutes to come and another to trade with. A what-if total is the total that the month then has. A pointer within 1% of a cliff lands on the nearest, except at the two ends, and a key goes its whole distance unless a cliff or an end stops it. Outside Suppliers and Traffic, a control changes only the plan, apart from the Month menu, Undo and Redo. That the controls pass on the right positions is only tested.
- **Each dot of the chart** is higher in both price and quality than the one before, and the search's figure for a bill is within 1.5 cents of the real one. That the search finds the best plans is only tested.
- **An edit** to a supplier or a destination is refused just when it would break one of the month's rules, and then changes nothing. Otherwise it changes no other supplier and no other destination's figures, and leaves a split alone if that still fits. If not, only a cheapest route gains minutes. A form replaces only what it showed, and only if that hasn't changed since. Reading its fields, and that a correct form is accepted, are only tested.
- **The minutes to come** after a report, and next month's figures, are as they're described below. A longer prefix's new minutes are counted only under a destination that has their price. That they're counted there whenever they should be is only tested.
- **A saved month** is loaded just when it keeps the month's rules, as every month that the page saves does. Its JSON is only tested, and so is not saving over another tab's work.

### How the rest is tested

The page is compared with slow, plain models, which work out the bills, keep a diary of every sent minute, load reports a minute at a time, and log each minute to each of the switch's prefixes. On small months, the sliders' lines, the suggestions, the cheapest plan and the chart are compared with trying every possibility, for three to six suppliers, and the cheapest plan for up to nine. Nothing checks a plan that's only called the "cheapest plan found".

Page tests read back what the page shows, through drags, keys, Undo, two tabs and a phone's width. Their largest month has 150 destinations and 30,000 rates, and their largest report has 2,700 lines. A report of 30,000 lines has been loaded by hand.

## The screens

- **Plan** has a slider for each route. The line above it is the month's total at each position, green where that's lower than now, with a dot at its lowest. Each line has its own scale, which stretches a saving or a cliff of a dollar or more if it would be too small to see. Above the sliders are the suggestions, and a chart of the best plans, from the cheapest to the highest in quality. Press one to use it. The destinations can be ordered by most minutes to come.
- **Flags** mark a slider's cliffs. A drag snaps to a cliff, and pressing a flag goes to its good side. Crowded cliffs share a flag, which opens a menu of them. The arrow keys move by 1%, or by a minute with Shift, and Page Up and Page Down go to the next cliff. On a supplier's gauge, a flag marks its promise and a percent sign its discount.
- **Traffic** has each destination's minutes sent and still to come. Its form shows how many sent minutes are at each price.
- **Suppliers** has each promise, discount and rate list. Type the rates, paste them or load a CSV file. Type a number to see which line of each list prices it.
- **The Month menu** downloads the plan as CSV, saves and opens backups, and starts next month.
- **Undo** goes back 100 changes, until the page is reloaded or another tab changes the month. A drag or a held key is one change. Undo and Redo say when they cross a report, and when they change sent minutes or their cost, naming the destination, the supplier or the whole month.

## The finer rules

SPEC.md leaves these open, and the page decides them like this.

### Bills and plans

- **A promise** that's missed costs a flat fee, a price for each minute short, or both. **A discount** takes a percentage off all of the month's calls, and never off a penalty. Each is reached at exactly its number of minutes, and a supplier has at most one of each.
- **Money** is in dollars, and a price has up to five places. A supplier's calls, discount and penalty are each rounded once, to the nearest cent.
- **Quality** is a score from 0 to 100, for a supplier or a rate. It's averaged over the minutes to come, and never counts as money. Of plans that cost the same before rounding, the cheapest plan is the one with the best quality.
- **A destination is one prefix,** with one price from each supplier. No two share a prefix, and no two suppliers share a name.
- **A slider trades** with the cheapest other supplier, or the one that you choose, and then with the next cheapest. The cheapest route also takes up a change in the forecast, and planned minutes that lose their rate. A forecast that no supplier has a rate for is refused.
- **New minutes use up their own supplier's plan first,** stopping at zero, and the cheapest route takes up what's left. That's so for every report, and for a destination's form that lowers the forecast and keeps the prefix.

### Sent minutes

- **Raising a figure** adds minutes at today's price, so enter the traffic to date before a new list. Lowering it takes off the latest first, and a new prefix prices them all afresh. A month that was saved before prices were kept takes them from its own lists.
- **A destination's form asks** before it lowers sent minutes or changes their prefix, and gives the total before and after. A supplier or a destination that has any can't be removed.
- **The correction box,** "Also correct the price of minutes already sent", puts right a mistyped list. It's in the form of a supplier that has sent minutes, and starts off. It prices them all by the list being saved, even an unchanged one, and is refused if any would have no rate.
- **A list may withdraw a destination.** Its sent minutes stay under Traffic, keep their cost and count toward the promise and the discount. That figure can be lowered, but not raised.

### Rate lists

- **A doubtful rate is refused.** That's a decimal comma, a range or a list of prefixes, two columns of one kind, or a price with no decimal point beside a quality or on a line with spaces between its digits.
- **A list is refused if any cell says just "Blocked" or "Barred",** in any case and even as a heading. The page can't bar a prefix, so if you delete that line, a shorter prefix will price its calls.
- **A list with a "Country code" column** is refused if a prefix doesn't begin with its line's country code, which a code in letters never fits. The two are never joined.
- **Stray quotation marks** refuse a list or a report, at the line of the first. That covers ditto marks, and any pair that would join two lines that each have a prefix and a figure. A quoted name may hold a separator or a line break, unless it both begins and ends with one.

### Reports

- **The first line has the headings** Supplier, Prefix, Minutes and perhaps Destination, in any order or case. Other columns are ignored, and separators are as for rate lists. Suppliers match in any case. Minutes may have decimals, and a supplier's lines under one destination are added exactly and then rounded once, halves up.
- **A report is the whole month to date,** so a figure that it leaves out is zero. New minutes take today's price. Lowering takes off the latest, and needs the box "Also lower minutes already sent". That goes off whenever the text or the box for longer prefixes changes.
- **An unknown prefix is added as a destination** if it has minutes after rounding. It's named by its first Destination cell that isn't blank, or else like "+4474". A report never renames a destination.
- **The box "Count longer prefixes under my destinations"** starts off, and new text doesn't change it. With it on, a line is counted under the longest destination that it begins with, and its prefix is called a *dial code*. Lines that fit none are each added, even +331 and +3315. There are two exceptions.
  - A line isn't counted under a destination that has another price, or none, in its supplier's list today. If Alpha prices 4471 apart from 447, its line for 4471 is handled as it is with the box off.
  - The destinations that a report adds take in its other lines, if that gives other figures. So once Alpha's line adds +4471, the other suppliers' new minutes to 4471 and 44712 are counted there.
- **Old minutes stay where they were counted.** A destination remembers each supplier's minutes to each dial code, with their decimals, even in a figure that rounds to nothing. Whichever boxes are on, that many of a later line's minutes stay there and need no rate. So one dial code can have old minutes under +447 and new ones under +4471.
- **A dial code that falls** by a whole minute or more loses its own latest minutes, and needs the box for lowering, even if its destination's figure rises. But if a shorter or a longer form of it rises under the same destination, those are taken to be the same calls. The minutes to come and the plan go by the destination's figures.
- **Some minutes have no dial code.** They were typed by hand, saved before dial codes were kept, or reported only under their destination's own prefix, or that prefix has since been changed. They get the dial codes of whichever lines the next report counts under their destination.
- **The minutes to come** are set in one of two ways. "Keep the month's minutes" lowers them by as much as the destination's sent minutes rose, stopping at zero, or raises them by as much as those fell. "Follow the pace so far", through day D of a month of N days (28 to 31), makes them its sent minutes × (N − D) ÷ D, halves up. A destination with no sent minutes before or after is left alone, and one that nobody has a rate for gets none to come.
- **A report is refused as a whole** for an unknown supplier, a bad or doubtful figure, more cells than headings, new minutes with no rate, a result over the page's limits, or having no lines. The first 20 bad lines are listed by number, and a forecast over 100,000,000 is named by its destination.
- **A doubtful figure** has a sign, an exponent or a decimal comma, a range or a list of prefixes, or two columns of one kind. Whole minutes are doubtful if they seem to run on into a Destination cell or one with no heading, as in `Beta,447,1,400`. Between semicolons, so are `1.300` and `1,300`, unless another figure has a point that can only be a decimal one.
- **The preview** gives each supplier's new minutes, how many dial codes each destination took in, the new destinations, each lowered figure, each lowered dial code that new minutes would hide, each promise or discount won or lost, and the total before and after. Loading is one change.

### Saving

- **Start next month** always asks first. It keeps the suppliers and destinations, and clears the sent minutes, their prices and their dial codes. Each forecast becomes its destination's sent and remaining minutes together, up to 100,000,000, on the cheapest route, or zero if there's none.
- **Another tab's save** refuses a form whose destination or supplier it changed, and a yes to a destination's question or to next month. A report then needs a fresh preview, which turns off the box for lowering. A tab that has missed a save catches up at its next change, and refuses that change. One that couldn't save keeps its own month on the screen, and doesn't save it over another tab's.
- **The page asks before unsaved work is lost.** That's at Escape in a changed form, and on leaving with such a form or with a month that couldn't be saved.

## Limits

The first two are open questions for the owner.

- **The correction box prices by the destination's prefix,** even if a minute's dial code has another price by then.
- **Minutes with no dial code can't be followed out of their destination.** If a report counts some of those calls elsewhere, as when 4471 has its own price, they're new there, at today's price. That shows as a lowered figure only if the old destination's figure falls. So load a report with the box for longer prefixes on before you change a list or add a destination inside another. The same goes for a dial code that the switch splits or joins after it has left its destination.
- **Lowering a figure by hand** takes off the latest price's minutes, whatever their dial codes, and a report that still has them brings them back as new. Prices are kept for whole minutes, so when a dial code with decimals falls, one minute may come off at another of its destination's prices.
- **A longer prefix in a rate list only gets a warning,** and its calls are projected at the destination's price until you enter it by itself. The warning names the first such prefix, which may not be the dearest. There's none from a supplier that has no rate for the destination itself.
- **A rate list's other statuses, its currencies and its effective dates aren't read.** Every rate is taken to be open, in dollars and in force today.
- **Some mistakes can't be told from a good line.** `4471-9`, `44-45`, `44 33` and `+44 7400-7499` are each read as one prefix. Under `Prefix,Price,Note`, the line `44,0,12` is a free route, and under `Supplier,Prefix,Minutes,Calls`, the line `Beta,447,1,400` is 1 minute. Between tabs, `1.300` is 1 minute and `250,125` is 250,125. A fee of `2.000` is $2.00.
- **A prefix without its country code isn't always caught.** `33,3355,0.10` is read as +3355. Nor is a line checked whose country code is blank, or a list whose column has another heading.
- **A corrected report doesn't restore the forecast.** If a slip of 13,000 for 1,300 uses up the minutes to come, correcting it leaves 11,700 to come. Undo the first report instead, before you reload.
- **Following the pace keeps a forecast that has had no calls,** even on the last day, so a missed promise can still show as kept.
- **The search stops after 2,000 tries,** which covers any six suppliers, and then says "cheapest plan found". In trials it finished for ten, and usually not for twelve or fifteen, where it was up to 1.8% above the cheapest.
- **The cheapest plan can take minutes for thousands of destinations,** and the search starts again after any change to them, even of a name. The rest of the page works meanwhile.
- **The search ignores rounding,** so another plan may be up to 3 cents a supplier cheaper than "the cheapest", and a move may save up to 12 cents more than a suggestion.
- **Some controls have rough edges.** Traffic's search finds "447" but not "+447". Ctrl+Z in a slider's minutes field undoes only the text. The sliders are narrow in a window of 860 to about 960 pixels.
- **The month is kept only in the browser,** and backups are made by hand. A browser stores about 5 MB, which 250,000 rates or 40,000 destinations exceed, and the page says so if it can't save. One that's killed can lose its last minute of saves. A saved month that can't be read is set aside under the key `month.unread` at the next change, and the page has no way to fetch it.
- **Some changes rely on Undo.** Removing a supplier or a destination asks nothing. "Start an empty month" and "Load the example" replace whatever another tab saves while they ask.
- **Two tabs that save within a few milliseconds can lose a change.** A tab with an older version of the page drops the dial codes when it saves. One from before prices were kept drops those too, and can't read a month whose sent minutes have lost their rate. So reload such tabs.

## The code

In site/src, rules/ has the month and its bills, search/ finds the best plans, and forms/ reads and writes text. None of those has any state. desk.stet holds the month and saves it, views/ draws it, and app.stet has the claims about the whole page. Start with rules/month.stet, and for a report, with forms/report_sheet.stet. Throughout, a `code` is a destination's prefix, and a `dial_code` is a prefix as the switch wrote it.

The page uses Stet's look, data table, pagination, code field, uploads, undo, icons, dialogs, toasts, tabs, menus, tooltips and shortcuts. It leaves two parts that might have fitted. widgets/range_slider has two thumbs for one range, and a share needs one thumb, so the sliders are the browser's own. The data table's grid edits a record's fixed fields, and the traffic has a column for each supplier, so a destination is edited in a form.

# Call Minutes and Commitments

A page for a wholesale carrier's routing manager. It steers the rest of a month's international calls among suppliers, trading cheap rates and call quality against volume promises and discounts. It runs in the browser with no server, and saves the month there. It's written in Stet, whose pages are experimental, and has been tried only in Chromium.

    stet run --watch    # serves it at http://127.0.0.1:8080 (needs Node 22.15 or later)
    stet test           # runs the tests, some of them in Chromium
    stet prove          # proves the claims
    stet release        # writes the site to site/dist

## Using it

The first visit shows a made-up month. To enter your own, choose **Month → Start an empty month**.

- **Suppliers** has each supplier's promise, discount and rate list. Type the rates, paste them from a spreadsheet or load a CSV file. Type a number to see which line of each list prices it.
- **Traffic** has each destination's minutes sent so far, and how many are still to come.
- **Plan** has a slider for each route. The line above it is the month's total at each position, green where that's lower than now. Flags mark the cliffs, where any supplier's promise or discount is won or lost. A drag snaps to a cliff, and pressing a flag goes to its good side. The arrow keys move by 1%, or by a minute with Shift, and Page Up and Page Down go to the next cliff.
- Above the sliders are the dearer routes that would lower the total, and a chart of the best plans, from the cheapest to the highest in quality. Press one to use it.

Changes can be undone until the page is reloaded or another tab changes the month. The Month menu downloads the plan as CSV, and saves and opens backups.

## The rules

1. Calls are priced by the longest prefix that matches in that supplier's list.
2. Minutes already sent never move.
3. The remaining whole minutes are all assigned.
4. A supplier with no rate for a destination gets none of its traffic.

The brief leaves the rest open, and the page decides it like this.

- **A promise** that's missed costs a flat fee, a price for each minute short, or both. **A discount** takes a percentage off all of the month's calls, and never off a penalty. Each is reached at exactly its number of minutes, and a supplier has at most one of each.
- **Money** is in dollars, and a price has up to five places. A supplier's calls, discount and penalty are each rounded once, to the nearest cent.
- **One rate list covers the whole month,** so changing a price also reprices the minutes already sent.
- **A destination is one prefix, with one price from each supplier.** If a supplier has another price for a longer prefix inside it, the page warns you to enter that as a destination of its own.
- **Sent minutes** can be corrected in their destination's form. A supplier or a destination that has any can't be removed, and nor can the last rate that prices them.
- **A slider trades** with the cheapest other supplier, or the one that you choose, and then with the next cheapest. The cheapest route also takes up a change in the forecast, and planned minutes that lose their rate. A forecast that no supplier has a rate for is refused.
- **Quality** is a score from 0 to 100, for a supplier or for one of its rates. The page averages it over the minutes still to come, and never counts it as money in a bill.

## What's proved

These hold for every input, for calls that return. The claims are in site/src/rules.

- A route's price is that of the longest matching prefix, and there's a route whenever any prefix matches.
- Every month has all of its remaining minutes assigned, and none sent or planned with a supplier that has no rate. That includes a month that's loaded from the browser or a backup. A split that a slider, a suggestion or the search proposes is checked against this on every call, before it's stored.
- Changing the plan, or adding, changing or removing a supplier, leaves the sent minutes as they were. Adding or correcting a destination changes no other's figures, and a destination can be removed just when nothing has been sent there.
- A new destination is accepted just when its prefix is free and its minutes can be priced. When other edits are accepted is only tested.
- Each minute that's sent or planned is billed once, at its route's price. Penalties and discounts are as agreed, to the nearest cent, and no bill is negative. The total is the sum of the bills.
- A suggested route really is dearer, and the suggested split lowers the total by just the saving that's given.

## What's only tested

- **Against trying every possibility, on small generated months:** that each slider has all of its cliffs and no others, that its line passes through the real total, that no single move to a dearer route beats the suggestions, that the cheapest plan is the cheapest, and that no plan beats a dot of the chart on both price and quality. The search doesn't round to cents, so with real prices a plan could be a few cents cheaper still. It stops after 2,000 tries, which covers any six suppliers, and then says "cheapest plan found".
- **By examples:** reading figures and rate lists, who a slider trades with, the quality average, the warning about longer prefixes, and the downloads.
- **By page tests:** what the page shows and does, including drags, keys, a canceled touch, Undo, two tabs and a phone's width. The largest month tried has 150 destinations and 30,000 rates. A browser stores about 5 MB, and the page says so if it can't save.

## The code

In site/src, rules/ has the month and its bills, search/ finds the best plans, and forms/ reads and writes text. None of those has any state. desk.stet holds the month, and views/ draws it.

The page uses Stet's look, data table, pagination, code field, uploads, undo, icons, dialogs, toasts, tabs, menus, tooltips and shortcuts. It leaves two parts that might have fitted. widgets/range_slider has two thumbs for one range, and a share needs one thumb, so the sliders are the browser's own. The data table's grid edits a record's fixed fields, and the traffic has a column for each supplier, so a destination is edited in a form.

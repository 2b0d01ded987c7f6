# Curb Sign Rule Reader

A web page that reads a stack of parking signs. It draws the week for a vehicle, gives the first minute at which staying is a violation, and names the sign responsible. It has no server, and is written in Stet, whose pages are experimental. It has only been tried in Chromium.

    stet run --watch    # serves it, and prints its address
    stet prove --thorough && stet test --thorough --scripts
    stet release        # writes the site to site/dist

- **A supervisor** presses *Add a sign*, builds its clauses from menus, and drags the signs into their order of precedence. Under the pole, *Grace* sets the minutes that it gives after a time limit, and *Holidays* lists its holidays. *Poles* keeps several poles, and *Share* puts a copy of one in a link. Changes are saved in the browser. They can be undone until the page is reloaded or another tab makes a change, and that goes for deleting a pole too.
- **An officer** picks a vehicle, ticks its permits, and types an arrival or drags it along the week. The steps under the week show how the stay adds up.

## The rules

1. At each minute, the highest sign that applies to the vehicle decides. On that sign, the strictest clause that applies rules: a ban, then the shortest limit, then free parking.
2. While a sign decides, each of its limits that applies to the vehicle counts the minute, even where a shorter one rules. A zone's limit is a limit like any other. Limits of the same length on one sign share a clock, which counts a minute once. Other lengths, and other signs, have their own.
3. A permit lifts only the clauses that name it. Whatever they outranked then applies.
4. A minute is a violation if a ban rules, or if a limit that would count it is used up. The answer names the ban, or else the shortest such limit, and of equals the first on the sign.
5. The departure time never runs into a ban. With no grace, it's the first minute in violation, so two hours from 10:00 is "leave before 12:00".

A clock pauses outside its hours, and doesn't start over each day. Under "2 hours, 8 AM to 6 PM", a car that arrives at 5 PM has until 9 AM. A sign's clocks also pause while a higher sign decides, so a permit can shorten a stay: downtown, a truck that arrives at 8:30 AM has until 11 AM, or 10:30 AM with CONTRACTOR.

The week shows the clause that rules. A step lasts until another clause rules or a clock starts or stops, and shows what's left on each clock that counted. The last step tries each permit that the broken clause names, added to the vehicle's own, from the same arrival. It says that the permit *would lift this* if that puts off or removes the first violation. Otherwise it says that the permit *wouldn't help*, and names the sign that would then be responsible.

Hours include their first minute and not their last, and overnight hours belong to the day on which they begin. Alternate weeks run from Monday, and keep their step over New Year. A zone bans every kind of vehicle but its own. Permits' names are put in capitals, with plain spaces and no invisible characters. The page looks 366 days ahead. If it finds no violation, it says *No limit* where no clause can restrict the vehicle, leaving out those that have expired by the arrival, and otherwise *A year*. It counts minutes by the clock face, and warns if the device's clocks change before the departure. An arrival or a departure at a time which the clocks repeat or skip may get no warning.

A new sign that has only No parking, No stopping, Street cleaning or Permit parking only clauses goes on top. One that has only time limits goes just under the lowest sign that can ban or that has a time limit shorter than its own longest. Any other goes just under the lowest sign that can ban. If there's no such sign, it goes on top. Dates and holidays play no part in this. The sample poles, saved poles, links and edited signs keep their order, but a sign that's saved after another tab has removed it is placed as a new one.

A higher sign's limit, zone or free parking may set a ban aside, and the vehicle then doesn't count as banned. The warning lists each ban that's set aside for the vehicle, during its stay or in the 366 days from the week that's drawn. One more line names each other kind of vehicle for which a ban is set aside in those 366 days, with the ticked permits.

Another warning lists each limit that applies to the vehicle at a minute when a longer limit on a higher sign rules, in the 366 days from the week that's drawn. It has a line for each such pair of clauses, with the first such minute. A zone's limit counts. Free parking above a limit gets no line, and nor do other kinds of vehicle.

The *Longest stay* menus offer every 5 minutes up to an hour, 90 minutes, every hour up to 12, and 24, 48 and 72 hours.

A sign that's being built stays open whatever happens to its pole, and is saved to that pole. Saving puts back a sign or a pole that another tab has deleted, and the editor warns before it replaces another tab's change.

A sign whose clauses have all expired by the arrival is tagged *Expired*, and stays on the pole. Any other tag only looks at the sign's clauses for this kind of vehicle, and takes an expired one to be outside its hours. *Lifted by permit* means that the vehicle's permits lift them all, at any hour. *Lifted on arrival* means that they lift those that are in their hours, but not all the others. *Inactive on arrival* means that none is in its hours.

### Dates and holidays

A clause holds all year, for a season each year, or from one date to another. Both ends are included, and a season may run over New Year. In a year with no Feb 29, a season that ends on it ends on Feb 28, one that begins on it begins on Mar 1, and Feb 29 alone doesn't come. A date that's missing or doesn't exist, or a last date before the first, can't be saved. A clause has expired once its last date is over, or if its hours run past midnight, once their end comes on the next day. Seasons never expire.

Each pole has its own holidays. One has a name, and is one date, a month and day each year, or the 1st to 4th or last given weekday of a month each year. Two may share a day, none moves off a weekend, and one on Feb 29 comes only in leap years. A name keeps its capitals, and gets plain spaces. A new pole from the menu starts with the open pole's list. *Use for all poles* replaces every other pole's list with this one, even if it's empty, and one Undo takes that back. A holiday that's being edited is saved to its own pole, as a sign is. If another tab has changed or removed it meanwhile, the editor warns, and it's added as a new one.

A clause treats a holiday as any other day, unless it says *except holidays* or *and holidays*. The last applies on every holiday within its dates, whatever its weekdays and weeks, and needs no weekday. Overnight hours go by the day on which they begin. A clause that's off for the day is outside its hours, so whatever it outranked applies, and its clock pauses. Alternate weeks keep their step, and a missed day isn't made up.

The week names each holiday on its row. With a violation, the answer names each one from the arrival's date to the violation's. A warning says so if a clause mentions holidays and the pole lists none. The dates under a sign follow its dates and holidays, and end in "…" unless they're its last. The editor's *Falls on* menu only picks between the two sets of alternate weeks, so it shows them without either.

A link carries its pole's holidays, and changes no other pole's. A saved pole only counts as a copy if it has the same holidays too, in any order.

### Grace

Each pole has a grace of none, 5, 10 or 15 minutes. When the first violation is a used-up limit, a zone's included, the departure is later by that much, for every kind of vehicle. Grace is given once, and runs by the clock face, whatever the limits' hours and whichever other limit runs out. It stops early at the first minute in which the vehicle is banned. A ban that's lifted or set aside doesn't stop it.

*Leave before* and its date, *May stay*, the length under each kind of vehicle and the stay's line run to that departure. So do the warnings about a ban that's set aside and about the clocks changing. The answer has a *Grace* line only when some is given, which says how much. The first violation, the sign responsible, the violation's mark, the holidays in the answer, the steps, the tags and the advice on permits take no account of grace.

Grace is saved and undone as a sign is. A new pole from the menu starts with the open pole's, and *Use for all poles* doesn't copy it. A link carries it, and a saved pole only counts as a copy if it has the same grace. The sample poles have none, and nor does a save or a link from before there was grace.

### Using the page

A double click or tap that removes something, or closes a dialog or a menu, does that once and nothing else. A double tap is two within half a second, at about one spot. On a button that stays, such as *Undo* or *Next week*, each press counts.

An answer is always for the date and time that the arrival's fields show. While either is blank, unfinished or impossible, there's none. A year before 1000 counts as unfinished, and the week won't move the arrival before that year or after 9999.

The week keeps still during a press or a drag, and for half a second after it. If the answer grows or shrinks meanwhile, the rest of the page moves. *Show the arrival* and *Show the violation* wait until the press is over.

In a high-contrast theme (forced colors), bans are striped, limits are dotted and unrestricted hours are blank. The stay's line, and whatever is chosen or ticked, have the theme's highlight color.

## What's proved

These hold for any signs, holidays, grace, vehicle and arrival, whenever the code returns an answer. Two limits apply throughout. Minutes are counted by the clock face, so when the clocks change, a real stay can be an hour longer or shorter. And a vehicle doesn't count as *banned* while a higher sign sets the ban aside.

**When a clause applies** (calendar.stet, dates.stet, holiday.stet, schedule.stet, clause.stet)

- Weekdays, alternate weeks and dates are right for five million years each way from 1970.
- A clause covers exactly the minutes that its hours, weekdays, weeks, dates and choice about holidays give. The dates that are found for listing under it skip none.
- A clause never applies in hours that begin outside its dates, or on a holiday that it excepts. Holidays never change a clause that doesn't mention them.
- A clause expires just when the rules say, and never applies again.
- A holiday falls on just the days that it gives, and a search between two dates finds just those that fall then.

**Which clause rules** (clause.stet, precedence.stet)

- Every kind of rule bans a vehicle, except free parking, a time limit and its own zone. Its limit is the posted one.
- The clause that rules is the one that rule 1 gives, where the stricter of two is the one that allows the shorter stay. Only a higher sign can set a ban aside.
- A clause lets a vehicle off only because of the time, its kind, or a permit that the clause names. Gaining any other permit never stops that clause from ruling.

**The answer** (clocks.stet, stay.stet, pole.stet)

- The first violation is a real one, no earlier minute is, and the clause that's named is the one that rule 4 gives. If none is found, there's none as far ahead as the page looks.
- Each clock counts exactly the minutes that rule 2 says, and none passes its limit before the violation.
- The vehicle is never banned before its departure, with any grace.
- After a used-up limit, the departure is later by the whole grace, unless a ban begins sooner, and then it's that ban's first minute. After a ban, or with no grace, it's the violation's own minute.
- Grace never changes the first violation or the sign responsible.
- *No limit* means that the vehicle is never in violation, however long it stays.
- *May park from* is the first minute that isn't banned.

**What explains the answer** (overrides.stet, story.stet, advice.stet, standing.stet, timeline.stet)

- Each ban that's set aside during a stay or its grace gets a warning, as far ahead as the page looks. The warning names the clause that sets it aside, and is true at the minute that it gives. The other kinds of vehicle that are named are just those for which a ban is set aside.
- Each limit that applies while a longer one rules is found, in the days that are searched. Each pair of clauses comes with the first minute at which that happens, and no other limit is listed.
- The steps run from the arrival to the violation, and add up to the stay without its grace. Each names the clause that rules, and what's left on just the clocks that ran, which is never below zero.
- The last step gives the real offense, and the permits that its clause names. If a limit is used up, its steps add up to exactly that limit.
- A permit that *would lift this* puts off or removes the first violation. That doesn't promise a later departure: with grace, it can even be earlier. A permit that *wouldn't help* does neither, and the clause that's then named is the one that rule 4 gives.
- Each sign's tag is true. The responsible sign is never tagged *Expired*, *Lifted by permit* or *Not for this vehicle*. If the violation is on arrival, it's tagged as ruling.
- The periods from which a day is drawn have no gap or overlap, and each is right for all its minutes.

**Changing a pole** (pole.stet, beat.stet, draft.stet, holiday_draft.stet)

- A moved sign lands at the place asked for, an edited one is rewritten where it hangs, and a removed one goes. The other signs keep their clauses and their order.
- When a sign is added, whoever was banned still is.
- A new sign with only No parking, No stopping, Street cleaning or Permit parking only clauses isn't set aside by any sign that's there. It never gives a later departure, with or without grace.
- A new sign of only time limits never takes over from a limit that's shorter than its own longest. Recognizing such a sign is only tested. It can still lengthen a stay, since the clocks of lower signs pause while it decides.
- Changing a sign, a holiday, the grace or the name changes nothing else on that pole. Changing or adding a pole leaves the other poles alone.
- *Use for all poles* gives every pole the one list of holidays, and changes no name, sign or grace.
- A finished clause says what was chosen in the menus that are showing, and opening a clause fills those menus from it. The same goes for a holiday's date.

**Links** (link.stet, beat.stet, pole.stet)

- Once a link has been unpacked, its pole has the link's signs in their order, and the link's holidays and grace.
- A saved pole only counts as a copy if it has all of those too. It then gives the same ruling at every minute, the same first violation and the same departure.

## What's only tested

The proofs stop at values. It's only tested that the page passes them the chosen pole's signs, holidays and grace, the vehicle, the arrival and the week, that it looks a full 366 days ahead, and that it shows what comes back. That includes all of the words, such as "1 hr 30 min" for 90 minutes, and the drawing. A page test can't force colors, so test/high_contrast.py reads the built page's pixels in Chromium's emulation of them. It needs Python 3.

So are a new sign's exact place, the editor's controls and menus, which drafts count as finished, how permits and holidays' names are spelled, which permits an officer is offered, that a new pole gets the open one's holidays and grace and a link's pole doesn't, dragging and that the week keeps still, reading the arrival's fields, double clicks, saving, undo, two tabs at once, packing and unpacking a link, matching its name to a saved pole's, the warning that the clocks change, and the one that a pole lists no holidays. Nothing proves that the code always returns without a panic.

In case a claim misstates a rule, stays, departures with grace, periods, the advice on permits, the bans that are set aside and the limits that are outranked are also compared with a separate minute-by-minute model (model.tests). It covers six weeks from the arrival, on generated poles with every kind of rule, schedule, dates and holiday, and up to four signs of three clauses. Stays, departures, advice and those two warnings are also compared on signs that are crowded with up to five limits. For departures, a ban is added that begins soon after the violation.

## What's checked as it runs

A save is refused as it's read if it has no pole, a sign with no clauses, two signs on a pole with one id, a holiday with no name, or dates that don't exist or run backward. A link is refused if it has a clause or a holiday that its editor wouldn't save unchanged. Either is refused if it has a grace that the menu doesn't offer. Permits in both are respelled as they're read.

## The code

The rules and words are in site/src, the vars in site/src/state, and the views in site/src/views. Tests sit beside what they test.

Of Stet's parts, it uses the look, icons, sortable, undo, dialog, menus, toasts, tooltips, shortcuts and MultiSelect. It leaves out data_table, since the week is a drawing, the steps are a short story in a fixed order, and the holidays are a short list with no columns. It leaves out tabs and panes, since the signs and the answer are best seen together, and a sign has one good width. range_slider can't hold hours that run past midnight.

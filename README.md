# Curb Sign Rule Reader

This web page works out how long a vehicle may park under a stack of signs. A supervisor builds the signs from menus, and an officer tries a vehicle, its permits and an arrival time. The page draws the week, gives the first minute at which staying is a violation, and names the sign responsible.

It has no server, and saves everything in the browser. It's written in Stet, whose pages are experimental, and it has only been tried in Chromium.

## Start it

You need Stet, and Node 22.15 or later. Run this in the project's folder, and open the address that it prints.

    stet run

## Get an answer

A first visit shows a sample pole, Market St & 4th. Here is how long a truck may stay there on a Monday morning.

1. Under *Vehicle*, choose *Truck*.
2. Under *Arrives at*, enter January 11, 2027 and 8:30 AM.

The answer is **Leave before 11:00 AM**. The truck may stay 2 hr 30 min, and Sign 4: 2 hour parking is responsible. The other four kinds of vehicle say "banned", because the loading zone is for trucks. The steps under the week show how the stay adds up.

| From | Sign | What happens |
|-|-|-|
| 8:30 AM | Sign 3: Loading zone | 30 min counted, which leaves 0 min. |
| 9:00 AM | Sign 4: 2 hour parking | 2 hr counted, which leaves 0 min. |
| 11:00 AM | Sign 4: 2 hour parking | The 2 hour limit is used up. Permit ZONE A or DISABLED would lift this. |

Now tick *CONTRACTOR* under *Permits held*. The answer becomes **Leave before 10:30 AM**, and every kind of vehicle says "2h". That permit lifts the loading zone, so the two hours start at once. To try another arrival, type it, or press or drag on the week.

To enter a pole of your own, choose *New pole…* from *Poles*. Press *Add a sign*, build its clauses from the menus, and drag the signs into their order of precedence. A clause is one thing that a sign says, such as "2 hours, Mon–Fri, 8 AM to 6 PM". Under the pole, *Grace* sets the minutes that it gives after a time limit, and *Holidays* lists its holidays. *Share* puts a copy of the pole in a link.

## Three rules that must always hold

- **A time limit counts only the minutes during which its sign applies.**
- **A permit lifts only the restrictions that name it.**
- **The stated departure never runs into a period when the vehicle is banned,** with or without grace.

These come from the brief in SPEC.md, and all three are proved. A vehicle doesn't count as *banned* while a higher sign's limit, zone or free parking sets the ban aside, and the page warns of that.

## What's proved

The compiler proves these for any signs, holidays, grace, vehicle and arrival, whenever the code returns an answer. They count minutes by the clock face, so when the clocks change, a real stay can be an hour longer or shorter. The numbered rules are under [How a stay is worked out](#how-a-stay-is-worked-out).

**When a clause applies** (calendar.stet, dates.stet, holiday.stet, schedule.stet, clause.stet)

- Weekdays, alternate weeks and dates are right for five million years each way from 1970.
- A clause covers exactly the minutes that its hours, weekdays, weeks, dates and choice about holidays give. The dates that are found for listing under it skip none.
- A clause never applies in hours that begin outside its dates, or on a holiday that it excepts. Holidays never change a clause that doesn't mention them.
- A clause expires just when the rules say, and never applies again.
- A holiday falls on just the days that it gives, and a search between two dates finds just those that fall then.

**Which clause rules** (clause.stet, precedence.stet)

- Every kind of clause bans a vehicle, except free parking, a time limit and its own zone. Its limit is the posted one.
- The clause that rules is the one that rule 1 gives, where the stricter of two is the one that allows the shorter stay. Only a higher sign can set a ban aside.
- A clause lets a vehicle off only because of the time, its kind, or a permit that the clause names. Gaining any other permit never stops that clause from ruling.

**The answer** (clocks.stet, stay.stet, answer.stet)

- The first violation is a real one, no earlier minute is, and the clause that's named is the one that rule 4 gives. If none is found, there's none as far ahead as the page looks.
- Each clock counts exactly the minutes that rule 2 says, and none passes its limit before the violation.
- The vehicle is never banned during the stay that it's given, with any grace. The answer is *Can't park* just when it's banned on arrival.
- After a used-up limit, the departure is later by the whole grace, unless a ban begins sooner, and then it's that ban's first minute. After a ban, or with no grace, it's the violation's own minute.
- Grace never changes the first violation or the sign responsible.
- *No limit* means that the vehicle is never in violation, however long it stays.
- *May park from* is the first minute that isn't banned.

**What explains the answer** (overrides.stet, story.stet, advice.stet, standing.stet, timeline.stet)

- Each ban that's set aside during a stay or its grace gets a warning, as far ahead as the page looks. The warning names the clause that sets it aside, and is true at the minute that it gives. The other kinds of vehicle that are named are just those for which a ban is set aside.
- Each limit that applies while a longer one rules is found, in the days that are searched. Each pair of clauses comes with the first minute at which that happens, and nothing else is listed with them.
- The steps run from the arrival to the violation, and add up to the stay without its grace. Each names the clause that rules, and what's left on just the clocks that ran, which is never below zero.
- The last step gives the real offense, and the permits that its clause names. If a limit is used up, its steps add up to exactly that limit.
- A permit that *would lift this* puts off or removes the first violation. That doesn't promise a later departure: with grace, it can even be earlier. A permit that *wouldn't help* does neither, and the clause that's then named is the one that rule 4 gives.
- Each sign's tag is true. The responsible sign is never tagged *Expired*, *Lifted by permit* or *Not for this vehicle*. If the violation is on arrival, it's tagged as ruling.
- The periods from which a day is drawn have no gap or overlap, and each is right for all its minutes.

**Changing a pole** (pole.stet, placement.stet, beat.stet, clause_draft.stet, holiday_draft.stet)

- A moved sign lands at the place asked for, an edited one is rewritten where it hangs, and a removed one goes. The other signs keep their clauses and their order.
- When a sign is added, whoever was banned still is.
- A new sign with only No parking, No stopping, Street cleaning or Permit parking only clauses isn't set aside by any sign that's there. It never gives a later departure, with or without grace.
- A new sign of only time limits never takes over from a limit that's shorter than its own longest. Recognizing such a sign is only tested. It can still lengthen a stay, since the clocks of lower signs pause while it decides.
- Changing a sign, a holiday, the grace or the name changes nothing else on that pole. Changing, adding or deleting a pole leaves the other poles alone.
- *Use for all poles* gives every pole the one list of holidays, and changes no name, sign or grace.
- A finished clause says what was chosen in the menus that are showing, and opening a clause fills those menus from it. The same goes for a holiday's date.

**Links** (link.stet, beat.stet, copies.stet)

- Once a link has been unpacked, its pole has the link's signs in their order, and the link's holidays and grace.
- A saved pole only counts as a copy if it has all of those too. It then gives the same ruling at every minute, the same first violation and the same departure.

## What's only tested

The proofs are about the calculations, and say nothing of the screen or the browser. These are tested on examples, and aren't proved.

- The page gives the calculations the chosen pole, vehicle, arrival and week, and looks a full 366 days ahead.
- It shows what comes back. That includes all of the words, such as "1 hr 30 min" for 90 minutes, the drawing and the high-contrast theme.
- It warns when the clocks change, and when a pole lists no holidays.
- It reads the arrival's fields, offers the right permits, follows a drag, keeps the week still and handles double clicks.
- The editors' controls and menus work, only finished drafts can be saved, and names are spelled as the rules say.
- A new sign goes in exactly the right place. A new pole gets the open one's holidays and grace, and a link's pole doesn't.
- Saving and undo work, with two tabs at once too. A link is packed and unpacked, and its name is matched to a saved pole's.

Nothing proves that the code always returns without a panic.

A claim could also misstate a rule. So stays, departures, periods, the advice on permits, the bans that are set aside and the limits that are outranked are compared with a separate minute-by-minute model. It covers six weeks from the arrival, on generated poles with every kind of rule, schedule, dates and holiday, and up to four signs of three clauses. All but the periods are also compared on signs that are crowded with up to five limits. For departures, a ban is added that begins soon after the violation.

## The rules in full

### How a stay is worked out

1. At each minute, the highest sign that applies to the vehicle decides. On that sign, the strictest clause that applies rules: a ban, then the shortest limit, then free parking. A zone bans every kind of vehicle but its own, and its limit is a limit like any other.
2. While a sign decides, each of its limits that applies to the vehicle counts the minute on a clock, even where a shorter one rules. Limits of the same length on one sign share a clock, which counts a minute once. Other lengths, and other signs, have their own.
3. While a clause is lifted by a permit, or is outside its hours, whatever it outranked applies.
4. A minute is a violation if a ban rules, or if a limit that would count it is used up. The answer names the ban, or else the shortest such limit, and of equals the first on the sign.
5. The departure is the first minute in violation, so two hours from 10:00 is "leave before 12:00". If that violation is a used-up limit, the departure is later by the pole's grace, which is none, 5, 10 or 15 minutes for every kind of vehicle.
6. Grace is given once, and runs by the clock face, whatever the limits' hours and whichever other limit runs out. It stops early at the first minute in which the vehicle is banned. A ban that's lifted or set aside doesn't stop it.

A clock pauses outside its hours and while a higher sign decides, and doesn't start over each day. Under "2 hours, 8 AM to 6 PM", a car that arrives at 5 PM has until 9 AM. So a permit can shorten a stay, as it does for the truck above.

The page looks 366 days ahead. If it finds no violation, it says *No limit* where no clause can restrict the vehicle, leaving out those that have expired by the arrival. Otherwise it says *A year*.

### When a clause applies

- **Hours** include their first minute and not their last. Overnight hours belong to the day on which they begin. On a day when a clause is off, it's outside its hours, and that day isn't made up.
- **Alternate weeks** run from Monday, and keep their step over New Year and holidays.
- **Dates.** A clause holds all year, for a season each year, or from one date to another. Both ends are included, and a season may run over New Year. In a year with no Feb 29, a season that ends on it ends on Feb 28, one that begins on it begins on Mar 1, and Feb 29 alone doesn't come.
- **A clause has expired** once its last date is over, or if its hours run past midnight, once their end comes on the next day. Seasons never expire.
- **Holidays** belong to a pole. Each has a name, and is one date, a month and day each year, or the 1st to 4th or last given weekday of a month each year. Two may share a day, none moves off a weekend, and one on Feb 29 comes only in leap years.
- **On a holiday,** a clause applies as on any other day, unless it says *except holidays* or *and holidays*. The last applies on every holiday within its dates, whatever its weekdays and weeks, and needs no weekday.

### What the page shows

- **The arrival.** An answer is always for the date and time that the fields show. While either is blank, unfinished or impossible, there's none. A year before 1000 counts as unfinished, and the week won't move the arrival before that year or after 9999.
- **Grace** counts in *Leave before* and its date, *May stay*, the length under each kind of vehicle, the stay's line and the warnings about the stay. The answer has a *Grace* line only when some is given, which says how much. Everything else, including the violation's mark and the steps, takes no account of grace.
- **The week** shows the clause that rules, and names each holiday on its row. With a violation, the answer names each holiday from the arrival's date to the violation's.
- **A step** lasts until another clause rules or a clock starts or stops, and shows what's left on each clock that counted.
- **The last step** tries each permit that the broken clause names, added to the vehicle's own, from the same arrival. It says that the permit *would lift this* if that puts off or removes the first violation. Otherwise it says that the permit *wouldn't help*, and names the sign that would then be responsible.
- **Tags.** A sign whose clauses have all expired by the arrival is tagged *Expired*, and stays on the pole. Any other tag only looks at the sign's clauses for this kind of vehicle, and takes an expired one to be outside its hours. *Lifted by permit* means that the vehicle's permits lift them all, at any hour. *Lifted on arrival* means that they lift those that are in their hours, but not all the others. *Inactive on arrival* means that none is in its hours.
- **The dates under a sign** follow its dates and holidays, and end in "…" unless they're its last. The editor's *Falls on* menu only picks between the two sets of alternate weeks, so it shows them without either.

### Warnings

- One warning says so if a clause mentions holidays and the pole lists none.
- One lists each ban that's set aside for the vehicle, during its stay or in the 366 days from the week that's drawn.
- One names each other kind of vehicle for which a ban is set aside in those 366 days, with the ticked permits.
- One lists each limit that applies to the vehicle at a minute when a longer limit on a higher sign rules, in those 366 days. It has a line for each such pair of clauses, with the first such minute. Free parking above a limit gets no line, and nor do other kinds of vehicle.
- One says so if the device's clocks change before the departure. An arrival or a departure at a time which the clocks repeat or skip may get no warning.

### Editing

- **A new sign** that has only No parking, No stopping, Street cleaning or Permit parking only clauses goes on top. One that has only time limits goes just under the lowest sign that can ban or that has a time limit shorter than its own longest. Any other goes just under the lowest sign that can ban. If there's no such sign, it goes on top. Dates and holidays play no part in this, and only a new sign is placed in this way.
- **The *Longest stay* menus** offer every 5 minutes up to an hour, 90 minutes, every hour up to 12, and 24, 48 and 72 hours.
- **A date** that's missing or doesn't exist, or a last date before the first, can't be saved.
- **Names** get plain spaces. A permit's is put in capitals, and loses any invisible characters. A holiday's keeps its capitals.
- **An editor** stays open whatever happens to its pole, and saves its sign or holiday to that pole. If another tab has deleted the pole, saving puts it back. A sign that another tab has removed is placed as a new one, and the editor warns before it replaces another tab's change. If another tab has changed or removed a holiday, the editor warns, and adds it as a new one.
- **A new pole** from the menu starts with the open pole's holidays and grace. The sample poles have no grace.
- ***Use for all poles*** replaces every other pole's holidays with this one's, even if it has none, and doesn't copy the grace. One Undo takes that back.

### Saving and links

- Every change to a pole is saved in the browser. It can be undone until the page is reloaded or another tab makes a change, and that goes for deleting a pole too.
- A link carries a pole's signs in their order, its holidays and its grace, and changes no other pole. A saved pole only counts as a copy if it has all three the same, though its holidays may be in any order.
- Saves and links are checked each time that they're read. A save is refused if it has no pole, a sign with no clauses, two signs on a pole with one id, a holiday with no name, or dates that don't exist or run backward. A link is refused if it has a clause or a holiday that its editor wouldn't save unchanged. Either is refused if it has a grace that the menu doesn't offer.
- A save or a link has its permits respelled as it's read, and one from before there was grace has none.

### Pressing and seeing

- A double click or tap that removes something, or closes a dialog or a menu, does that once and nothing else. A double tap is two within half a second, at about one spot. On a button that stays, such as *Undo* or *Next week*, each press counts.
- The week keeps still during a press or a drag, and for half a second after it. If the answer grows or shrinks meanwhile, the rest of the page moves. *Show the arrival* and *Show the violation* wait until the press is over.
- In a high-contrast theme (forced colors), bans are striped, limits are dotted and unrestricted hours are blank. The stay's line, and whatever is chosen or ticked, have the theme's highlight color.

## The code

    stet run --watch                    # serves the page, and follows your edits
    stet prove --thorough               # proves the claims
    stet test --thorough --scripts      # runs the tests, which need Chromium and Python 3
    stet release                        # writes the site to site/dist

The rules and words are in site/src, the vars in site/src/state, and the views in site/src/views. To see how an answer is reached, start at answer.stet, and follow it to stay.stet and precedence.stet.

Each .tests file sits beside what it tests, except for four that the others share. helpers.tests has sample clauses, views/driver.tests has the page tests' steps, cases.tests generates poles, and model.tests is the model. The models and the spec functions repeat the code on purpose, so that one slip can't change both. Don't merge them with it. A page test can't force colors, so test/high_contrast.py reads the built page's pixels in Chromium's emulation of them.

Of Stet's parts, the page uses the look, icons, sortable, undo, dialog, menus, toasts, tooltips, shortcuts and MultiSelect. It leaves out data_table, since the week is a drawing, the steps are a short story in a fixed order, and the holidays are a short list with no columns. It leaves out tabs and panes, since the signs and the answer are best seen together, and a sign has one good width. It leaves out range_slider, which can't hold hours that run past midnight.

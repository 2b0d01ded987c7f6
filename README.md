# Curb Sign Rule Reader

A web page that reads a stack of parking signs. It draws the week for a vehicle, gives the first minute at which staying is a violation, and names the sign responsible. It has no server, and is written in Stet, whose pages are experimental. It has only been tried in Chromium.

    stet run --watch    # serves it, and prints its address
    stet prove --thorough && stet test --thorough --scripts
    stet release        # writes the site to site/dist

- **A supervisor** presses *Add a sign*, builds its clauses from menus, and drags the signs into their order of precedence. *Poles* keeps several poles, and *Share* puts a copy of one in a link. Changes are saved in the browser, and can be undone.
- **An officer** picks a vehicle, ticks its permits, and types an arrival or drags it along the week. The steps under the week show how the stay adds up.

## Open questions

The brief leaves these open. This is what the page does today.

- **Does a limit start over each day?** No, its clock pauses. Under "2 hours, 8 AM to 6 PM", a car that arrives at 5 PM has until 9 AM, and one that arrives at 4 PM has until 8 AM. Starting over would give a later departure, so this is the safer reading.
- **Can a time limit take precedence over a ban?** Yes, if its sign is higher, since a loading zone above "No parking" needs that. The vehicle then doesn't count as banned, and the page shows a warning that names both signs. A new sign goes under every existing ban, so adding one never overrides those.
- **Does an outranked limit still apply?** No, its clock pauses while another clause rules.

## The rules

1. At each minute, the highest sign that applies to the vehicle decides. On that sign, the strictest clause that applies rules: a ban, then the shortest limit, then free parking.
2. A time limit counts only the minutes in which its clause rules. Each clause has its own clock.
3. A permit lifts only the clauses that name it. Whatever they outranked then applies.
4. The departure time never runs into a ban. It's the first minute in violation, so two hours from 10:00 is "leave before 12:00".

Hours include their first minute and not their last, and overnight hours belong to the day on which they begin. Alternate weeks run from Monday, and keep their step over New Year. A zone bans every kind of vehicle but its own. Permits' names are put in capitals. The page looks 366 days ahead, and knows no holidays. It counts minutes by the clock face, and warns if the device's clocks change before the departure.

## What's proved

These hold for any signs, vehicle and arrival, whenever the code returns an answer.

- The clause that rules is the one that rule 1 describes, and only a higher sign can set a ban aside (precedence.stet).
- A clause lets a vehicle off only because of the time, its kind, or a permit that the clause names. A clause that rules goes on ruling when the vehicle gains any other permit (clause.stet, precedence.stet).
- The violation that's found is one, no earlier minute is, and the sign that's named rules at that minute. If none is found, there's none in 366 days. Before the departure, no minute is ruled by a ban and no limit is overstayed (stay.stet).
- "May park from" is the first minute that isn't banned (stay.stet).
- The periods from which a day is drawn have no gap or overlap, and each is right for all its minutes (timeline.stet).
- A new sign has no ban below it, moving a sign loses none, and changing or adding a pole leaves the other poles alone (pole.stet, beat.stet).

## What's only tested

The proofs take three things as given: which minutes a clause's days and hours cover, whether each kind of rule bans, limits or allows a vehicle, and which of two clauses is stricter. Those are tested with examples, and whole stays under weekly and alternate signs are compared with a separate minute-by-minute model.

Everything that the page shows and does is only tested too: its words, the drawing, the steps and their sums, the warnings, the editor, dragging, saving, undo, two tabs at once, and links.

## The code

The rules and words are in site/src, the vars in site/src/state, and the views in site/src/views. Tests sit beside what they test.

Of Stet's parts, it uses the look, icons, sortable, undo, dialog, menus, toasts, tooltips, shortcuts and MultiSelect. It leaves out data_table, since the week is a drawing and the steps are a short story in a fixed order. It leaves out tabs and panes, since the signs and the answer are best seen together, and a sign has one good width. range_slider can't hold hours that run past midnight.

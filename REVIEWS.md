# Reviews

## January 8, 2027, at 83b2d4d (after grace)

I drove the built page in Chromium. Dates are in 2027, and the vehicle is a car with no permits.

I compared it with a minute-by-minute model of my own, for 2,928 arrivals at 488 random poles with every kind of rule, schedule, holiday and grace, around New Year and Feb 29 too. Another 252 arrivals ran out of time within minutes of a ban. The first violation, its sign and the departure always agreed, and at the random poles so did *May park from*, each kind's length and the week.

I also tried double clicks, Ctrl+Z in a menu and in a dialog, 301 undos, two tabs, going Back to a page after another tab's change, a full storage, a save that was cut short, links that were repeated, cut short or had a bad grace, odd permit names, and both changes of the clocks. Nothing was lost without a warning. With 10 signs of three clauses and 15 holidays, a change took under a second. With 40 such signs it took 3 to 5 s, and opening the pole took 16 s.

### Bugs

1. **On a phone, dragging along one day sets the arrival on the day before.** Use a touch screen that's 390 by 844, and Market St & 4th as it comes, with an arrival on Jan 11 at 10:00 AM. Put a finger in the middle of Saturday's row at 10 AM, slide it level to 8 PM an hour at a time, and lift it.
   - Right: Sat Jan 16 at 8:00 PM, and "Leave before 6:00 AM Mon, Jan 18", as a tap on that spot gives. README.md says that an officer drags the arrival along the week, and the finger never changed height.
   - Seen: **Fri Jan 15** at 8:00 PM, and "Leave before 10:00 AM Sat, Jan 16". Past 6 PM the week jumps up and down by 35 px under the finger, and the arrival flips between Saturday and Friday at each move. It's the same at widths of 360, 412 and 430. With a mouse at 390, a wobble of one pixel during a press flips it too. At widths from 600 to 1400, the week stayed still at this pole.
2. **An arrival date that doesn't exist gets the answer for a date that nobody asked about.** At Market St & 4th, with an arrival on Jan 11 at 10:00 AM, click the date's month and type 04312027, a key at a time.
   - Right: no answer, as when the field is blank. There's no April 31, and the editors refuse such a date.
   - Seen: the field says 04/31/2027, and the answer is "Leave before 12:00 PM **Sat, Apr 3**, the same day". 02292027 gives Tue, Feb 2. The page goes on answering for that day as the time, the vehicle and the permits are changed. With just the time's hour erased, the old answer stays too. This one is minor, since the date field turns red, and leaving it brings a notice that it's invalid.

### For the owner to decide

README.md allows each of these, and each could hurt someone.

- **A permit that "would lift this" can bring the departure forward.** Give a pole 15 minutes of grace, and put "2 hours, except with permit A" above "No stopping, 12:05 to 1 PM". Arriving at 10:00 AM, the car must leave before 12:15 PM, and is told "Permit A would lift this". With A, it must leave before 12:05 PM.
- **The departure can run through a posted ban that a higher sign sets aside.** With "2 hours" above "No stopping, 11 AM to noon", a car that arrives at 10:00 AM is told noon, with a warning. It happens in the grace too, as in the case above, where the limit that sets the ban aside is already used up.
- **Adding a stricter limit can lengthen a stay, with no warning.** Under "2 hours, 8 AM to 6 PM", a car that arrives on a Monday at 9:05 AM has until 11:05 AM. Add "1 hour, 8 to 10 AM", and it has until noon, since the first sign's clock pauses.
- **A new sign with both a limit and a ban cancels a shorter limit, with no warning.** Under "15 minutes, 8 AM to 6 PM", add one sign that says "4 hours, 9 AM to 6 PM" and "No parking, 2 to 5 AM". It goes on top, and a car that arrives on a Monday at 10:00 AM gets 4 hours.
- **Grace stops where a ban begins,** which is README.md's open question. It does as described there.
- **The warning that the clocks change is far from the answer,** under the steps. In Los Angeles, two hours from 12:30 AM on Nov 7 is "Leave before 2:30 AM", which is three real hours. One hour is "1:30 AM", with no warning, though that time comes twice.

## January 8, 2027, at 827dcac (a second look)

The code is the same as in the review above, so its two bugs are still open. I drove the released page in Chromium, with a mouse, keys and emulated touch, and looked mostly at the supervisor's side. Dates are in 2027, and the vehicle is a car with no permits.

I built or edited 40 signs by random choices in the menus, some with odd permit names. Each reopened with the same choices, and was undone and redone exactly. Links to those poles gave the same page in a fresh browser profile. I also tried dragging signs by mouse and by finger, scrolling over them, Undo during a drag, permits that were typed and not entered, 30 arrivals typed a key at a time, two-digit years, the years 1000 and 9999, *Now* in four odd time zones, and blocked storage. Saves and links from two earlier versions opened, and a tab that still ran one of those couldn't save over newer data. At both sample poles, the week stayed still as the arrival changed, at widths from 600 to 1920.

### Bugs

1. **A double click on a holiday's Remove button also removes the next holiday, with no notice.** Use a window of 1400 by 844. At Market St & 4th, add New Year's Day (Jan 1), MLK Day (Jan 18) and Presidents' Day (Feb 15), and set Sign 4 to *Except holidays*. Arriving on Jan 18 at 10:00 AM, the answer is "Leave before 4:00 PM". Scroll to about 100 px short of the page's end, and double-click *Remove New Year's Day*.
   - Right: only New Year's Day goes, and the answer stays 4:00 PM. Nobody chose MLK Day, and a double click on a sign's Remove button takes just that sign.
   - Seen: **MLK Day goes too**, and the answer is "Leave before **12:00 PM**", by Sign 4, so a car could be ticketed on the holiday. One Undo brings back only MLK Day, and after a reload both are gone for good. It's the same with 80 or 300 ms between the clicks, and with a double tap at 390 by 844. With the page scrolled to its very end, only one went.
   - On that phone, a double tap on *Remove clause 1*, just after giving a new sign three clauses, also removed two. That matters less, since nothing has been saved yet.

### For the owner to decide

Neither SPEC.md nor README.md rules these out, and each could hurt someone.

- **A new, shorter limit can have no effect at all, with no warning.** At Alder Ave & 19th, add "15 minutes, Mon–Fri, 9 AM to 6 PM". It goes under the 4 hour sign, because that sign also has a ban at night. A car that arrives on Jan 11 at 10:00 AM still gets 4 hours. The only hint is the tag *Outranked on arrival*.
- **Opening a link in another tab can make a deletion final.** Delete Alder Ave & 19th, and open a link to a pole that isn't saved yet in a second tab. In the first tab Undo is now off, while its notice still says "Deleted Alder Ave & 19th. Undo brings it back."
- **In a high-contrast theme, the week isn't drawn and choices don't show.** With Chromium's emulation of forced colors, the week has its labels and pins but no bars or stay's line, so nothing shows where a ban ends. The chosen vehicle looks like the others, and so do the ticked days in the editor. The answer and the sign's preview can still be read.

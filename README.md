# Private Cycle Calendar

A menstrual diary that stays in your browser. It groups the days you bled into periods, shades a likely window for the next start, and keeps score of its earlier windows. It gives no contraceptive or medical advice.

- **Calendar:** tap the days you bled. A marked day opens at one tap, and clears at the next. Choose *Add notes*, or use the arrow keys, to open a day without marking it, and add spotting, symptoms or a note. If the open day's bleeding wasn't a period, turn on *Not a period*. Under *Pauses* you can begin, end, add, change or remove a pause.
- **Cycles** lists each cycle and the latest period, and lets you count a cycle or leave it out.
- **Symptoms** lines them up by days before a period, to show which tend to come first.
- **Scorecard** sets each past window beside the day that the period started.
- **Your data** backs up, restores and erases the diary. *Explore a sample diary* shows a made-up year.

It's written in Stet, whose pages are experimental, and has been tried only in Chromium, which also stood in for a phone and a high-contrast theme.

    stet run --watch    # serves it at http://127.0.0.1:8080, with Node 22.15 or later
    stet test           # some tests need Chromium
    stet test --scripts # also opens the built site offline, and with forced colors
    stet prove
    stet release        # writes a static site to site/dist, which works in any folder

## The page's rules

No clinician has reviewed these.

| | |
|-|-|
| A new period | Light, medium or heavy bleeding after seven days without any. Spotting is ignored, and so is bleeding on a paused day or one that's *Not a period*. |
| The usual length | The median of the latest six cycles that count. See below for how to work it out. |
| "About twice" | 1.7 times the usual length, or more. It's judged afresh as the usual length changes, until you answer, so a query can lapse: after 28, 28, 28, a cycle of 48 is queried, but four of 29 later it counts. An answer lapses if either of its cycle's dates moves. |
| A very short cycle | One of under 15 days is left out, unless you count it. |
| The window | From the shortest to the longest of those six, with a day more on each side. It's three days for one cycle, and two for two. With none, it's 21 to 35 days. It leaves out the week after the last bleeding. |
| "Logged by then" | Entered by the end of the day before the period started, by the device's clock, and before its first day was first marked, in case the clock has gone back. So periods that are filled in from memory improve the next window, but never an earlier one. |
| The window that's scored | The last one for that period that a day ended with, even if long bleeding, a pause or a mistaken mark then took it away. Spotting may move its "As it stood on", but not its days. |
| What isn't scored | A cycle that now has a paused day, a period with no window given in advance, a cycle that you say has a missed entry, and one that was queried when the period that ended it was logged, for as long as it's queried. Any other keeps its score whatever periods come later, even if the other screens now query it or it's a one-off. |
| A corrected period | For the scorecard, a period as it stood then and one as it stands now are the same if they overlap or have fewer than seven clear days between them. The next period's row keeps its window as it was given, unshifted. Move a period further, and that row is "Not scored: no window then", even if it was a miss, until you put it back. |
| A corrected cycle | Moving either of its dates makes it a new cycle, which the scorecard judges as logged at that moment. Putting the date back restores its row. |
| A day that hasn't come | It can't be marked. If one has bleeding or spotting, because the device's date has gone back, it still counts, and Calendar shows a notice of the latest. You can clear that one after a yes, with no Undo, and its symptoms and note stay. If it comes while you're being asked, it's kept. |
| The open day | Coming back to the tab opens today, if the date has changed since you opened a day. A tab that stays in view keeps its day. |
| Undo | It's for the latest tap or answer, and goes once you set a flow or an answer another way. A tap's also goes when you turn *Not a period* on or off, or open a pause's form, and an answer's when you change your pauses. |
| A tap's messages | In a wide window they're beside the calendar. In a narrow one they go to the top or the bottom, whichever is further from the day that you tapped, and follow as you scroll. From 360 by 640 up, they cover neither its week nor the weeks just above and below it. |
| What a diary has | *Your data*, Restore and Erase give its periods, its days of bleeding or spotting (in a period or not), its pauses and its days of notes. The middle two are left out when there are none. |
| A high-contrast theme | Marks differ by shape. Spotting is a dotted ring, light a thin one, medium a thick one and heavy a full disc. The window is dashed, paused days are hatched, and the open day has a frame. So does each square in Symptoms that has any shade. |
| Your own symptoms | Enter saves what you typed, as leaving the field does, and nothing if it's empty. A suggestion is saved only if you click it, or move to it with the arrow keys and press Enter. |
| When a symptom begins | The median of its earliest day in the 14 before each of the latest 12 periods, or on their first day. It needs two periods, and days of the period before don't count. |

### Not a period

| | |
|-|-|
| The switch | A day of light, medium or heavy bleeding has one, for that day alone. It starts off, and can't be changed on a day that hasn't come. |
| With it on | The day keeps its flow, symptoms and note, and has its own mark on the calendar. Periods are grouped as if it had no bleeding, so one can run across it. No cycle is left out, and its symptoms still count. |
| Changing the flow | Light, medium and heavy leave it on. Clearing the day, or making it spotting, turns it off. The Undo of a tap that cleared the day brings back the flow and the switch together. |
| Turning it off | You get the periods, answers and next window that you'd have had without it. |
| On the scorecard | Turning it on or off is a correction, like clearing or marking the day, and is dated like one. So it improves the next window, but never an earlier one. **It takes your word:** if the day alone was a period, its row goes, even a miss, and the next period is scored by the last window given for the one before. |
| On a paused day | It stays when the pause is changed or removed. You're still offered to end a pause that's on. The last day that's suggested for that day passes over earlier days that are *Not a period*, unless the open day is one too. |

### Pauses

| | |
|-|-|
| A pause | It has a first day and, once it's over, a last day. Both are paused, and until it's over so is every later day. The page asks for no reason. |
| What's refused | A date that hasn't come, a last day before the first, and two pauses that share a day. So is a backup in which one of those was ever entered. |
| If the device's date goes back | A pause still counts, and can be changed or removed. A date that you leave as it was isn't refused. |
| A paused day | You log it as usual, and the calendar shows it. Periods are grouped as if it had no bleeding, so one can run across a short pause. Symptoms ignores the day, but still counts the period that follows. |
| A cycle with a paused day | It's "Left out: paused", is never queried, and plays no part in the usual length. Its answer is kept, but can't be changed meanwhile. |
| The window and the cycle day | Once a pause begins, there's neither until a period starts after it. |
| Bleeding while a pause is on | You're told that it starts no period, and offered to end the pause. The last day that's suggested is the one before that bleeding began. |
| *End the pause*, at the top or under *Pauses* | These take your latest bleeding, grouped as a period would be without this pause, and passing over days that are *Not a period*. If it began after the pause's first day, and has a day among the last seven (today included), they suggest the day before it began, and the form says why. Otherwise they suggest today. **It's a guess,** and you can change it. |
| *Carry on* | Earlier cycles count as before. |
| *Start afresh* | A new stretch begins after the pause's last day. The usual length, the window, the figures in Cycles, Symptoms and Calendar's queries use only the latest stretch. A period belongs to the stretch that it starts in. Earlier cycles with no paused day are "Before a fresh start", and can still be answered. |
| Past windows | Each uses the pauses as they had been entered by then. One that's entered from memory improves the next window, but never an earlier one. |
| "Not scored: paused" | It comes ahead of any other reason, and the row still shows the window that was given, if any. **Like a missed entry, this takes your word:** a pause that you add afterward takes a miss, or a hit, out of the score. |
| Queries on the scorecard | It covers every stretch, and judges a cycle by its own stretch's usual length. If you take a pause off a cycle that was logged under it, it counts as queried then if it would have been but for its paused days. |
| Removing a pause | It needs a yes. You get the periods, answers, symptoms and next window that you'd have had without it. |

### Working out the usual length

Take the cycles of one stretch, and cross out those that are left out: those with a paused day, those you answered were a missed entry or a one-off, and unanswered ones of under 15 days. One of the rest *counts*, by a given length, if it's under 1.7 times that length or you've confirmed it.

1. **Guess short, but pass over two odd months.** With six cycles or fewer left, guess 21 days. With more, list the latest twelve that are under 48 days or confirmed, and guess the third shortest, or the longest if there are fewer than three. If that's under 21, or there are none, guess 21.
2. **Take the median** of the latest six cycles that count by the guess. Of two middle values take the lower, and if none counts take 28. That's the new guess. Repeat this step until the guess stays the same: that's the usual length.

For 45, 48, 50, 49, 48, 50, 28, the list is 45 and 28, so the guess is 45. By that they all count, and the median of the latest six is 48. By 48 they all still count, so 48 days is usual.

**The limit.** Lengths alone can't tell short cycles from missed entries, so the rule can be wrong either way.

- It mostly errs by asking. In a diary of six cycles or fewer, one short cycle can get the long ones queried: in 22, 44, 44, both 44s are. So can three short cycles among those twelve. Confirming the long ones puts that right.
- In a longer diary with at most two short cycles among those twelve, it can take the long ones as real without asking. So 22 and then six of 44 gives 44, and 28, 28, 35 and then four of 56 gives 56, even if those were all missed entries. But cycles of 48 days or more need a confirmed cycle, or one of 29 to 47 days, to let the first of them in: among 28s alone, any number of 56s stay queried until you answer.

## What's proved

The proofs are mostly about the rules in site/src/rules. They say that an answer is right if one is given. It's proved that the search for the usual length and the scoring always end, but not that nothing panics: indexes and sums are checked as the page runs.

**For every rule below, it's only tested** that each control makes the change that it names, and that the page passes the rules the right values and draws their answers. Undo, where messages go, the high-contrast look, saving, making and restoring backups, and opening offline are only tested too.

**Spotting alone never starts a new cycle.**

- A period starts on exactly those days of bleeding that follow a clear week. A day that's paused or *Not a period* counts as clear. Each remaining day of bleeding is in just one period.
- No period starts or ends on a day of spotting.
- Adding spotting to a day with no bleeding leaves the next window alone. It also leaves each scorecard row's window and result alone, unless the device's clock has gone back since that day was last edited.

**A cycle of about twice the usual length is queried before it affects predictions.**

- An unanswered cycle of the latest stretch, with no paused day, is queried exactly when it's 1.7 times the usual length or more. A queried cycle doesn't count.
- The window has exactly the days that *The page's rules* give, from the latest period and the latest six cycles that count. There's a window whenever that leaves any day, unless a pause has begun since that period did.
- The usual length is the median of those six, and the first guess is the one in step 1. Several lengths may fit, and it's only tested that the page finds the one that step 2 leads to.
- If every cycle is either 28 days or less, or 48 or more and unconfirmed, the long ones never become usual. The same goes for any length over 28 days and 1.7 times that length. **With a cycle in between, missed entries can become usual unasked:** see *The limit* above.
- It's only tested that one or two short cycles get nothing queried in a steady diary. That's one of six or more cycles that all count and are within five days of one another.

**A pause keeps its days out of predictions, and loses nothing.**

- No period starts or ends on a paused day. Once a pause begins, there's no window until a period starts after it.
- No cycle with a paused day, or from before a fresh start, goes into the next window or the usual length behind it.
- A cycle is "Left out: paused" exactly when it has a paused day. Any other is "Before a fresh start" exactly when a fresh start follows it.
- A pause is refused only for the reasons under *Pauses*, or because the one that you're changing is gone. It's always refused then, and the reason given is true.
- No edit or backup leaves two pauses that share a day, or one that ends before it begins. Refusing a backup whose pause has a date that hadn't come is only tested.
- The last day that's suggested at the top and under *Pauses* is exactly the one that their rule gives. For a pause that has begun, it's never before its first day or after today. The one that's suggested for a day that you've tapped or opened is only tested.
- Removing a pause leaves your bleeding, periods, answers, notes, other pauses and next window as if you'd never entered it. That Symptoms is the same too is only tested.

**A day that's *Not a period* never starts a period or makes one last longer, and the switch loses nothing.**

- No period starts or ends on such a day. You get the periods and the next window that you'd get by clearing it. That you get the same Symptoms and scores too is only tested.
- Turning the switch off leaves your bleeding, other switches, periods, answers, pauses and next window as if it had never been on. That Symptoms is the same too is only tested.
- The switch changes no flow, note or other day. It can be on only for a day with bleeding, and can't be flipped on a day that hasn't come.
- Choosing light, medium or heavy leaves the switch as it was. Spotting or clearing the day turns it off.

**What you log is what's kept.** Bleeding, its switch, answers and pauses go in a journal, each with the day it was entered.

- Marking a day, answering a query, or adding, changing or removing a pause makes that change and no other. Answering a cycle that has a paused day changes nothing.
- Each day, cycle and pause has what its latest entry gave it. A change made today leaves what was known on earlier days alone.
- A day that hasn't come can't be marked with bleeding or spotting, and a backup that has one marked in advance is refused.
- If the device's date goes back past marked days, the latest is found for the notice, and the others are counted rightly. Clearing one changes no other day, note or answer.
- Writing a note, or adding or removing a symptom, makes that change and no other. It's only tested that the symptom is the one you typed or chose.

**Each past prediction is scored using only what had been logged by then.**

- Every cycle gets a row. Its window is worked out from just the entries made by some day before its period started, pauses and switches included.
- Nothing that's logged after a period's first day was marked is used to work that window out, whatever the device's clock says. Everything from earlier days is available to it, unless the clock has gone back.
- If those entries ended any day with a window for that period, the row has the last one. That still holds if you've since moved the period before it, within the limit under *A corrected period*.
- **A later correction can still change the score.** Clearing a period, or calling it *Not a period*, removes its row and can give the next row an earlier window. That can turn a miss into a hit.
- "In the window", "before" and "after" are true of the row's window. The hits, the number scored, the average width and the furthest miss are those of the scored rows.
- A row is "Not scored: paused" exactly when its cycle now has a paused day. Any other row with a window goes unscored, with the right reason, in just two cases: you've said that you missed an entry, or its cycle was queried when it first got its dates and still is.
- No later entry changes whether a cycle was queried back then. That the scorecard queries the right cycles, by their own stretch's usual length, is only tested.

The proofs that a row has its last window, and that spotting leaves it alone, suppose that nobody has edited the browser's storage by hand to mark a day in advance.

**The other figures.**

- Symptoms that were seen before two periods or more are listed first, by how early they begin and then by how often they came.
- Each symptom's beginning and counts are true to your notes. None is left out if it came in the days given under *When a symptom begins*, unless its day is paused or before a fresh start.
- "Usual period" is the median length of the periods that began a list of cycles. That the list is the latest six that count is only tested.
- The count of days of bleeding or spotting in *Your data* is above zero exactly when there are any. That it's the right number is only tested.

**The page.**

- The compiler checks that the page's code makes no request and has no link or picture to load (package.stet).
- It also checks that only Erase, Restore and the ten functions for your edits write to storage.
- Erasing, restoring, removing a pause and clearing a day that hasn't come happen only after a yes.
- Each new entry outside the sample gets a date that its own tap read from the device. It's only tested that this is the local date, and that an Undo reads it again.

The last two are proved on Stet's experimental model of a page.

## What to know before you rely on it

- Neither the diary nor a backup is encrypted. Other pages on the same site could read the diary, so give it a site of its own.
- Clearing the browser's data erases it, so download a backup now and then. Restoring one replaces the diary. Older versions of the page refuse a backup in which a day was cleared before it came. They can't read a diary or a backup that has ever had a pause, or a day that's *Not a period*.
- A backup keeps pauses that you've removed and days that you've cleared, with their dates, though *Your data* doesn't count them. Only one that's made after erasing everything is free of them.
- Erase leaves the page with nothing, but can leave traces in the browser's own files, where someone who searches the device could read them.
- A tab that's still on an older version of the page can set a newer diary aside, and save its own stale copy in its place. The newer one is then under *Your data* as a damaged diary, which you can download and restore.
- If a change can't be saved, the page says so, and has it only in that tab. It's lost if that tab closes or reloads. If another tab saves meanwhile, the first keeps its warning and saves nothing more.
- Printing needs *Background graphics* turned on, or the days of bleeding aren't marked.
- A symptom that you type is saved when you press Enter or leave its field. A comma or a semicolon splits it, so "Temp 37,5" becomes "Temp 37" and "5".
- A pause that you ended while the device's clock was ahead can leave later periods unscored. Until the date that the clock showed, the scorecard takes that pause as still on, so their rows say "Not scored: no window then".
- A saved diary that can't be read is kept until you erase everything, and *Your data* offers it for download.
- Past windows aren't stored. They're worked out again from the journal by the rules above, so one may differ from what an older version of the page showed, or from what it showed while the device's clock was wrong.
- A day that you clear before it comes has still been marked once. If a period later starts on that very day, its window comes only from what was logged before that mark, so it goes unscored if the period before it was logged since.
- A deleted note is gone, but a day of bleeding that you clear, a switch that you turn off and a pause that you remove stay in the journal, for the scorecard, until you erase everything.

## The code

In site/src, rules/ has plain functions and their claims, rules/proofs/ has the lemmas for those, state/ has the saved diary, the date and what's open, and views/ has each part of the page with its styles and tests.

The page uses Stet's look, icons, tabs, dialog, toasts, menus, tooltips, list_keys, MultiSelect, the file button from uploads, and data_table for all three tables. The pauses are a plain list, with no columns to sort. It leaves out two parts that might have fitted:

- widgets/shortcuts is for commands across a page. The only keys here move within the calendar, or along a symptom's squares.
- extra/undo puts back an earlier copy of a value, and the journal must only be added to. Undo here makes a new entry.

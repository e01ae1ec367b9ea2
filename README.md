# Private Cycle Calendar

This is a menstrual diary that stays in your browser. You tap the days that you bled, and it groups them into periods and shades a *window*: the days on which the next one is likely to start. It also shows which symptoms tend to come first, and keeps score of its earlier windows. It gives no contraceptive or medical advice, and no clinician has reviewed its rules.

## Try it

You need Stet, and Node 22.15 or later. Run this in the project's folder, and open http://127.0.0.1:8080.

    stet run --watch

Suppose that your last period began four weeks ago, and another began today. This works on any day, and the dates in brackets are for March 1, 2027.

1. Find today on the calendar, and tap the day at the top of its column, which is four weeks ago (Feb 1).
2. Tap the three days after it (Feb 2, 3 and 4). The four join into one period. The page says that it's cycle day 29, and "You’re in the window now" (Feb 22 – Mar 8). With no cycle of yours to go by, it has used the typical 21 to 35 days.
3. Tap today. That starts a second period, and completes a *cycle*, which runs from one period's first day to the next one's.
4. Read the new window (Mar 26 – Apr 1), which is also shaded on the calendar. Under its dates it says:

       In 25 to 31 days
       From 1 recent cycle of 28 days, give or take 3 days.

*Erase everything*, under *Your data*, takes those days away again. *Explore a sample diary* shows a made-up year.

The page has five screens.

- **Calendar** is where you log. One tap opens a marked day, and the next clears it. Choose *Add notes*, or use the arrow keys, to open a day without marking it, and add spotting, symptoms or a note. If its bleeding wasn't a period, turn on the switch *Not a period*. Under *Pauses* you can begin, end, add, change or remove a *pause*, which is a time without ordinary cycles.
- **Cycles** lists each cycle and the latest period, and lets you count a cycle or leave it out.
- **Symptoms** lines up your symptoms by days before a period.
- **Scorecard** sets each past window beside the day that the period started.
- **Your data** backs up, restores and erases the diary.

A cycle of about twice your usual length may hide a period that you forgot to log. So Calendar asks "Did you miss an entry?", and keeps that cycle out of predictions meanwhile. That question is a *query*. You can answer that you missed an entry, that the cycle was a one-off, or that it's right, which *confirms* it.

## What's proved, and what's only tested

Stet's prover checks the promises below for every possible diary. [The rules](#the-rules) give their exact terms. A proof says that an answer is right if one is given. The search for the usual length and the scoring are proved to end, but indexes and sums are checked as the page runs, and could stop it.

**It's only tested** that each control makes the change that it names, and that the page passes the rules the right values and draws their answers. Undo, where messages go, the high-contrast look, saving, making and restoring backups, and opening offline are only tested too.

**Spotting alone never starts a new cycle.**

- Periods start on exactly the days that the rules give, and each day of bleeding that they don't pass over is in just one. No period starts or ends on a day that has spotting, is paused or is *Not a period*.
- Adding spotting to a day with no bleeding leaves the next window alone. It leaves each past window and result alone too, unless the device's clock has gone back since that day was last edited.

**A cycle of about twice the usual length is queried before it affects predictions.**

- Calendar queries exactly the cycles that the rules say, and a queried cycle doesn't count.
- The window has exactly the days that the rules give, and there's one whenever they leave any, unless a pause has begun since the latest period did. Then there's none.
- The usual length is the median of the latest six cycles that count, and the first guess is the one in [step 1](#working-out-the-usual-length). Several lengths may fit, and it's only tested that the page finds the one that step 2 leads to.
- If every cycle is either 28 days or less, or 48 or more and unconfirmed, the long ones never become usual. The same goes for any length over 28 days and 1.7 times that length. **With a cycle in between, missed entries can become usual unasked,** as [the limits](#the-limits) explain.
- It's only tested that one or two short cycles get nothing queried in a steady diary, which has six or more cycles that all count and are within five days of one another.

**A pause or the switch keeps days out of predictions, and loses nothing.**

- No cycle with a paused day, or from before a fresh start, goes into the next window or the usual length, and exactly those cycles are labeled so.
- A pause is refused exactly when the rules say, and the reason given is true. No edit or backup leaves two pauses that share a day, or one that ends before it begins. Refusing a backup whose pause has a date that hadn't come is only tested.
- *End the pause*, at the top and under *Pauses*, suggests exactly the day that its rule gives. For a pause that has begun, that's never before its first day or after today. What's suggested for a day that you've tapped or opened is only tested.
- A day that's *Not a period* gives the periods and next window that a clear day would. That it gives the same Symptoms and scores is only tested.
- The switch turns on and off only as the rules say, and changes no flow, note or other day.
- The rule under [Taking one back](#taking-one-back) is proved, except that its promise about Symptoms is only tested.

**What you log is what's kept.**

- Marking a day, answering a query, editing a pause, writing a note, or adding or removing a symptom makes that change and no other. A paused cycle's answer can't be changed. It's only tested that a symptom is the one you typed or chose.
- Each day, cycle and pause has what its latest entry gave it. A change made today leaves what was known on earlier days alone.
- A day that hasn't come can't be given bleeding or spotting, and a backup that has one marked in advance is refused. If the device's date goes back past marked days, the latest is found for the notice and the others are counted rightly. Clearing one changes no other day, note or answer.

**Each past prediction is scored using only what had been logged by then.**

- Every cycle gets a row, whose window uses only what was [logged by then](#the-scorecard), pauses and switches included. It can use everything from earlier days, unless the clock has gone back.
- The row has the last window that was given, if there was one, even after the corrections that the rules allow. This proof, and the one about spotting and past windows, suppose that nobody has edited the browser's storage by hand to mark a day in advance. **A later correction can still change a score,** as the limits explain.
- "In the window", "before" and "after" are true of the row's window. The hits, the number scored, the average width and the furthest miss are those of the scored rows.
- A row goes unscored exactly when the rules say, with the right reason, and no later entry changes whether a cycle was queried back then. That the scorecard queries the right cycles, by their own stretch's usual length, is only tested.

**The other figures are true to your diary.**

- Symptoms are in the order that the rules give, and each one's beginning and counts are true to your notes. None is left out that came on the days that the rules cover.
- "Usual period" is the median length of the periods that began a list of cycles. That the list is the latest six that count is only tested.
- The count of days of bleeding or spotting in *Your data* is above zero exactly when there are any. That it's the right number is only tested.

**The page sends nothing, and asks before it destroys anything.**

- The compiler checks that the page's code makes no request and has no link or picture to load, and that only Erase, Restore and the nine functions for your edits write to storage.
- Erasing, restoring, removing a pause and clearing a day that hasn't come happen only after a yes.
- Each new entry outside the sample gets a date that its own tap read from the device. It's only tested that this is the local date, and that an Undo reads it again.

The last two are proved on Stet's experimental model of a page.

## The rules

### Logging

Bleeding, switches, answers and pauses go in a *journal*, where each entry has the day on which it was made. A correction is a new entry.

Coming back to the tab opens today, if the date has changed since you opened a day. A tab that stays in view keeps its day.

A day that hasn't come can't be marked. If one has bleeding or spotting because the device's date has gone back, it still counts, and Calendar shows a notice of the latest. You can clear that one after a yes, with no Undo, and its symptoms and note stay. If it comes while you're being asked, it's kept.

A symptom that you type is saved when you press Enter or leave its field, and an empty field saves nothing. A suggestion is saved only if you click it, or move to it with the arrow keys and press Enter.

Undo is for the latest tap or answer, and goes once you set a flow or an answer another way. A tap's Undo also goes when you flip *Not a period* or open a pause's form, and an answer's goes when you change your pauses.

### Periods, cycles and the window

Light, medium or heavy bleeding starts a period after seven days without any. Periods pass over spotting, paused days and days that are *Not a period* as if they had no bleeding, so a period can run across them.

An unanswered cycle is queried if it's 1.7 times the usual length or more, unless it has a paused day or came before a fresh start. One of under 15 days is left out, unless you count it.

Until you answer, a cycle is judged afresh as the usual length changes, so a query can lapse. After 28, 28 and 28, a cycle of 48 is queried, but four of 29 later it counts. An answer lapses if either of its cycle's dates moves.

The window is counted from the latest period's first day. It runs from the shortest to the longest of the latest six cycles that count, with a day more on each side. That margin is three days if only one cycle counts, and two if two do. With none, the window is 21 to 35 days. It always leaves out the week after the last bleeding.

### Working out the usual length

The usual length is the median of the latest six cycles that count, but which ones count depends on it. So take the cycles of one stretch (all of them, unless you've started afresh). Cross out those with a paused day, those you answered were a missed entry or a one-off, and unanswered ones of under 15 days. One of the rest *counts*, by a given length, if it's under 1.7 times that length or you've confirmed it.

1. **Guess short, but pass over two odd months.** With six cycles or fewer left, guess 21 days. With more, list the latest twelve that are under 48 days or confirmed, and guess the third shortest, or the longest if there are fewer than three. If that's under 21, or there are none, guess 21.
2. **Take the median** of the latest six cycles that count by the guess. Of two middle values take the lower, and if none counts take 28. That's the new guess. Repeat this step until the guess stays the same: that's the usual length.

For 45, 48, 50, 49, 48, 50, 28, the list is 45 and 28, so the guess is 45. By that they all count, and the median of the latest six is 48. By 48 they all still count, so 48 days is usual.

### Not a period

Each day of light, medium or heavy bleeding has its own switch, which starts off and can't be changed on a day that hasn't come. With it on, the day keeps its flow, symptoms and note, and has its own mark on the calendar. No cycle is left out, and the day's symptoms still count.

Choosing light, medium or heavy leaves the switch as it was, and so does changing or removing a pause. Clearing the day, or making it spotting, turns it off. The Undo of a tap that cleared the day brings back the flow and the switch together.

### Pauses

A pause has a first day and, once it's over, a last day. Both are paused, and until it's over so is every later day. The page asks for no reason.

A pause is refused if it has a date that hasn't come, ends before it begins or shares a day with another, and so is a backup in which such a pause was ever entered. A change is also refused if another tab has changed or removed that pause. If the device's date goes back, a pause still counts and can be changed or removed, and a date that you leave as it was isn't refused.

You log a paused day as usual, and the calendar shows it. A cycle with a paused day is "Left out: paused". Its answer is kept, but can't be changed meanwhile. Once a pause begins, there's no window or cycle day until a period starts after it.

If you log bleeding while a pause is on, even bleeding that's *Not a period*, you're told that it starts no period, and offered *End the pause*. That button suggests a last day. **It's a guess,** and you can change it.

- For a day that you've tapped or opened, it suggests the day before that bleeding began. It passes over earlier days that are *Not a period*, unless this day is one too.
- At the top and under *Pauses*, it takes your latest bleeding, grouped as a period would be without this pause. If that began after the pause's first day, and has a day among the last seven (today included), it suggests the day before it began, and the form says why. Otherwise it suggests today.

If you choose *Carry on* as you end a pause, earlier cycles count as before. If you choose *Start afresh*, a new *stretch* begins after its last day, and a period belongs to the stretch that it starts in. The usual length, the window, the figures in Cycles, Symptoms and Calendar's queries use only the latest stretch. Earlier cycles with no paused day are "Before a fresh start", and can still be answered.

### Taking one back

If you turn a switch off or remove a pause, you have the bleeding, notes, answers, other switches and pauses, periods, Symptoms and next window that you'd have had without it. Removing a pause needs a yes.

### Symptoms

A symptom begins on the median of its earliest day in the 14 before each of the latest 12 periods, or on their first day. That needs two periods. Days of the period before don't count, and nor do paused days, though the period that follows them does. Symptoms that were seen before two periods or more are listed first, by how early they begin and then by how often they came.

### The scorecard

A past window uses only what was *logged by then*. That means entered by the end of the day before its period started, by the device's clock, and before its first day was first marked, in case the clock has gone back. Flipping a switch or editing a pause is dated like marking a day. So whatever you fill in from memory improves the next window, but never an earlier one.

The window that's scored is the last one for that period that a day ended with, even if long bleeding, a pause or a mistaken mark then took it away. Spotting may move its "As it stood on", but not its days.

A row goes unscored for the first of these reasons that applies, and still shows any window that was given.

1. Its cycle now has a paused day.
2. No window was given in advance.
3. You've said that its cycle has a missed entry.
4. Its cycle was queried when it first got its dates, and still is.

Any other row keeps its score whatever periods come later, even if the other screens now query its cycle or it's a one-off. The scorecard covers every stretch, and judges a cycle by its own stretch's usual length. If you take a pause off a cycle that was logged under it, it counts as queried then if it would have been but for its paused days.

If you correct a period, it's still the same one so long as its old and new days overlap or have fewer than seven clear days between them. The next period's row then keeps its window, unshifted. Move it further, and that row is "Not scored: no window then", even if it was a miss, until you put it back. Moving either date of a cycle makes a new cycle, which is judged as logged at that moment, and putting the date back restores its row.

### What the page shows

In a wide window, a tap's messages are beside the calendar. In a narrow one they go to the top or the bottom, whichever is further from the day that you tapped, and follow as you scroll. From 360 by 640 up, they cover neither its week nor the weeks just above and below it.

In a high-contrast theme, marks differ by shape. Spotting is a dotted ring, light a thin one, medium a thick one and heavy a full disc. The window is dashed and paused days are hatched. The open day has a frame, and so does each square in Symptoms that has any shade.

*Your data*, Restore and Erase describe a diary by its periods, its days of bleeding or spotting (in a period or not), its pauses and its days of notes. The middle two are left out when there are none.

## The limits

### Privacy

- Neither the diary nor a backup is encrypted. Other pages on the same site could read the diary, so give it a site of its own.
- A deleted note is gone. But days that you clear, switches that you turn off and pauses that you remove stay in the journal, with their dates, for the scorecard. They're in every backup until you erase everything, though *Your data* doesn't count them.
- Erase leaves the page with nothing, but can leave traces in the browser's own files, where someone who searches the device could read them.

### Saving and backups

- Clearing the browser's data erases the diary, so download a backup now and then. Restoring one replaces the diary.
- If a change can't be saved, the page says so, and has it only in that tab. It's lost if that tab closes or reloads. If another tab saves meanwhile, the first keeps its warning and saves nothing more.
- A saved diary that can't be read is kept until you erase everything, and *Your data* offers it for download.
- Older versions of the page refuse a backup in which a day was cleared before it came. They can't read a diary or a backup that has ever had a pause, or a day that's *Not a period*.
- A tab that's still on an older version can set a newer diary aside, and save its own stale copy in its place. The newer one is then under *Your data* as a damaged diary, which you can download and restore.

### Queries

Lengths alone can't tell short cycles from missed entries, so the usual length can be wrong either way.

- It mostly errs by asking. In a diary of six cycles or fewer, one short cycle can get the long ones queried: in 22, 44, 44, both 44s are. So can three short cycles among the twelve in step 1. Confirming the long ones puts that right.
- In a longer diary with at most two short cycles among those twelve, it can take the long ones as real without asking. So 22 and then six of 44 gives 44, and 28, 28, 35 and then four of 56 gives 56, even if those were all missed entries. But cycles of 48 days or more need a confirmed cycle, or one of 29 to 47 days, to let the first of them in. Among 28s alone, any number of 56s stay queried until you answer.

### Scores

- **The scorecard takes your word.** Saying that you missed an entry, or adding a pause afterward, takes a miss or a hit out of the score. Clearing a period, or calling it *Not a period*, removes its row, even a miss. The next period is then scored by the last window given for the one before, which can turn a miss into a hit.
- Past windows aren't stored, but worked out again from the journal. So one may differ from what an older version of the page showed, or from what it showed while the device's clock was wrong.

### A wrong clock

- A pause that you ended while the clock was ahead can leave later periods unscored. Until the date that the clock showed, the scorecard takes that pause as still on, so their rows say "Not scored: no window then".
- A day that you clear before it comes has still been marked once. If a period later starts on that very day, its window comes only from what was logged before that mark, so it goes unscored if the period before it was logged since.
- Bleeding that a wrong clock left far ahead makes *End the pause* suggest today, at the top and under *Pauses*.

### Using the page

- Stet's pages are experimental. This one has been tried only in Chromium, which also stood in for a phone and a high-contrast theme.
- Calendar says "Begin with your last period" until there's a period, whatever else is logged.
- On a phone, a tap's messages can cover the tabs until they go.
- A comma or a semicolon splits a symptom that you type, so "Temp 37,5" becomes "Temp 37" and "5".
- Enter in the empty symptom field tells a screen reader "Added:", though nothing is saved.
- Printing needs *Background graphics* turned on, or the days of bleeding aren't marked.

## Working on the code

    stet test           # some tests need Chromium
    stet test --scripts # also opens the built site offline, and with forced colors
    stet prove
    stet release        # writes a static site to site/dist, which works in any folder

In site/src, rules/ has plain functions and their claims, and rules/proofs/ has the lemmas for those. state/ has the saved diary, its edits, when an Undo goes, the date and what's open. views/ has each part of the page, with its styles and tests. package.stet has the limits on what the page may load or send.

The page uses Stet's look, icons, tabs, dialog, toasts, menus, tooltips, list_keys, MultiSelect, the file button from uploads, and data_table for all three tables. The pauses are a plain list, with no columns to sort. It leaves out two parts that might have fitted:

- widgets/shortcuts is for commands across a page. The only keys here move within the calendar, or along a symptom's squares.
- extra/undo puts back an earlier copy of a value, and the journal must only be added to. Undo here makes a new entry.

# Reviews

## Jan 8, 2027, at 6a30be4

One bug, and five things for the owner to decide. Below, today is Mar 1, 2027. Diary A has seven periods of four days, 28 days apart, the latest from Feb 8, each day logged as it came.

### The bug: Enter saves a different symptom from the one she typed

**Input.** In an empty diary, choose *Add notes*. On each of these days, type in *Add your own…* and press Enter, without touching the list of suggestions: "Pain" on Feb 26, "Back pain" on Feb 27, and "Pain" on Feb 28.

**The right answer.** Feb 28 has Pain. README.md says that a symptom that you type is saved when you press Enter or leave its field, and leaving the field by Tab does save what was typed. Enter might fairly finish half a word, but here she typed the whole name of a symptom that she already has.

**What it did.** Feb 28 has Back pain and no Pain, also after a reload. Only the chip shows it, and there's no message.

- It also turned "Itch" into an earlier "Stitch" and "Appetite" into "No appetite". Correcting a chip from "Pian" to "Pain" gave "Back pain".
- It reaches Symptoms. In A, type "Leg cramps" on Feb 20, and then "Cramps" on Feb 7 and Jan 10. Symptoms should have Cramps, 1 day before, in 2 of 7. It has Leg cramps there, which she never had before a period, and no Cramps.

### For the owner to decide

1. **Should the switch be able to turn a miss into a hit?** Take A, with light bleeding on Feb 21. Calendar shows Mar 20 – Mar 22 until her period comes on Mar 8. Scorecard has 6 of 8, with "12 days before" for Mar 8. She then turns on *Not a period* for Feb 21. Now it has 7 of 7, "Furthest miss: None", and Mar 8 is "In the window" by Mar 7 – Mar 9, which was last shown on Feb 21. README.md allows this, but SPEC.md scores each prediction by what had been logged by then, and the screen doesn't say that a later change chose the window.
2. **Should Restore count all that it will replace?** With 30 days of bleeding that are all *Not a period*, it offers to replace "the 0 periods and 0 days of notes that are here now". That reads as an empty diary, and there's no Undo. These are the records that the ticket keeps for her doctor.
3. **Should a backup keep what she removed?** Begin a pause in an empty diary and remove it. *Your data* says "0 periods and 0 days of notes", but the backup has the pause and its date in plain text. That could reveal a pregnancy to whoever gets the file. Only erasing everything removes it.
4. **Should she be told when an old tab has set her diary aside?** Leave a tab open on the version before the switch (89c11e5), with A and light bleeding on Feb 21. Turn that day's switch on in a new tab. The old tab warns that it can't read the diary, but one tap there saves its stale copy, and the warning goes. The new tab loses the switch with no notice. The newer diary is under *Your data* as "damaged diary 1", and restores properly.
5. **Should a tab whose save failed say how to recover?** Fill the browser's storage, mark a day, free the space, and save something in a second tab. The first tab then saves nothing more, though there's room, and a reload drops all that it logged. Its warning stays up, but the backup that it advises would come from a tab that hasn't taken in the second one's changes.

The limits that the owner has already accepted are as README.md gives them. A query lapses as the usual length grows, 28, 28, 35 and four of 56 all count unasked, and a typed symptom is lost by a reload before Enter.

### What I tried, and found right

All of it was on the built site in Chromium.

- 400 generated diaries, with corrections, switches, pauses and answers, against a separate model written from README.md. The window, the cycle day, Cycles, Symptoms and all 2,980 scorecard rows agreed.
- Two tabs, a frozen tab, full storage with one tab, and killing the browser just after a change and just after Erase. Erase left none of the diary in localStorage or IndexedDB.
- A backup cut short or with a byte-order mark, odd text in a note, and impossible or half-typed dates in a pause.
- A double click on a query's answer, a change just after midnight, clearing a day marked by a wrong clock, time zones from UTC−11 to UTC+14, four other languages, and the switch on a phone's screen.
- Over forty years with a note on every day (2.9 MB): Scorecard opens in 1.3 s, and a keystroke takes 0.1 s. With an eleven-year pause logged daily, it opens in 2 s.

## Jan 8, 2027, at ce01704: a second look

Two more bugs, and three more things for the owner to decide. The bug above is still there. Diary A is as above.

### Bug 1: on a phone, Undo covers this week, and her next tap takes back the last

**Input.** Today is Friday, Mar 5, 2027. Open A on a touch screen where the page is 390 by 780 pixels, with weeks that begin on Sunday. Without scrolling, touch where Mar 3, Mar 4 and Mar 5 are drawn, one after another.

**The right answer.** A period from Mar 3 to Mar 5, and the window Mar 25 – Apr 1. The page says "Tap the days you bled", and all three are in view when she begins. That's what it gives at 390 by 844.

**What it did.** None of the three is marked, and the window is still Mar 7 – Mar 9. The first tap marks Mar 3, and "Marked bleeding on Mar 3" then covers that whole week, with Undo over Thursday and Friday. Her next taps land on it and clear Mar 3, and no message says so.

- It's the same with 0.15, 0.35 or 1 second between taps, at widths of 360 and 412, and at heights from 770 to 800.
- Taps that miss Undo are lost instead. Mar 5, 4 and 3 marks only Mar 5, which gives the window Mar 29 – Apr 3. Only the first tap counted at a height of 810 too, and at 720 to 760 once the week was scrolled just into view.
- She can see the message, so she's safe if she looks between taps and then scrolls, closes it or waits.

### Bug 2: in a high-contrast theme, the calendar shows no bleeding

**Input.** Today is Mar 1, 2027. Open A with forced colors on, as Windows' contrast themes do. I used Chromium's emulation of `forced-colors: active`, both light and dark.

**The right answer.** Feb 8 to 11 look different from days with no bleeding, and the window is shaded or outlined. SPEC.md has the page shade a window, and the ticket has the calendar show a day's flow.

**What it did.** Feb 8 to 11 look just like Feb 12, and the window's dates are only bold. Nothing shows which day is open, or which have notes. The key has nothing beside Light, Medium, Heavy, Notes, Likely start or Paused. In the day's panel, the name of the chosen flow can't be read, being white on near white, or black on near black. Spotting and the *Not a period* mark do show, so it reads as a working calendar with no periods in it.

### More on the bug above

Enter also saves a symptom when the field is empty. With Dizzy, Migraine and Nausea on an earlier day, click *Add your own…* and press Enter: today gets Dizzy. Type a letter, delete it and press Enter: it gets Migraine too. Try those when it's fixed.

### For the owner to decide

1. **Should she be told that Erase can leave the diary on the disk?** Write a note, choose *Erase everything*, and quit Chromium. The page has nothing left, but a plain search of the browser's profile folder finds the note in its Local Storage files, even after another start. That's the browser's doing, but "This removes … from this browser" may promise more to someone who fears that her device will be searched.
2. **Should the calendar print?** Without *Background graphics*, Feb 8 to 11 print as pale gray numbers with no mark, and the key has nothing beside Light, Medium or Heavy. Nothing promises printing, but the only other record that she can take to her doctor is the backup's JSON.
3. **Should a comma split a symptom?** "Pain (left, low)" becomes the two symptoms "Pain (left" and "low)", and "Temp 37,5" becomes "Temp 37" and "5". The chips show it, but neither the page nor README.md says that it will.

### What I tried, and found right

All of it was on the built site in Chromium.

- 2,400 random steps of taps, flows, switches, symptoms, Undo, answers and pauses, with three more tabs left open on Cycles, Symptoms and Scorecard. After every 40, all four matched a newly loaded page.
- Leaving the page and pressing Back, with and without the browser's cache of it. No day's note or switch reached another day, and a diary that was erased meanwhile stayed erased.
- One note typed in two tabs by turns, Ctrl+Z after leaving the sample, Japanese input, a symptom named `__proto__`, and one left half typed on changing day, screen or tab.
- Storage blocked altogether, and an unreadable diary too large to set aside. Both warn, and the second is kept, though no change or restore can be saved while it's there.
- A time zone that changes while the page is open, ten odd or unknown ones, and languages that have another calendar.
- Paging through the calendar by keyboard, double clicks in the pause's dialogs, sorting five years of Cycles, dark mode, and opening offline by four forms of the address. The page asked its server for nothing but its own files.

# Reviews

## Jan 8, 2027, at 6a30be4

One bug, and five things for the owner to decide. Below, today is Mar 1, 2027. Diary A has seven periods of four days, 28 days apart, the latest from Feb 8, each day logged as it came.

### The bug: Enter saves a different symptom from the one she typed

**Input.** In an empty diary, choose *Add notes*. On each of these days, type in *Add your own…* and press Enter, without touching the list of suggestions: "Pain" on Feb 26, "Back pain" on Feb 27, and "Pain" on Feb 28.

**The right answer.** Feb 28 has Pain. README.md says that a symptom that you type is saved when you press Enter or leave its field, and leaving the field by Tab does save what was typed. Enter might fairly finish half a word, but here she typed the whole name of a symptom that she already has.

**What it did.** Feb 28 has Back pain and no Pain, also after a reload. Only the chip shows it, and there's no message.

- It also turned "Itch" into an earlier "Stitch" and "Appetite" into "No appetite". Correcting a chip from "Pian" to "Pain" gave "Back pain".
- It reaches Symptoms. In A, type "Leg cramps" on Feb 20, and then "Cramps" on Feb 7 and Jan 10. Symptoms should have Cramps, 1 day before, in 2 of 7. It has Leg cramps there, which she never had before a period, and no Cramps.

### For the owner to decide

1. **Should the switch be able to turn a miss into a hit?** Take A, with light bleeding on Feb 21. Calendar shows Mar 20 – Mar 22 until her period comes on Mar 8. Scorecard has 6 of 8, with "12 days before" for Mar 8. She then turns on *Not a period* for Feb 21. Now it has 7 of 7, "Furthest miss: None", and Mar 8 is "In the window" by Mar 7 – Mar 9, which was last shown on Feb 21. README.md allows this, but SPEC.md scores each prediction by what had been logged by then, and the screen doesn't say that a later change chose the window.
2. **Should Restore count all that it will replace?** With 30 days of bleeding that are all *Not a period*, it offers to replace "the 0 periods and 0 days of notes that are here now". That reads as an empty diary, and there's no Undo. These are the records that the ticket keeps for her doctor.
3. **Should a backup keep what she removed?** Begin a pause in an empty diary and remove it. *Your data* says "0 periods and 0 days of notes", but the backup has the pause and its date in plain text. That could reveal a pregnancy to whoever gets the file. Only erasing everything removes it.
4. **Should she be told when an old tab has set her diary aside?** Leave a tab open on the version before the switch (89c11e5), with A and light bleeding on Feb 21. Turn that day's switch on in a new tab. The old tab warns that it can't read the diary, but one tap there saves its stale copy, and the warning goes. The new tab loses the switch with no notice. The newer diary is under *Your data* as "damaged diary 1", and restores properly.
5. **Should a tab whose save failed say how to recover?** Fill the browser's storage, mark a day, free the space, and save something in a second tab. The first tab then saves nothing more, though there's room, and a reload drops all that it logged. Its warning stays up, but the backup that it advises would come from a tab that hasn't taken in the second one's changes.

The limits that the owner has already accepted are as README.md gives them. A query lapses as the usual length grows, 28, 28, 35 and four of 56 all count unasked, and a typed symptom is lost by a reload before Enter.

### What I tried, and found right

All of it was on the built site in Chromium.

- 400 generated diaries, with corrections, switches, pauses and answers, against a separate model written from README.md. The window, the cycle day, Cycles, Symptoms and all 2,980 scorecard rows agreed.
- Two tabs, a frozen tab, full storage with one tab, and killing the browser just after a change and just after Erase. Erase left none of the diary in localStorage or IndexedDB.
- A backup cut short or with a byte-order mark, odd text in a note, and impossible or half-typed dates in a pause.
- A double click on a query's answer, a change just after midnight, clearing a day marked by a wrong clock, time zones from UTC−11 to UTC+14, four other languages, and the switch on a phone's screen.
- Over forty years with a note on every day (2.9 MB): Scorecard opens in 1.3 s, and a keystroke takes 0.1 s. With an eleven-year pause logged daily, it opens in 2 s.

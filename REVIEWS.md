# Reviews

## 2027-01-08, of 8a998b8

Two bugs, both small and both in moving between screens. Neither loses a dive or a record. None was found in steering, hints, scores or taking back a word.

A is the ticket's dive in canyon 7: HOCKEY ANTHEM ABLE HEALTH AUBURN AGO INDIGO HILL ABBEYS CHAPEL ACE INJURY HIDES. B is its other dive there: ILLUSTRATING INTELLIGENT PRIORITIZING IMMEDIATELY APPLAUDED COMPONENT ACCEPTING NEIGHBOR. C finishes canyon 8: PREDICTION IMPROVEMENT UNFORTUNATELY HI IMPLEMENTED HELICOPTERS IMPLEMENTING BEAUTIFULLY DEPARTMENT. All are on QWERTY.

### Bugs

**1. "Back to your dive" shows another kept ribbon, and not your dive.**

- Input: finish A in canyon 7 and C in canyon 8. Open `?canyon=9`, and swim WATER. Choose Logbook, and See ribbon for canyon 7. From that ribbon choose Logbook, and See ribbon for canyon 8. Press Back to your dive.
- Right answer: canyon 9, with WATER, as the button says.
- What it did: showed canyon 7's "Your best dive", at `?canyon=9#logbook=7`. It took a second press to reach the dive. With just one record, choosing its ribbon both times makes the first press seem to do nothing.

**2. After the browser's Back, a finished dive can be left without its ribbon or its result.**

- Input: open the page with no number on a day whose canyon is 8, type C, and wait for the ribbon to come by itself. In that tab, open a challenge link for canyon 8 (C with 2 hints). Type C, and wait for "You win, 9 to 11". Press the browser's Back, which restores the first page from Chromium's back-forward cache.
- Right answer: the finished race's ribbon and result, as a reload of that page gives. SPEC.md has the ribbon follow a dive, and this tab has only one dive in canyon 8, which is finished.
- What it did: showed the canyon and the keys, with 8 of 8 eaten and "That's the last of the food." Ten seconds later there was still no ribbon or result. The Ribbon button brought them back.

### For the owner to decide

README.md gives the first five as rules, or as open questions. Each was tried.

1. **Taking back can raise a score,** though the ticket says that it adds nothing. Swim HOCKEY, ask for a hint, take back, swim HOCKEY again and ask again. It's the same place and the same hint, SPECIALIZING, and it counts as 2.
2. **The cap on hints can turn a loss into a win.** Race A with 4 hints, a score of 17. Take a hint before each of 12 short words, take them all back, and type B. The ribbon says "8 hints" and "You win, 16 to 17", where 8 words and 12 hints make 20.
3. **A hint survives taking back every word, but not Dive again.** Take the first hint, swim it, take it back and type B: it sets no record, though the screen looked like a fresh dive. Dive again can't be reached at 0 words, since Ribbon is off. Yet B by eight hints, then Dive again and B typed, sets the record.
4. **Dives go without a question.** Closing the tab loses an unfinished race. Dive again, or another rival's link, drops a finished dive that isn't in the logbook. A dive that's saved with a word that has since left the vocabulary comes back cut short there, with no notice.
5. **A challenge can be forged.** A link written by hand from README.md's form is accepted, with any count of hints up to its words.
6. **A small phone has little room at the start of a race.** With a touch screen at 375 × 553, the canyon is 82 pixels high, and the bottom row of keys runs off the screen. At 320 × 568 it's 28 pixels, and all three rows do. The page scrolls, and fits once a word is swum.
7. **The keys on the screen ignore the caret,** which matters when mending a word on a phone. With ANT in the field and the caret after A, Delete a letter leaves AN. A tapped letter goes at the end too.

### What was tried

The built site was driven in Chromium, with real keys, clicks, frames and history. No other browser or real phone was used, and nobody listened to the sound.

- About 1,650 random steps of words, take-backs, hints, layouts, reloads, links, races, Back and Forward, against a model of each dive's words, hints and rival. At 102 rests, both octopuses' gauges were the same after a reload.
- All 17,387 words typed at four positions on three layouts. Each was known, and each hint caught the food, once as the only word that could. The word lists were read for wrong endings, without a dictionary.
- Capitals, digits and accents in the field, double clicks, a second challenge during the question, two tabs setting a record, full storage, a save cut short, and canyon numbers and challenges at their limits.
- A dive of 300 words, where a word, a hint or a take-back took at most a quarter of a second.
- 23 window sizes, with and without touch, before and after Take back was added. The canyon is smaller in none.

## 2027-01-08, of 4f1c488

A second review of the same code, which looked where the first didn't. It found one small bug, which loses nothing. The first review's two bugs weren't tried again, and no code has changed since. A and C are the dives above.

### Bugs

**1. If the browser won't copy a challenge link, the notice runs off the screen, and can't be closed by touch or mouse.**

- Input: deny the page permission to write to the clipboard. Finish A in canyon 7, and press Copy challenge link. Then press Dive again.
- Right answer: a notice with the whole link in view, since it's there to be copied by hand, and with its Dismiss button on the screen.
- What it did: showed "This browser wouldn't copy it. The link is …" with the link on a line over 2,000 pixels long, which the window's edge cut off after a few dozen characters. Dismiss was at x = 2,428 on a touch screen 390 wide, and at 3,020 in a window 1,280 wide, and the page doesn't scroll to it. The notice outlasted a tap, Escape and a wait of 15 seconds. On the phone it covered Copy challenge link, and after Dive again it covered most of the octopus. With a mouse, a triple click does select the whole text, and with a keyboard, Tab reaches the unseen Dismiss.

### For the owner to decide

README.md gives each as a rule, or names the gap.

1. **A tab that's kept open doesn't move on to the new day's canyon.** Open the page with no number, finish the day's canyon, and reload the next day, or three days later. It shows the old finished ribbon, and only the logbook tells of a new canyon. After New canyon, the address with no number opens that random canyon, and not the day's.
2. **A sloping wall can nearly double a flap.** README.md says that a flap goes 48 m or 32 m, and that the octopus bounces. In canyon 7, start with DIFFICULTIES: its E slides 83 m along the wall. In 1.2 million flaps of random words, 0.3% went over 60 m, and the longest went 92 m. The preview shows the slide.
3. **Some everyday words are refused.** A and I are, and so are PREFERRING, TRANSFERRED, EMITTING, EQUIPS, PATROLS, PANICKED and OVERTOOK, though each of those verbs is known.

### What was tried

The released site was driven in Chromium. No other browser or real phone was used, and nobody listened to the sound. The sweeps of canyons and flaps ran in a test that isn't committed.

- Following hints finished 1,000 canyons, including every daily one of 2027, in at most 14 words. Each had one of the five layouts. In all 99,999 canyons, each morsel moves at every step of its eddy.
- Sound, by logging the notes that the page made: one for each letter, on its side, with a chime for each catch, and through a pause, a take-back, Mute and a change of canyon.
- Saved pictures, also zoomed and of a race. Pictures, figures and copied links after Back and Forward between finished dives, and after another tab beat the record on show.
- A logbook of 365 rows through all its pages, saves in the older forms, blocked storage, a record set after Back restored a page, midnight, and a challenge link with tracking parameters.
- Back while a question is open, and double clicks where a button that drops a dive or a rival appears under the pointer. None dropped one.
- Mending a word at the caret, input methods, the browser's own undo, and the focus after dialogs.
- Races in windows from 280 to 3,440 pixels wide, reduced motion and forced colors. At 280, the title runs into the gauges.
- A dive of 609 words, whose ribbon took 2.3 seconds, and whose challenge link of 10,700 characters opened.

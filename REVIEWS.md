# Reviews

## 2027-01-09, at 8a8cae9

One bug was found. "The orchard" is the first visit's example, with a 40 m hose and no filters.

### Bug: Undo and Redo hold back a cover that the filters had allowed

**Input.** In the orchard:

1. Set Traffic to "Quiet or none", and tick M4 as backing up. It's held back, as README.md says.
2. Set Traffic to "Any". M4 is listed, and the card says "Jet from M4, which is already up".
3. Press New job.
4. Set Traffic to "Quiet or none", and press Undo.

**The right answer.** M4 is listed, and the card says to jet from it. README.md says of a held-back cover that once the filters have allowed it, "it stays like any other", and that "Undo and Redo bring a cover back as it was". The page does give that answer if Undo comes before the filter in step 4, or if M4 was ticked with no filter set.

**What it did.** M4 is under "In reach but filtered out", its own card says "Your filters rule it out.", and the green card says to jet from M3. After "Met nothing", the card says "Lift M12 and jet" for the last 3 m, which begin at M4. That's a needless lift, and it lasts through a reload. M4 is also held back if step 3 is Undo and step 4 ends with Redo.

### For the owner to decide

README.md names each of these gaps. Each was tried, and could hurt a crew.

1. **A held-back cover costs lifts.** This is README.md's open question, and TICKET.md makes no such exception. In the orchard, set Traffic to "Quiet or none", tick M4 as backing up and press "Met nothing". The card says to lift M12, though M4 is up and reaches all 3 m. Setting Traffic to "Any" and back changes that to "Jet from M4", and nothing on the page says that it would. Filters carry over to a new job, so this needs no odd steps: with "Quiet or none" left on, tick the orchard's three reports by hand, M3 last. M3 is filtered out and the card says "Lift M12 and look", where the ticket's case 1 has the same reports and filters, and jets from M3.
2. **A cover that was only seen to overflow gets past the filters.** Set Traffic to "None", press New job and tick M2 as backing up. The card says "Jet from M2, which is already up". If the crew only saw water coming out of it, that sends them to lift a cover on the main road. The same goes for a cover that has been put back, since the only way to say so is to take back its reports.
3. **"Met nothing" takes it that the crew jetted each way, and the green card doesn't say so.** In the orchard, press it once. The card says "Lift M12 and jet" and "38 m of hose reaches every suspect pipe from here", of 38 m upstream and 32 m downstream. A crew that jets one way and presses it again rules out both, and gets "No single blockage explains this". The advice to jet each way is folded away under "How it's worked out".
4. **Reports can be lost with no warning.** After New job, a reload or a new hose length in another tab leaves Undo disabled, and the old job is gone. A tick that was made 3 s before the browser was killed was gone when it was opened again.

### What was tried

All of it was on the built page, in Chromium.

- 42 random sessions, of 2,671 steps in all, with ticks, jets, take-backs, filters, hoses from 0 to 999 m, New job, Undo, Redo and reloads. After each step the verdict, the shortlist and its metres, the filtered-out covers and the Reports matched a separate model, and the green card named no cover that it shouldn't.
- 25 drills that followed the card, with a filter changed partway. None ended in a conflict or touched the job's reports.
- Double clicks and taps where a button appears under the pointer, at phone and desktop sizes, a held Enter, and a drag that starts on a property. None recorded a stray report.
- Odd text in the hose field, and full storage, which both warn. Two tabs on one job. Every property backing up with every cover running freely, which took under 30 ms a tick.
- Not counted as a bug: after Enter records a jet in "Paid out", Ctrl+Z doesn't undo the jet while that field keeps the focus.

## 2027-01-09, second review, at 5825fb2

Two more bugs were found, and the one above is still there. "The orchard" is as above.

### Bug 1: scrolling on a phone changes the hose's length

**Input.** Open the orchard on a 412 × 915 touch screen, where the hose's slider lies at the foot of the first screen. Put a finger on the middle of its track, or within 15 px of it, and swipe straight up to scroll to the shortlist.

**The right answer.** The page scrolls, and the hose stays at 40 m. SPEC.md says that reach "never exceeds the entered hose length", and the crew entered no other.

**What it did.** The page scrolled, and the hose became 75 m. Only the page's figures show it: there's no warning, Undo is disabled, and it lasts through a reload. The green card went from "Jet from M3, which is already up" to "Lift M12 and jet", with "72 m of hose reaches every suspect pipe from here", which the crew's hose can't do. "Met nothing" then recorded a 75 m jet, which ruled out all 110 m, where a 40 m jet from M12 leaves 32 m. The page said "No single blockage explains this", and still did with the hose put back to 40 m. On a 390 × 800 screen, downward swipes from other spots on the track gave hoses of 8 m and 142 m. This was Chromium's touch emulation, and not a real phone.

### Bug 2: Ctrl+Z after a typed jet changes the hose, and leaves the jet

**Input.** In the orchard, select the hose's length and type 20. Pick M12, type 10 over "Paid out", and press Enter, which leaves 90 m. Press Ctrl+Z three times.

**The right answer.** The jet is undone, since README.md says "Ctrl+Z undoes a tick or a jet", or at least the hose stays at 20 m. The first review let it pass that the jet isn't undone from this field, but a crew that sees the jet stay will press again.

**What it did.** The first press put "Paid out" back to 20. The second moved the focus to the hose's field and made the hose 2 m, and the third made it 40 m, which was saved. The jet stayed. The green card then said "The hose reaches 58 of the 90 m from here", where the crew's 20 m hose reaches 20.

### For the owner to decide

README.md gives both of these rules. Each was tried, and could hurt a crew.

1. **The green card's "Met nothing" ignores "Paid out".** In the orchard, pick M3, type 10 in "Paid out", and press the green card's "Met nothing", which looks the same as the one on M3's own card. It records 40 m from M3, so 30 m that weren't jetted are ruled out while the field still says 10.
2. **Taking back a short jet reopens pipe that a longer one went through.** In the orchard, record jets of 10 m and then 40 m from M12, and take back the first as a mistake. The 20 m nearest M12 are suspect again, though the 40 m jet is still listed. After a miss from M3, the card says to jet them a second time.

### What was tried

All of it was on the built page, in Chromium. Only the above turned up, apart from the last line.

- The drawings and the sentences, against a separate model, in 150 random jobs of 1,535 steps with ticks and part-length jets. That took in the suspect metres on the map and in the side view, the drawn hose's length, the side view's brackets, and the ends of each run in the verdict. In the 170 steps that had a conflict, it took in each clash, the names in its sentence and "Without this one, the rest agree".
- README.md's gap about three or more covers together. No job was found in which the card asks for a lift though the covers that are up reach it all.
- Nine screens from 320 × 568 to 1366 × 650, a tap on every property at three phone widths, a pinch, and swipes that begin on a property, a button or the switch.
- Leaving the page and coming Back, with and without the browser's page cache, and after another tab had changed the job. A saved job that's cut short or out of range.
- Sorting the shortlist each way by each column. Double clicks on "Back to the job", "Tick sheet" and "Done". A held Enter on a look, a take-back and a drill's button.
- 347 jets from one cover, each a metre longer than the last, until they conflicted. The slowest took 0.13 s.
- Not counted as bugs: at 320 px wide, a tap on the middle of the Boatyard misses it, though the Tick sheet has it too. In a light high-contrast theme, the key loses its lines' colors, and the listed covers' names in the side view can hardly be read.

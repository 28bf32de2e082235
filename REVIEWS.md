# Reviews

## 2027-01-09, at 8a8cae9

One bug was found. "The orchard" is the first visit's example, with a 40 m hose and no filters.

### Bug: Undo and Redo hold back a cover that the filters had allowed

**Input.** In the orchard:

1. Set Traffic to "Quiet or none", and tick M4 as backing up. It's held back, as README.md says.
2. Set Traffic to "Any". M4 is listed, and the card says "Jet from M4, which is already up".
3. Press New job.
4. Set Traffic to "Quiet or none", and press Undo.

**The right answer.** M4 is listed, and the card says to jet from it. README.md says of a held-back cover that once the filters have allowed it, "it stays like any other", and that "Undo and Redo bring a cover back as it was". The page does give that answer if Undo comes before the filter in step 4, or if M4 was ticked with no filter set.

**What it did.** M4 is under "In reach but filtered out", its own card says "Your filters rule it out.", and the green card says to jet from M3. After "Met nothing", the card says "Lift M12 and jet" for the last 3 m, which begin at M4. That's a needless lift, and it lasts through a reload. M4 is also held back if step 3 is Undo and step 4 ends with Redo.

### For the owner to decide

README.md names each of these gaps. Each was tried, and could hurt a crew.

1. **A held-back cover costs lifts.** This is README.md's open question, and TICKET.md makes no such exception. In the orchard, set Traffic to "Quiet or none", tick M4 as backing up and press "Met nothing". The card says to lift M12, though M4 is up and reaches all 3 m. Setting Traffic to "Any" and back changes that to "Jet from M4", and nothing on the page says that it would. Filters carry over to a new job, so this needs no odd steps: with "Quiet or none" left on, tick the orchard's three reports by hand, M3 last. M3 is filtered out and the card says "Lift M12 and look", where the ticket's case 1 has the same reports and filters, and jets from M3.
2. **A cover that was only seen to overflow gets past the filters.** Set Traffic to "None", press New job and tick M2 as backing up. The card says "Jet from M2, which is already up". If the crew only saw water coming out of it, that sends them to lift a cover on the main road. The same goes for a cover that has been put back, since the only way to say so is to take back its reports.
3. **"Met nothing" takes it that the crew jetted each way, and the green card doesn't say so.** In the orchard, press it once. The card says "Lift M12 and jet" and "38 m of hose reaches every suspect pipe from here", of 38 m upstream and 32 m downstream. A crew that jets one way and presses it again rules out both, and gets "No single blockage explains this". The advice to jet each way is folded away under "How it's worked out".
4. **Reports can be lost with no warning.** After New job, a reload or a new hose length in another tab leaves Undo disabled, and the old job is gone. A tick that was made 3 s before the browser was killed was gone when it was opened again.

### What was tried

All of it was on the built page, in Chromium.

- 42 random sessions, of 2,671 steps in all, with ticks, jets, take-backs, filters, hoses from 0 to 999 m, New job, Undo, Redo and reloads. After each step the verdict, the shortlist and its metres, the filtered-out covers and the Reports matched a separate model, and the green card named no cover that it shouldn't.
- 25 drills that followed the card, with a filter changed partway. None ended in a conflict or touched the job's reports.
- Double clicks and taps where a button appears under the pointer, at phone and desktop sizes, a held Enter, and a drag that starts on a property. None recorded a stray report.
- Odd text in the hose field, and full storage, which both warn. Two tabs on one job. Every property backing up with every cover running freely, which took under 30 ms a tick.
- Not counted as a bug: after Enter records a jet in "Paid out", Ctrl+Z doesn't undo the jet while that field keeps the focus.

# Which Cover to Lift

This page is for a drain crew that wants to lift as few covers as it can. The crew ticks what it has seen in the sewer of a made-up village. The page narrows down the pipes that could hold the blockage, lists the covers within hose reach of them, and says which to try next.

To start it, run `stet run --watch` in this folder, and open http://127.0.0.1:8080. It's written in Stet and has no server. Stet's pages are experimental, and this one has only been tried in Chromium.

## One job, from the first call to the jet

These steps start from a first visit, which opens on an example with a 40 m hose and no filters.

1. Press **New job**. The page asks "Who is backing up?"
2. 4 Pippin Close calls. Press **Tick sheet**, then **4** beside Pippin Close, and then **Done**. The page says "305 m of pipe could hold the blockage".
3. 6 Orchard Road calls too. On the map, press the house marked **6** at the top of Orchard Road. That leaves 216 m, and the green card says "Lift M3 and look".
4. The water under M3 is getting away, so press **It's running freely**. That leaves 110 m. The card says "Jet from M3, which is already up", and "The hose reaches 40 of the 110 m from here. If that doesn't clear it, M12 reaches the rest."
5. You jet from M3 and it's still blocked, so press **Met nothing**. That leaves 70 m, and six covers on the shortlist.
6. You'd rather not lift another cover on the main road, so set **Traffic** to "Quiet or none". Five are left, and the page says "In reach but filtered out: M4 (main road)".
7. The card says "Lift M12 and jet", "38 m of hose reaches every suspect pipe from here." and "The suspects lie both ways. Jet each way first." When that clears the blockage, there's nothing more to press.

## The rules

A **report** is a tick, or a jet that met nothing. A metre of pipe is **suspect** if it could hold the blockage.

### What the page takes for granted

- There's one blockage. It backs up everything that drains through its pipe, and nothing else. A real sewer takes time to fill, so a cover far above a fresh blockage could mislead the page.
- A hose is measured from the bottom of the shaft. It goes with the flow or against it, and turns at any junction.
- A crew that records a jet has jetted each way that the suspects lay.
- A cover that has a report is **up**, even one that the crew only saw overflow. A jet doesn't say whether its cover is running freely.

### Reports

1. Any cover can be ticked as running freely or backing up, but a property only as backing up. Ticks are made on the map or the Tick sheet. Picking a cover opens its own card, which has its ticks, and shows where its hose gets to. **Reports** lists the ticks and jets in their order, and each can be taken back alone.
2. A site has one tick at most. Setting a tick changes no other tick and no jet, and taking back a jet removes no other report.

### Suspects and conflicts

3. Nothing is suspect until something is backing up. Then the suspects are exactly the metres that are downstream of every backup and of no point that runs freely, less those that a jet has ruled out. So true reports never clear the blocked metre.
4. No suspect metre is counted twice. With no jets, the suspects are whole pipes in one unbroken run.
5. A pipe is counted while any of it is suspect, but every length counts only the metres that are left. A cover's sign hides the nearest 4 m or so on the map, though the side view and the verdict show them.
6. Once something is backing up, the page shows a conflict, and no suspects, exactly when no single blockage explains the reports. Each **clash** that it shows is a group of ticks or jets that can't all be true, but could be with any one left out. No report is in two of them, and the reports outside them agree.
7. Every report that's part of any possible clash is named, even if that clash isn't shown. A report is only named if it contradicts others that agree among themselves. Those "in conflict in the same way" are exactly the ones outside the shown clashes that could replace one of their own kind in this clash, and leave it a conflict.
8. A clash with no jet has one or two backups, and one point that runs freely through all the pipes below them.

### The hose

9. The hose's length is in whole metres, up to 999. A fraction is rounded down, so the hose in use is never more than the number in its field. If the field has no length that can be used, the page warns, and keeps the last one.
10. Reach is measured by the shortest way along the pipes, and never exceeds the hose's length. A metre is reached exactly when it's within that length, and a cover is **in reach** if its hose reaches a suspect metre.
11. On a touch screen, the slider sets the hose only when a single finger drags it sideways. The drag can start anywhere on the track, and sets the hose as it goes, once it has gone more than 16 pixels. A tap does nothing, whether the page is moving or at rest, and nor does a pinch or a swipe that scrolls. A second finger, anywhere on the screen, ends a drag at the length that it had got to, and the first must be lifted before it can drag again.

### The shortlist

The filters are for depth, traffic and private land. A cover is **usable** if it passes them, or if it's up and isn't **held back**. The filters go on applying to a held-back cover, so that a report can't lengthen the shortlist.

12. The shortlist is exactly the usable covers that are in reach, and those that reach the most come first. "Reaches" is the suspect metres that a cover reaches, and "Away" is the distance along the pipes to the nearest.
13. Changing a filter never takes a cover that's up off the shortlist. Every cover that's listed, advised or named for a longer hose passes the filters or is up, so the page never says to lift one that they rule out. With no filters, being up or held back makes no difference to which covers are listed.
14. A cover that's listed only because it's up has its usual place in the order, and its ring on the map. Its row says "already up", and its own card says why it stays. Once its last report is taken back, the filters apply to it again.
15. After the first backup, a further report never adds a suspect, or a cover to the shortlist. Changing a report, taking one back, Undo and Redo may.
16. Only a cover's first report can hold it back. It does so exactly when something was backing up already, the filters rule the cover out, and it's still in reach after the report.
17. Once the filters have allowed a cover, it's no longer held back. Undo and Redo bring a cover back as it was, but never hold back one that's up and usable now, or one that the filters allowed while a report that they restore had it up. No cover is held back in an example. All of this lasts through a reload.

### The green card's advice

18. The advised cover is on the shortlist. There's always one while something is backing up, the reports are true, and the blockage is within the hose's length of a usable cover.
19. If one or two listed covers reach every suspect metre with at most one lift, the card says to jet. No listed cover or pair that reaches it all takes fewer lifts than the advised jets. Three or more covers together aren't considered.
20. A cover that's said to reach every suspect pipe reaches every suspect metre with the length that's named, which is no more than the crew's hose. If a second cover "reaches the rest", it's listed too, and the two reach it all between them.
21. A look is only advised when no listed cover reaches it all. No other listed cover would leave fewer metres at worst, and one that's up wins a tie. Whatever the look finds, it rules out some suspects and leaves some, and its buttons give the length that would be left.
22. A partial jet with no second cover is only advised when no listed cover or pair reaches it all, and no look under a listed cover is sure to narrow it down. The card then picks the listed cover that reaches the most, and one that's up wins a tie.
23. "A 43 m hose would reach it all from M4" names a usable cover, and the shortest hose that would do from any usable cover. If there are suspects, one is found whenever a hose of up to 999 m would do.
24. The advice looks one step ahead, and can take a lift more than it had to. With a 40 m hose, a call from 4 Weir Walk can take four where three would do. It can also ask for a lift that a held-back cover would have saved.

### Jets that met nothing

25. Any cover's own card can record a jet, whatever the filters, with the metres in **Paid out**. A fraction is rounded down, and closing the card forgets the length. The green card records a jet from its first cover. It goes by "Paid out" while that cover's card is open, and otherwise records the whole hose. A refusal is explained by the button that was pressed, and a double click records one jet.
26. A typed length is only accepted if it's from 1 m to the hose's length.
27. A jet rules out exactly the metres within its length of the cover that were shown as suspect and still are, which can differ in a tab that has missed another's save. If there are none, it isn't recorded. It leaves the other reports as they were. A jet that stops short of the blockage never rules it out, and an advised jet of the whole hose can be recorded, and rules out at least a metre.
28. Those metres stay ruled out, whatever happens to the hose, the filters or the other reports.
29. If one pass of the hose couldn't go through all that a jet would rule out, its card says "The suspects lie both ways. Jet each way first." The ways may part at the cover or further along.

### Saving and Undo

30. The job is saved in the browser, though one that's killed can lose about a minute of reports. A save needn't have a list of jets or of held-back covers, and then it has none.
31. A job's reports are those in its save, less any tick that the page couldn't have made and any jet that can't be read. It holds back exactly the covers that its save names and that its filters rule out.
32. New job and Examples replace the ticks and the jets without asking. Undo and Redo bring back just the reports that there were, in their order. They can't go back past a reload, or past anything that another tab has saved, even a hose length, so they never save over that tab's work.
33. Ctrl+Z undoes a tick or a jet, and Ctrl+Shift+Z redoes it. In a text field they work on that field's typing, and stop at any that was done in the other field. But once "Paid out" has recorded a jet, they work on the reports there too, until it's typed in again.

### Practice

34. **Practice** starts a drill, which hides a blockage for you to find. A jet that misses records itself, after the report that lifting its cover gives, and can't be taken back. Covers are up and held back as in a job, by the drill's own reports. A drill never says to jet each way.
35. A drill's reports never rule out its blockage. A jet clears it exactly when it's within the hose's length, and a look never does. A cover counts as one lift however often it's used. After a miss, nothing that the jet reached is suspect.
36. A drill leaves the job's reports alone, along with what Undo and Redo will do. The hose and the filters are the crew's, so a change to them during a drill is still there back at the job.

## What's proved, and what's only tested

A proved rule has been checked by `stet prove` for every input, and a tested one has only been tried on some. The numbers are those of the rules above.

- **Reports.** It's proved that one report leaves the others alone (2). What can be ticked, and the order of the reports, are only tested (1).
- **Suspects and conflicts.** It's proved which metres are suspect (3, 4), and which reports are in conflict (6 to 8). Counting and drawing the pipes (5), and the sentence about a clash that has a jet, are only tested.
- **The hose.** Its reach is proved (10). Its field (9) and its slider (11) are only tested.
- **The shortlist.** It's proved which covers are listed (12, 13, 15), and when a report holds one back (16). What's shown of a cover that's up (14), keeping track of those that are held back (17), and the order of covers that reach the same amount are only tested.
- **The advice.** The advised step and its figures are proved (18 to 23). The lifts that a whole job takes (24), and the choice between jets that take as few, are only tested. So is the rule that a cover that's up wins a tie to be named for a longer hose.
- **Jets.** The limits of a length (26), and what a jet rules out (27), are proved. Reading "Paid out" and going by it (25), keeping what was ruled out (28), and when to jet each way (29) are only tested.
- **Saving and Undo.** It's proved which reports and held-back covers a save gives (31), though telling which hand-saved ticks and jets to leave out is only tested. So are saving (30), Undo and Redo (32), and the keys (33).
- **Practice.** A drill's reports, jets and lifts are proved (35). How the page plays one (34), and that it leaves the job alone (36), are only tested.

### The limits of the proofs

- They assume all that's under "What the page takes for granted". In particular, "up" only means that a cover has a report.
- They don't cover what the page passes to the rules, draws or saves. That includes saving which covers are held back, so rules 12 to 16 are only as good as that record.
- They say that an answer is right, but not that the rules never stop with an error. The verdict, the shortlist and the advice are proved never to loop forever.
- Most hold for any branching sewer. Rules 2, 8 and 31, and how a jet is added to the reports in 27, hold for this village, with any ticks and jets, even ones that were saved by hand. Rule 8 needs one pipe to take all the water, so a survey with a second way into the station would fail its proof.

### How far the tests go

- The page tests read the figures, lists and drawings back, and compare them with answers that were worked out by hand. One follows the worked example above, and others check the village's survey.
- Fourteen random sessions of 20 steps, six of them with jets, work the page's controls. After each step, the verdict, the suspects, the shortlist, the cards and the clashes are compared with a plain model that shares only the survey with the rules. Three more press either "Met nothing", and others try Undo, the keys and the hose. Their seeds are fixed.
- The rules are run on generated jobs in the village, where they match that model and don't stop with an error.
- Touch is tested in Chromium's emulation, and hasn't been tried on a real phone. A test's page doesn't coast, so stopping one that does was only tried by hand, in the same emulation.
- The compiler checks that every jet in a job goes through one function in paid_out.stet, but what that does is only tested. A page test fails if a drill's control gets to the job's reports, but the built page doesn't check this.
- With a 40 m hose and no filters, following the advice clears a blockage at either end of any pipe below any one caller with four lifts at most. On generated drills, following it and recording each miss clears the blockage just when an allowed cover reaches it. Each step of that is proved, but not the whole.

## Where things are in the code

Check a change with `stet test`, whose page tests need Chromium, and `stet prove`. The files are in site/src. Those in the table's last column end in .tests, and the others in .stet.

| Subject | Its rules and claims | Its state and views | Its page tests |
|-|-|-|-|
| Reports | ticks, logbook | signs, cover_card, tick_sheet, report_log | app, tick_sheet, report_log |
| Suspects and conflicts | sewer, blockage, findings, conflict, profile | verdict, clashes, map, side_view | app, clashes, side_view |
| The hose | route, reach | kit, hose_slider | kit, hose_slider |
| The shortlist | shortlist, staying, logbook | shortlist_table | shortlist_table, already_up, held_back |
| The advice | advice, progress | next_step | next_step |
| Jets | jets, logbook | paid_out, each_way, guarded_button | misses, paid_out, each_way, guarded_button |
| Saving and Undo | logbook | job, keys, toolbar | job, keys, toolbar |
| Practice | drill | practice, practice_parts | practice |

The files of rules have no vars or views, and most have a .tests file of the same name. survey.stet and town.stet are the village. job.stet holds the job, answer.stet derives all that follows from it, words.stet puts that into words, and the views start from app.stet.

The page tests press and read the page through crew.tests. model.tests and history.tests are the plain model, and screen.tests compares the page with it. A random page test makes its moves in both through session.tests. random_jobs.tests does that for whole jobs, and village.tests checks the rules without a page. The claims, the spec functions and the model restate the rules on purpose, so keep them apart from the code that they check.

The page uses Stet's look, zoomable, data_table, undo, icons, dialog, menus, tabs, toasts, tooltips and shortcuts. It leaves four parts that might have fitted. A range_slider has two thumbs, and the hose needs one. A combobox would hide the addresses, which all fit on one sheet of buttons that needs no typing. A tree_view can't show lengths or where things are, as the map does. Panes aren't needed, since the map zooms.

# Which Cover to Lift

A page for a drain crew that wants to lift as few covers as it can. It narrows the sewer of a made-up village down to the pipes that could hold one blockage, and lists the covers within hose reach of them.

    stet run --watch    # serves it at http://127.0.0.1:8080
    stet test           # the page tests need Chromium
    stet prove

It's written in Stet and has no server. Stet's pages are experimental, and this one has only been tried in Chromium.

## Using it

1. Press **New job**, and tick the properties that are backing up, on the map or on the **Tick sheet**.
2. Pick a cover to say whether it's running freely or backing up, and to see where its hose gets to.
3. Give the hose's length, and filter the shortlist by depth, traffic and private land.
4. Follow the green card, which says where to look next or where to jet from.
5. If a jet misses, press **Met nothing**. Any cover's own card can record one, whatever the filters, with the metres in **Paid out**: from 1 to the hose's length, and a fraction is rounded down. The green card records a jet from its first cover. It goes by "Paid out" too while that cover's card is open, and otherwise records the whole hose. Closing a card forgets its length. A jet that would reach no suspect metre can't be recorded, and a refusal is explained by the button that was pressed.

**On a touch screen, the slider sets the hose only when a single finger drags it sideways.** The drag can start anywhere on the track, and sets the hose as it goes, once it has gone more than 16 pixels. A tap does nothing, whether the page is moving or at rest, and nor does a swipe that scrolls the page or a pinch. A second finger, anywhere on the screen, ends a drag at the length that it had got to. The finger on the slider then has to be lifted before it can drag again.

If one pass of the hose couldn't go through all that a "Met nothing" would rule out, its card says "The suspects lie both ways. Jet each way first." The ways may part at the cover or further along. Practice doesn't say it.

A jet is a report, as a tick is. It's listed in its turn under **Reports**, can be taken back alone, and can be in conflict. New job and Examples clear the jets.

**A cover that's up stays on the shortlist,** whatever the filters say, for as long as its hose reaches a suspect metre. It's up if it has a tick or a jet, and once its last report is taken back, the filters apply to it again. It has its usual place in the order and its ring on the map, and the green card and the hint about a longer hose can name it. Where the filters would have dropped it, its row says "already up", and its own card says why it stays. The page never says to lift a cover that the filters rule out.

There's one exception, since a further report never adds a cover to the shortlist. If something is backing up already, and a cover's first report would put it on the list against the filters, it's **held back**: the filters go on applying to it. Once they've allowed it, it stays like any other. No cover is held back in an example, or in a job that was saved before this rule. Undo and Redo bring a cover back as it was, but never hold back one that's staying, or one that the filters allowed while a report that they restore had it up. All of this lasts through a reload, and Practice does the same with the drill's own covers.

The job is saved in the browser. Ctrl+Z undoes a tick or a jet, and Ctrl+Shift+Z redoes it. In a text field they work on that field's typing, and stop at any that was done in the other field. But once "Paid out" has recorded a jet, they work on the reports there too, until it's typed in again.

**Practice** hides a blockage for you to find. There a jet that misses records itself, after the report that lifting its cover gives, and can't be taken back. Practice leaves the job's reports alone, along with what Undo and Redo will do. The hose and the filters are the crew's, so a change to them during a drill is still there back at the job.

## What it takes for granted

- There's one blockage. It backs up everything that drains through its pipe, and nothing else. A real sewer takes time to fill, so a cover far above a fresh blockage could mislead it.
- Any cover is an inspection point. A property can only be ticked as backing up.
- A hose goes with the flow or against it, and turns at any junction. It's measured in whole metres, up to 999, from the bottom of the shaft. A fraction is rounded down.
- A cover is in reach if the hose gets at least a metre into a suspect pipe. The shortlist says how much it reaches.
- Nothing is suspect until something is backing up, and nothing is while the reports conflict.
- A jet that met nothing rules out the metres that were suspect at that moment and lay within its length of the cover, and no others. The crew is taken to have jetted each way that the suspects lay. Those metres then stay ruled out, whatever happens to the hose, the filters or the other reports.
- In a tab that has missed another's save, a jet rules out only the metres that it showed as suspect and that still are.
- A pipe is counted while any of it is suspect. Every length counts only the metres that are left. A cover's sign hides the nearest 4 m or so on the map, but the side view and the verdict show them.
- A cover that has a report is taken to be up already, even one that the crew only saw overflow. So is a jetted cover, which wins a tie for a look, since a jet doesn't say whether it's running freely.
- The advice looks one step ahead, and can take a lift more than it had to. With a 40 m hose, a call from 4 Weir Walk can take four where three would do.
- New job and Examples replace the reports without asking. Undo brings them back, but not after a reload, or after another tab has saved anything, even a hose length.
- A browser that's killed can lose about a minute of reports.

## What's proved

The proofs are about the rules, and have three limits.

- They assume all that's under "What it takes for granted". In particular, "up" only means that a cover has a report.
- They don't cover the page itself: what it passes to the rules, draws or saves. That includes saving which covers are held back, so the rules about covers that are up are only as good as that record.
- They say that an answer is right, but not that the rules never stop with an error. The verdict, the shortlist and the advice are proved never to loop forever.

Below, a cover is **usable** if it passes the filters, or if it's up and isn't held back. The advice only chooses among listed covers, so it can ask for a lift that a held-back cover would have saved.

These hold for any branching sewer. The files are in site/src.

| Rule | Where |
|-|-|
| Every suspect pipe is downstream of all the reported backups, and of no point that runs freely. Once something is backing up, each metre of such a pipe is suspect unless a jet has ruled it out. So true reports never clear the blocked metre. | blockage.stet, findings.stet |
| No suspect metre is counted twice. With no jets, the suspects are whole pipes in one unbroken run. | blockage.stet, findings.stet |
| A jet rules out exactly the suspect metres within its length of its cover. If there are none, it isn't a report. A jet that stops short of the blockage never rules it out. A typed length is only accepted if it's from 1 m to the hose's length. | jets.stet |
| Reach is measured by the shortest way along the pipes, and the hose that's paid out never exceeds the length given. A metre of pipe counts as reached exactly when it's within that length. | route.stet, reach.stet |
| The shortlist is exactly the usable covers that are in reach, and those that reach the most come first. "Reaches" is the suspect metres that a cover reaches, and "Away" is the distance along the pipes to the nearest. | shortlist.stet |
| After the first backup, a further report never adds a suspect, or a cover to the shortlist. Changing a report, taking one back, Undo and Redo may. | blockage.stet, staying.stet |
| Of a cover's reports, only the first can hold it back. It does so exactly when something was backing up already, the filters rule the cover out, and it's still in reach after the report. | staying.stet |
| Changing a filter never takes a cover that's up off the shortlist. Every cover that's listed, advised or named in the hint about a longer hose passes the filters or is up. With no filters, being up or held back makes no difference to which covers are listed. | staying.stet |
| Once something is backing up, the verdict is a conflict exactly when no single blockage explains the reports. Each clash that's shown is a group of reports that can't all be true, but could be with any one left out. No report is in two of these clashes, and the reports outside them agree. | findings.stet, conflict.stet |
| Every report that's part of any possible clash is named as in conflict, even if that clash isn't shown. A report is only named if it contradicts some others that agree among themselves. | conflict.stet |
| The reports "in conflict in the same way" are exactly those outside the shown clashes that could replace one of their own kind in this clash, and leave it a conflict. | conflict.stet |
| The advised cover is on the shortlist. A look is only advised when no listed cover reaches every suspect metre. No other listed cover would leave fewer metres at worst, and one that's up wins a tie. | advice.stet |
| Whatever an advised look finds, it rules out some suspects and leaves some. "Leaves 67 m" is the length that's suspect once that report is added. | advice.stet |
| If one or two listed covers reach everything with at most one lift, the advice is to jet, and not to look. No listed cover or pair that reaches everything takes fewer lifts than the advised jets. Three or more covers together aren't considered. | advice.stet |
| A cover that's said to reach every suspect pipe reaches every suspect metre with the length that's named, and that's no more than the crew's hose. If a second cover "reaches the rest", it's listed too, and the two reach every suspect metre between them. | advice.stet |
| The card only advises a partial jet with no second cover when no listed cover or pair reaches it all, and no look under a listed cover is sure to narrow it down. It then picks the listed cover that reaches the most, and one that's up wins a tie. | advice.stet |
| "A 43 m hose would reach it all from M4" names a usable cover, and a hose that reaches every suspect metre from it. No shorter hose would from any usable cover. If there are suspects, such a cover is found whenever a hose of up to 999 m would do. | shortlist.stet |
| There's always advice while something is backing up, the reports are true and the blockage is within the hose's length of a usable cover. An advised jet that misses can be recorded, and rules out at least a metre. | progress.stet |
| A drill's reports never rule out its hidden blockage. A jet clears it exactly when it's within the hose's length, and a look never does. A cover counts as one lift however often it's used. After a miss, nothing that the jet reached is suspect. | drill.stet |

These hold for this village, with any ticks and jets, even ones that were saved by hand.

| Rule | Where |
|-|-|
| The reports are the ticks and the jets, less any tick that the page couldn't have made and any jet that can't be read. A site has one tick at most. Setting a tick changes no other tick, and no jet. Taking back a jet removes no other report. | ticks.stet, logbook.stet |
| A jet is added to the reports exactly when it reaches a metre that was shown as suspect and still is. It rules out just those metres, and leaves the other reports as they were. | logbook.stet |
| A job holds back exactly the covers that its save names as held back and that its filters rule out. Keeping that list of names through Undo and Redo is only tested. | job.stet, logbook.stet |
| A clash with no jet in it is always as its sentence says: one or two backups, and one point that runs freely through all the pipes below them. This needs one pipe to take all the water, so a survey with a second way into the station would fail the proof. | logbook.stet, town.stet, conflict.stet |

## What's only tested

- That the page gives the rules the job's own reports, hose and filters, and shows what they return. Fourteen random sessions of 20 steps, six of them with jets, work its controls, and after each step the verdict, the suspects, the shortlist, the cards and the clashes are compared with a plain model that shares only the survey with the rules. The seeds are fixed. See sessions.tests, screen.tests and model.tests.
- That the rules don't panic in the village, on generated ticks, jets, hoses and filters, and that the separate runs are counted rightly. See village.tests.
- That the hose in use is never more than the number in its field, however that's edited. If the field has no length that can be used, the page warns, and keeps the last one. See kit.tests.
- That only one finger's sideways drag sets the hose by touch. Taps, swipes at any angle and touches with two or three fingers are drawn at random, with fixed seeds. That's in Chromium's touch emulation, and hasn't been tried on a real phone. A test's page doesn't coast, so stopping one that does was only tried by hand, in the same emulation. See hose_slider.tests.
- That Ctrl+Z and Ctrl+Shift+Z change only the reports or the field that has the cursor. See keys.tests.
- That both "Met nothing" buttons record and refuse by "Paid out". The compiler checks that every jet in a job goes through one function in paid_out.stet, and three more random sessions test what that does. See paid_out.tests and sessions.tests.
- That a card says to jet each way just when one pass wouldn't do, which is compared with the plain model. See each_way.tests, sessions.tests and village.tests.
- That Undo and Redo bring back just the reports that there were, in their order, and never save over another tab's. See job.tests.
- That a jet's length is read as it's typed and rounded down, that a double click records one jet, and that jobs saved before there were jets still open. See jets.tests, cover_card.tests and misses.tests.
- That the page keeps track of the covers that are held back, as reports and filters change, and through Undo, Redo, reloads, other tabs and drills, that it says "already up" of the right covers, and that covers stay in a job that was saved before this rule. See already_up.tests, held_back.tests, practice.tests and village.tests.
- The sentence about a clash that has a jet, and which hand-saved jets can be read.
- The rest of what the page draws and says, and saving. The page tests read the figures, lists and drawings back, and compare them with answers worked out by hand.
- That a drill leaves the job's reports and its undo history alone, and that it uses the crew's hose and filters. A tested claim in job.stet fails any page test in which a drill's control gets to the job's reports. It isn't checked in the built page.
- The village's own survey, the order of the reports, and the order of covers that reach the same amount.
- Which cover or pair is picked to jet from when several take as few lifts, and that the hint about a longer hose names a cover that's up if it ties.
- That a crew with a 40 m hose and no filters, following the advice, clears a blockage at either end of any pipe below any one caller with four lifts at most.
- That a crew that follows the advice and records each miss ends up clearing the blockage just when an allowed cover reaches it, on generated drills. Each step of that is proved above, but not the whole.

## The code

The rules are the files in the tables above, apart from job.stet, along with sewer.stet and profile.stet. They have no vars or views. survey.stet and town.stet are the village. job.stet, practice.stet and paid_out.stet hold the state, answer.stet derives the rest, and the views start from app.stet.

The page uses Stet's look, zoomable, data_table, undo, icons, dialog, menus, tabs, toasts, tooltips and shortcuts. It leaves four parts that might have fitted. A range_slider has two thumbs, and the hose needs one. A combobox would hide the addresses, which all fit on one sheet of buttons that needs no typing. A tree_view can't show lengths or where things are, as the map does. Panes aren't needed, since the map zooms.

# Which Cover to Lift

A page for a drain crew that wants to lift as few covers as it can. It narrows the sewer of a made-up village down to the pipes that could hold one blockage, and lists the covers within hose reach of them.

    stet run --watch    # serves it at http://127.0.0.1:8080
    stet test           # the page tests need Chromium
    stet prove

It's written in Stet and has no server. Stet's pages are experimental, and this one has only been tried in Chromium.

## Using it

1. Press **New job**, and tick the properties that are backing up, on the map or on the **Tick sheet**.
2. Pick a cover to say whether it's running freely or backing up, and to see where its hose gets to.
3. Give the hose's length, and filter the shortlist by depth, traffic and private land.
4. Follow the green card, which says where to look next or where to jet from.

The job is saved in the browser, and Ctrl+Z undoes a tick. **Practice** hides a blockage for you to find. It leaves the job's ticks alone, along with what Undo and Redo will do. The hose and the filters are the crew's, so a change to them during a drill is still there back at the job.

## What it takes for granted

- There's one blockage. It backs up everything that drains through its pipe, and nothing else. A real sewer takes time to fill, so a cover far above a fresh blockage could mislead it.
- Any cover is an inspection point. A property can only be ticked as backing up.
- A hose goes with the flow or against it, and turns at any junction. It's measured in whole metres, up to 999, from the bottom of the shaft.
- A cover is in reach if the hose gets at least a metre into a suspect pipe. The shortlist says how much it reaches.
- Nothing is suspect until something is backing up, and nothing is while the reports conflict.
- A cover that has a report is taken to be up already.

## What's proved

These hold for any branching sewer, in the calls that return. The files are in site/src.

| Rule | Where |
|-|-|
| Every suspect pipe is downstream of all the reported backups, and of no point that runs freely. Every such pipe is a suspect, so true reports never clear the blocked one. | blockage.stet |
| Reach is measured along an unbroken route of pipes, no other route is shorter, and the hose that's paid out never exceeds the length given. | route.stet, reach.stet |
| The shortlist has exactly the covers that are in reach and pass the filters, each with the metres that it reaches. | shortlist.stet |
| After the first backup, a further report never adds a suspect, or a cover to the shortlist. | blockage.stet, shortlist.stet |
| Once something is backing up, the verdict is a conflict just when no single blockage explains the reports. Each clash that's named can't be explained, and can be with any one of its reports left out. The reports in no clash agree. | findings.stet, conflict.stet |
| The cover that's advised is on the shortlist. A look is only advised when no listed cover reaches everything. It rules something out whatever it finds, and no other listed look is sure to rule out more. | advice.stet |
| A drill's reports never rule out its hidden blockage. | drill.stet |

## What's only tested

- All that the page draws and says, the fields that feed the rules, saving and undo. The page tests read the figures, lists and drawings back, and compare them with answers worked out by hand.
- The village's own survey, the shortlist's order, and the further reports that are named as being "in conflict in the same way".
- Which cover or pair of covers is picked to jet from, the longer hose that's suggested, and whether a jet clears a drill.
- That a crew with a 40 m hose and no filters, following the advice, clears a blockage at either end of any pipe in the village with four lifts at most. The advice looks one step ahead, so it may not be the fewest possible.

## The code

The rules are the files above, with sewer.stet and profile.stet, and have no vars or views. survey.stet and town.stet are the village. job.stet and practice.stet hold the state, answer.stet derives the rest, and the views start from app.stet.

The page uses Stet's look, zoomable, data_table, undo, icons, dialog, menus, tabs, toasts, tooltips and shortcuts. It leaves three parts that might have fitted. A combobox would hide the addresses, which all fit on one sheet of buttons that needs no typing. A tree_view can't show lengths or where things are, as the map does. Panes aren't needed, since the map zooms.

# Stake Readings to Ice Loss

This page works out how much ice a glacier lost in a summer, from the readings of stakes that were drilled into it. It shows each step of the working, and how heavily the answer leans on any one stake, so that a surveyor knows which stakes most deserve replacing. It runs in the browser with no server.

It's written in Stet, whose pages are experimental, and it has only been tried in Chromium.

- [The words that it uses](#the-words-that-it-uses)
- [An example](#an-example)
- [Working out your own season](#working-out-your-own-season)
- [Rules that must always hold](#rules-that-must-always-hold)
- [The other rules](#the-other-rules)
- [Older saved surveys](#older-saved-surveys)
- [Limits](#limits)
- [What's proved, and what's only tested](#whats-proved-and-whats-only-tested)
- [For a programmer](#for-a-programmer)

## The words that it uses

- A **stake** is a pole that stands in a **hole** drilled in the ice. At each **visit**, the surveyor writes down its exposed **length**, which is how much of it shows. The **season** runs from the first visit to the last.
- As the ice melts, more of the stake shows. The depth of ice that has gone is the **lowering**.
- Before a stake melts out, it's **reset** in a fresh hole. That visit has two lengths, the last in the old hole and the **new length** in the fresh one.
- The **water equivalent**, or just the water, is the depth of water that the lost ice would make. It's given in meters, written **m w.e.**
- The glacier is divided by elevation into **bands** of equal height, from its **foot** to its **head**, and each has an area. The glacier's **loss**, which is the page's answer, is the mean of the bands' losses, weighted by area.
- A stake is **left out** if it lacks an elevation or a whole season of sound lengths. It's **in use** if it's switched on and isn't left out.
- A stake's **shift** is how far the answer moves without it. Its **misfit** is how far its water lies from a straight line through the other stakes.
- The **reading error** is how many centimeters short a length may come out and still be believed.
- Bare ice can't gain, so a figure that would show a gain is **held at zero**.
- The **profile** is the drawing of the glacier from the side, on the dark panel. The **plot** shows loss against elevation.

## An example

Run this in the project's top folder, with Stet and node 22.15 or later installed, and open http://127.0.0.1:8080.

    stet run --watch

The page opens on a made-up survey of seven stakes, which is called the example. If you've edited it before, choose Survey and then "Go back to the example".

1. Find S1 in the table of exposed lengths. It read 0.42 m on 12 Jun and 4.38 m on 20 Aug, when it was reset to 0.35 m. It read 1.49 m on 24 Sep.
2. Step 1 adds its two holes, 3.96 and 1.14, for a lowering of 5.10 m. S6 has no reading on 24 Sep, so it's left out.
3. Step 2 turns that into 4.590 m w.e., since the ice's density is 900 kg/m³.
4. Step 3 gives that loss to the band at 2400–2500 m, which has 6.4% of the area and so contributes 0.294. The eight bands add up to the panel's answer, **2.610** m w.e.
5. Step 4 ranks S7 first, since the answer would shift by +0.194 without it.
6. S4 was leaning, so press "Switch S4 off". Its neighbors stretch over its ground, the loss becomes **2.431**, and the panel says "−0.179 with S4 off, from 2.610".

## Working out your own season

1. Choose Survey and then "Start a blank survey", and name the glacier in the panel.
2. Press Visits, and give the date of each visit.
3. Press "Add a stake" for each stake, and type its elevation and its lengths in meters. Leave a missed reading blank. Where a stake was reset, press the drill beside that reading and give its new length.
4. Check the reading error in step 1 and the density in step 2.
5. Press Bands in step 3, and set the foot, the height and the number of the bands. Then type each band's area in km², and the answer appears.
6. Choose "Nearest stake" or "Fitted line" in step 3. The other method's answer is given beside the answer. Under either, step 3 gives the line's gradient and draws the plot.
7. Touch any underlined figure to see its sum and to light the readings behind it. A press pins it, and Escape lets it go.
8. To try the answer without a stake, switch it off in a table, on the profile or on the plot. Step 4 ranks the stakes by their shifts, and gives each one's misfit.
9. Use Survey to save the survey to a file, which Open reads back, or to download the working as CSV.

## Rules that must always hold

1. **A reset never looks like new ice.** The lowering before and after it is added together, and neither a hole nor a band ever counts as a gain.
2. **A missing reading is never treated as zero,** and no elevation or area is ever made up.
3. **A short reading is forgiven only within the reading error,** and never without a note.
4. **The bands' contributions always sum to the answer that's shown.**
5. **The whole glacier stays covered,** whichever stakes are off, so long as one is in use.
6. **Estimated bands are marked.** A band is estimated if no stake in use stands in it.
7. **A stake's shift is just what switching it off does to the answer.**
8. **An edit changes only what it names.**
9. **A visit's lengths never go unasked,** and removing a visit never joins two holes into one.

## The other rules

### From lengths to water

- A stake's lowering is its last length less its first in each hole, added over the holes. Its water is the lowering times the density, over 1000 kg/m³. The surface is taken to be bare ice, so snow and firn (old snow) aren't allowed for.
- Each step is rounded to a millimeter, and starts from the figures that the last one shows.
- A missed visit is bridged if the stake stayed in its hole. A stake with no length at either end of the season, or on either side of a reset within it, is left out, and the page says why.
- A new length stays in sight when its reset is unmarked, and its stake is left out, with a warning, until the reset is marked or that length is cleared. On the last visit a new length counts for nothing, so there the stake stays in.
- "Leaning" is a note of doubt, and corrects nothing.

### Short readings

- The reading error is a whole number of centimeters from 0 to 10. The example and a blank survey start at 3.
- A length is short if it's less than the longest one before it in the same hole. If it's short by no more than the reading error, it's forgiven: it stays as it was written, it's used like any other, and its stake stays in. Step 1 and the CSV name each forgiven reading in a note, even while its stake is off, or is left out for another reason.
- A hole that ends shorter than it began, within the reading error, is held at zero, and its stake stays in. Step 1 and the CSV say so.
- A stake that's short by more is left out, until the reading is corrected or cleared, the reset is marked or the reading error is raised. The warning gives the first such reading, and says by how much.

### Missing elevations and areas

- A new stake's elevation, a new band's area and a blank survey's areas are missing until they're given, and so is one that's cleared. A typed 0 is a real number. What's missing is blank in the CSV.
- A stake with no elevation is left out, with a warning. Its lowering and water still show, but it isn't on the profile or in the ranking.
- With no stake in use, or no area, there's no answer. While any area is missing there's none either, nor any other figure that needs the total area, and the page names the bands that need one. Each band's own loss still shows.

### From stakes to bands

- The example and a blank survey use the nearest stake.
- **By the nearest stake,** each stake covers the elevations halfway to its neighbors, which are its ground. The end stakes cover the rest, with no gradient carried past them. A band's area is taken as even over its height. Stakes at one elevation share their ground equally, and a meter that's just halfway between two elevations goes to the upper.
- **By the fitted line,** a band's loss is the line's value at the band's middle, held at zero if that's negative. The line is the least-squares line of water against elevation, through the stakes in use, each counted once and alike. Its gradient is its rise in 100 m.
- A stake on the edge between two bands stands in the upper. One outside the bands gets a warning, and still counts wherever it's nearest, and in the line.
- A line needs stakes that span at least 100 m. With less there's no gradient and no answer by the line. If it's chosen, the nearest stake is used instead, the page says why, and the choice stays.
- While the line gives the bands' losses, no stake has ground of its own. The page then warns if loss rises with height, and for each end at which the bands run farther past the end stake than the stakes span.
- The line isn't rounded, but a figure that's read from it is, with halves away from zero. The mark "held at zero" and the warning that loss rises with height go by that figure, so neither comes for less than half a millimeter.

### Shifts and misfits

- A stake's shift is the answer without it less the answer with it, while the other switches stay as they are. Each of those answers falls back to the nearest stake by itself, so a shift may compare a line with the nearest stake.
- A stake's misfit is its water less the value at its elevation of the line through the other stakes in use, with that value held at zero if it's negative. It has none if they can't make a line.
- A misfit never leaves a stake out. It needs no area, so the CSV has it even while there's no ranking.

### What a figure lights

- A figure from a line lights every stake that the line was fitted to, even if it's held at zero or its band has no area. A misfit or a shift also lights its own stake.
- Any other figure lights just the lengths that can move it, apart from rounding, and from a length in mid-hole, which can only get its stake left out. So a stake with no area to cover doesn't light for the answer, and a shift lights only the stakes whose ground changes. The reading error never lights, since it too can only put a stake in or out.

### Typing, names and visits

- What's been typed in a field counts at Enter, or as the field or the page is left. If a press leaves the field, the entry counts as the press ends, and then the press does, on the control where it began. They're two steps of Undo.
- A stake's name has 1 to 10 characters, with no space at either end, and no two are the same. The spaces at the ends of a typed name are dropped before it's checked, and one that's then blank, too long or taken is refused with its reason. A file's names aren't trimmed, and a file that breaks the rule is refused.
- A date that's typed under Visits is dropped at Close, unless Move or Add visit was pressed. Visits show their year if the season isn't all in one.
- A midseason visit can't be removed while it holds a marked reset or any new length, whether that stake is on or off, and it's refused without a question. The first and last visits can be removed whatever they hold.
- Otherwise, removing a visit that holds any length asks first. The question counts the lengths, new ones too, and names each stake that would start or stop being left out, whether it's on or off.

### Saving, Undo and other tabs

- Edits are kept in the browser, even after a crash, and can be undone until a reload.
- The choice of method and the reading error are part of the survey, so a change to either is one step of Undo. They're kept in the browser and a file, and a missing number stays missing in Undo, the browser and a file.
- A file or an edit is refused if it would bring more than 100 stakes, 200 visits or 300 bands.
- An edit is refused if another tab has changed the visits, stakes or bands, and this one didn't show that yet. If another tab changes anything while a visit's removal is being asked about, the visit stays.
- If the survey in the browser can't be read, the page warns and shows the example. The next edit moves it to "survey.unread" in the browser's storage, and it isn't offered as a download.

### The tables and the pictures

- When the readings are too wide for the window, a line above them says that they scroll, and the names stay put meanwhile.
- Whatever the keyboard brings the focus to, or types in, is scrolled wholly into sight and clear of the names, at any width from 320 pixels. Tab also stops on each table as a whole, which may be too tall for that.
- The plot's axes take in every band and every dot, and the line is cut off where it leaves them. In a crowd, a dot's name is left off if there's no room, and shows in the panel's caption while the dot is touched. Dots in one place hide each other, but the keyboard reaches them all.
- Width in the profile is area, and not distance, though the bands are drawn alike while an area is missing. The ice's thickness is only for looks. A stake's tag goes in the nearest free sky, clear of the ice and the elevations, so in a crowd its pole may slant, and the picture may shrink to make room.
- In a short window the profile is flattened, by up to half, before it's shrunk, and may label fewer elevations. From 1024 × 590 up, the example's lettering is at least 7.6 pixels with no labels overlapping, and the answer, the whole profile and a touched figure's sum are in sight together. In a narrow panel, the figure of a narrow band is left off its bar.

## Older saved surveys

A survey that an earlier build of the page saved still opens, from the browser or a file.

- If it has no method, it uses the nearest stake. If it has no reading error, that's 0, so it keeps its answer.
- Its elevations and areas count as given, zeros too.
- A survey in the first file format may have any names. One that's bad or taken is cut short and numbered with no notice, as in "Icefal~3".

Each save also writes a copy where earlier builds look for it in the browser. A build that has no method or reading error ignores them, and drops them if it saves, which can change the answer. A build from before elevations and areas could be missing can't open a survey that lacks one.

## Limits

These can mislead you about the answer:

- A reset that was never written down, or that's been both unmarked and cleared, makes a lowering too small. It can't be noticed if the stake still reads longer at the next visit, and gets only a note if it's short within the reading error.
- The line's answer comes without its warnings unless the line is chosen.
- A new band height keeps the old areas, and nothing says that they were given for other bands.
- The volume can round a half down, so that 1.005 million m³ shows as 1.00.
- Two names may look alike, as "S1" and "s1" do, and a name may be invisible.

These can lose your work:

- Removing a stake or a band doesn't ask, and after a reload it can't be undone.
- After a damaged save, the next edit also overwrites the copy for earlier builds, which may have been whole.

These affect only how the page looks and responds:

- A pin moves to another band when the foot gains or loses one.
- A stake's open menu can move under the pointer, so a second press on the same spot may choose another item.
- A printout drops the later visits that don't fit, without saying so, and the CSV has no lengths.
- No length lights in high contrast, though the caption still lists them.
- With 100 stakes, 200 visits and 300 bands at once, the page takes seconds to open and to follow an edit. If every stake is also reset at every visit, it can freeze for minutes.

## What's proved, and what's only tested

Stet's prover shows that a claim holds for every input, while a test tries only some. The proofs cover the arithmetic, from a survey to its figures, and what each edit does to a survey. They don't cover the page around those, so these are only tested:

- What's typed or pressed becomes the right edit, even if another tab changes the survey, and no press is lost to an entry.
- The page and the CSV show the right figures, marks, notes, warnings and drawings.
- The keyboard's focus is in sight, and the profile can be read on a small laptop.
- A survey comes back the same from Undo, a reload or a file, with its method, its reading error and its missing numbers.

| Subject | This is proved | This is only tested |
|-|-|-|
| Resets | A stake's lowering is added up hole by hole, from the first visit to the last, and each marked reset starts a new hole. No hole counts as a gain. One that ends shorter than it began counts as zero, and is never short by more than the reading error. Adding or removing a midseason visit never changes the lowering of a stake that already has one. Removing any visit never makes a stake count across a reset or a new length. | The sum is the true melt, on generated seasons. |
| Short readings | A stake that's short by more than the reading error is never used, and one that's short by no more is never left out for it. Every forgiven reading is found, with how short it is, and no other reading is. With a reading error of 0, any short length leaves its stake out, and no hole is held at zero. A blank survey has 3. | Each forgiven reading gets its note, and the warning has the right days and centimeters. The example has 3. |
| Water | A stake's water is its lowering times the density, to the nearest millimeter. | The volume in m³ follows from the loss and the area. |
| Missing readings | A blank length is taken as missing, and so are a new visit's or stake's. Every length that's subtracted was written down. A stake has a whole season just when it has both ends of every hole, is never short by more than the reading error, and has a reset marked for each new length before the last visit. The mean takes each stake in use once, with its own water, and no other stake. | The right reason is given for leaving a stake out. |
| Missing elevations and areas | No edit makes up a stake's elevation or a band's area, and a blank survey has none. A blank field is taken as missing. A stake with no elevation isn't in the mean or the ranking. While an area is missing, there's no total area, answer, contribution or ranking. | The shares and the volume go too, and the right bands are named as needing an area. |
| The mean | By either method, the answer is the bands' mean by area, no band's loss is negative, and the order of the stakes doesn't matter. By the nearest stake, a band's loss is the mean over its meters of height, and lies between the least and the greatest stake's. | The percentages are right, for a band's share and a stake's ground. |
| The line | There's a line just when the stakes in use span at least 100 m, and no other stake moves it. No other line has a smaller sum of squares. Stakes that lie exactly on a line give it back, in any order. The gradient is its rise in 100 m, rounded. | The line gets its warnings when it should, and the largest survey's sums don't overflow. |
| The chosen method | If the line is chosen and there is one, a band's loss is the line's rounded value at its middle, held at zero if that's negative. Otherwise the nearest stake is used. The second answer is by the other method, and there's none without a line. A blank survey uses the nearest stake. | The example uses the nearest stake. |
| Misfits | A misfit is the stake's water less what the line through the other stakes in use gives at its elevation, with that value rounded and never below zero. There's none just when they make no line, or the stake is left out. | |
| Contributions | By either method they sum exactly to the answer, and each is within 1 mm of its band's loss times its share of the area. | |
| Covering the glacier | Given a stake in use and every area, not all zero, there's an answer whichever method is chosen. By the nearest stake, the stakes' ground runs from foot to head with no gap or overlap, and each meter takes the loss of its nearest stakes. | The right stakes are listed for each band. |
| Estimated bands | A band counts as measured just when a stake in use stands in it. An estimate is one-sided just when the stakes in use are all below it or all above. | Each estimate gets its badge and hatching. |
| The ranking | Given every area, not all zero, each stake with an elevation and a whole season is ranked once, and no other is. Its shift is just what switching it off does to the answer, whichever method is chosen. The largest is first, after any stake that the whole answer rests on. | The right stakes are said to stand in, and the panel has the right shift from all the stakes that are off. |
| Edits | Each edit leaves every other reading, reset, stake, visit and band alone. No edit gives two stakes one name, puts the visits out of order, or takes a survey past its limits. An edit that reaches the rules is refused just for the reasons in effects.stet. | Before that, the page refuses a number that's out of range, or an edit that another tab has overtaken. |
| Removing a visit | The count of the lengths that would go is right, and so are the stakes that would start or stop being left out. A control can't skip the question by removing a visit as an ordinary edit. | The page asks, and heeds the answer. |
| Older surveys | Once a survey in the first format has been read, bringing it up to date doesn't crash, and changes nothing but a bad or repeated name. It gets the nearest stake and a reading error of 0. | Bringing it up to date comes to an end, and makes the names that it should. Other older surveys get the same method and reading error. |
| Lighting | Nothing is proved. | On generated surveys, a figure from a line lights just that line's stakes, and its own. Every other kind of figure lights just the lengths that move it, and at least the density and areas that do. An elevation lights wherever its stake is weighed, and for the ground that a small move of it changes. |

The proofs and the tests stop at these points:

- The proofs know only the resets that are in the survey.
- A proof says nothing of a calculation that crashes, as on an overflow, or that never ends.
- A survey from a file or the browser is checked each time it's read, for the ranges of its numbers, the order of its visits, a reading's place for each visit, and its stakes' ids and names. A new stake's name is checked as it's made.
- The tests can only imitate a crash of the browser and a closed tab.

## For a programmer

    stet prove --thorough             # proves the claims
    stet test --thorough --scripts    # runs the tests, those of the page in Chromium
    stet release                      # writes the site to site/dist

The code is in site/src.

- **rules/** has the arithmetic and the edits, with no state or views. Three files there say what's right, and never run: method.stet walks the glacier a meter at a time, least_squares.stet gives the line in exact numbers, and effects.stet says what each edit does. Keep them, the other spec functions and the tests' slow models apart from the code that they check. The lemmas that only help are in rules/proofs.
- **book.stet** is what the views read and the controls call. A new control calls `book.change`, and a new field is a `TextField`. Every request goes through `carry_out`, which checks an edit against other tabs, sends any entry that's waiting, and then acts. The compiler refuses a control that saves by going around it.
- Behind the book, **typing.stet** keeps an entry waiting until a press ends, **questions.stet** asks before work is dropped, and **store.stet** has the browser's storage and Undo.
- **panel/** draws the dark panel, and **sheets/** draws the readings and the steps.
- The tests share **helpers.tests**, which drives the page, and **rules/examples.tests**, which edits the example.

The page uses Stet's look, extra/data_table, extra/undo, uploads, icons, and the dialog, menus, toasts, tooltips and shortcuts widgets. It leaves out these parts:

- data_table's `grid` edits one field to a cell. A reset puts two lengths in one cell, and each has to light by itself.
- data_table's cards on a phone don't label a column whose cells the page works out. The readings scroll sideways there instead.
- widgets/tabs would hide the earlier steps, which a touched figure lights.
- extra/zoomable would shrink or enlarge the plot's lettering, and take its axes out of sight. The plot is laid out afresh for each width instead, by hand, since there's no part for charts.
- The menus' `Popover` would drop a number that was being typed in the bands' layout, at a click outside it.

# Stake Readings to Ice Loss

A page that works from a glacier's stake readings to its seasonal loss. It shows each step, and how heavily the answer leans on any one stake. It runs in the browser with no server, and opens on a made-up survey.

It's written in Stet, whose pages are experimental. It has only been tried in Chromium.

    stet run --watch                  # serves the page
    stet prove --thorough             # proves the claims
    stet test --thorough --scripts    # runs the tests, those of the page in Chromium
    stet release                      # writes the site to site/dist

## Using it

- **Edit** any length, elevation, area, the reading error or the density. Leave a missed reading blank. Where a stake was reset, press the drill beside that reading and give its new length.
- **Touch** an underlined figure to see its sum and light the readings behind it. A press pins it, and Escape lets it go.
- **Choose a method** in step 3, "Nearest stake" or "Fitted line". The other's answer is given beside the answer. Under either, step 3 gives the line's gradient, and plots loss against elevation.
- **Switch a stake off**, in a table, on the profile or on the plot. Its neighbors stretch over its ground, or the line swings, and the answer shifts. Step 4 ranks the stakes by that shift, and gives each one's misfit.
- **Visits** and **Bands** change the survey's shape. **Survey** starts a blank one, saves it to a file, or downloads the working as CSV. Edits are kept in the browser, even after a crash, and can be undone until a reload. What's been typed in a field counts at Enter, or as the field or the page is left. If a press leaves the field, the entry counts as the press ends, and then the press does, on the control where it began. They're two steps of Undo.

## The method

1. A stake's lowering is its last exposed length less its first in each hole, added over the holes. Bare ice can't gain, so a hole that ends shorter than it began, within the reading error, is "held at zero", and its stake stays in. Step 1 and the CSV say so.
2. Its water equivalent is the lowering times the density, over 1000 kg/m³. The surface is taken to be bare ice, so snow and firn aren't allowed for.
3. The glacier's loss is the bands' mean, weighted by area. A band's loss comes by one of two methods:
   - **Nearest stake.** Each stake covers the elevations halfway to its neighbors, and the end stakes cover the rest, with no gradient carried past them. A band's area is taken as even over its height.
   - **Fitted line.** It's the least-squares line of water against elevation, through the stakes in use, each counted once and alike. A band's loss is its value at the band's middle. Bare ice can't gain, so a value below zero is "held at zero".
4. A stake's shift is the answer without it less the answer with it, while the other switches stay as they are. Its misfit is its water less the value at its elevation of the line through the other stakes in use, held at zero likewise.

Each step is rounded to a millimeter, and starts from the figures that the last one shows. These are the other rules and limits:

- The choice of method is part of the survey, so it's kept in the browser and a file, and is one step of Undo. The example, a blank survey and whatever an earlier build saved use the nearest stake. An earlier build ignores the choice, and drops it if it saves.
- The line isn't rounded, but a figure that's read from it is, with halves away from zero. The mark "held at zero" and the warning that loss rises with height go by that figure, so neither comes for less than half a millimeter.
- A line needs stakes that span at least 100 m. With less there's no gradient and no answer by the line. If it's chosen, the nearest stake is used instead, the page says why, and the choice stays. Each answer behind a shift falls back by itself, so a shift may compare a line with the nearest stake.
- While the line gives the bands' losses, no stake has ground of its own. The page then warns if loss rises with height, and for each end at which the bands run farther past the end stake than the stakes span.
- A stake has no misfit if the others in use can't make a line. A misfit never leaves a stake out. It needs no area, so the CSV has it even while there's no ranking.
- A new stake's elevation, a new band's area and a blank survey's areas are missing until they're given, and so is one that's cleared. A typed 0 is a real number. What's missing stays so in Undo, the browser and a file, and is blank in the CSV. The elevations and areas that an earlier build saved count as given, zeros too, and that build can't open a survey that lacks one.
- A stake with no elevation is left out, with a warning. Its lowering and water still show, but it isn't on the profile or in the ranking.
- A missed visit is bridged if the stake stayed in its hole. A stake with no length at either end of the season, or on either side of a reset within it, is left out, and the page says why.
- A length is short if it's less than the longest one before it in the same hole. If it's short by no more than the reading error, it's forgiven: it stays as it was written, it's used like any other, and its stake stays in. Step 1 and the CSV name each forgiven reading in a note, even while its stake is off, or is left out for another reason.
- A stake that's short by more is left out, until the reading is corrected or cleared, the reset is marked or the reading error is raised. The warning gives the first such reading, and says by how much.
- The reading error is a whole number of centimeters from 0 to 10. It's part of the survey, so it's kept in the browser and a file, and is one step of Undo. The example and a blank survey start at 3, and whatever an earlier build saved has 0. An earlier build ignores it, and drops it if it saves.
- A midseason visit can't be removed while it holds a marked reset or any new length, whether that stake is on or off. It's refused without the question below. The first and last visits can be removed whatever they hold.
- Removing a visit that holds any length asks first. The question counts the lengths, new ones too, and names each stake that would start or stop being left out, whether it's on or off. If another tab changes the survey meanwhile, the visit stays.
- A new length stays in sight when its reset is unmarked, and its stake is left out, with a warning, until the reset is marked or that length is cleared. On the last visit a new length counts for nothing, so there the stake stays in.
- A reset that was never written down, or that's been both unmarked and cleared, can't be noticed if the stake still reads longer at the next visit, and gets only a note if it's short within the reading error.
- "Leaning" is a note of doubt. It corrects nothing.
- Stakes at one elevation share their ground equally, and a meter that's just halfway between two elevations goes to the upper. A stake on the edge between two bands stands in the upper. One outside the bands gets a warning, and still counts wherever it's nearest, and in the line.
- A figure from a line lights every stake that the line was fitted to, even if it's held at zero or its band has no area. A misfit or a shift also lights its own stake.
- Any other figure lights just the lengths that can move it, apart from rounding, and from a length in mid-hole, which can only get its stake left out. So a stake with no area to cover doesn't light for the answer, and a shift lights only the stakes whose ground changes. The reading error never lights, since it too can only put a stake in or out.
- A stake's name has 1 to 10 characters, with no space at either end, and no two are the same, though they may look alike, as "S1" and "s1" do, or be invisible. The spaces at the ends of a typed name are dropped before it's checked, and one that's then blank, too long or taken is refused with its reason. A file's names aren't trimmed, and a file that breaks the rule is refused. But the page's first version took any names from a file, so a survey in its format still opens, and a name that's bad or taken is cut short and numbered with no notice, as in "Icefal~3".
- A file or an edit is refused if it would bring more than 100 stakes, 200 visits or 300 bands. With all three at once, the page takes seconds to open and to follow an edit.
- If the survey in the browser can't be read, the page warns and shows the example. The next edit moves it to "survey.unread" in the browser's storage, and it isn't offered as a download.
- A date that's typed under Visits is dropped at Close, unless Move or Add visit was pressed.
- An edit is refused if another tab has changed the visits, stakes or bands, and this one didn't show that yet.
- When the readings are too wide for the window, a line above them says that they scroll. The names stay put meanwhile.
- Whatever the keyboard brings the focus to, or types in, is scrolled wholly into sight and clear of the names, at any width from 320. Tab also stops on each table as a whole, which may be too tall for that.
- Visits show their year if the season isn't all in one.
- With no stake in use, or no area, there's no answer. While any area is missing there's none either, nor any other figure that needs the total area, and the page names the bands that need one. Each band's own loss still shows.
- The plot's axes take in every band and every dot, and the line is cut off where it leaves them. In a crowd, a dot's name is left off if there's no room, and shows in the caption while the dot is touched. Dots in one place hide each other, but the keyboard reaches them all.
- Width in the profile is area, and not distance, though the bands are drawn alike while an area is missing. The ice's thickness is only for looks. A stake's tag goes in the nearest free sky, clear of the ice and the elevations, so in a crowd its pole may slant, and the picture may shrink to make room.
- In a short window the profile is flattened, by up to half, before it's shrunk, and may label fewer elevations. From 1024 × 590 up, the example's lettering is at least 7.6 pixels with no labels overlapping, and the answer, the whole profile and a touched figure's sum are in sight together. In a narrow panel, the figure of a narrow band is left off its bar.

## The rules, and how each is checked

The proofs cover the arithmetic, from a survey to its figures, and what each edit does to a survey. They don't cover the page around those. So for every rule below, these are only tested:

- That what's typed or pressed becomes the right edit, even if another tab changes the survey, and that no press is lost to an entry.
- That the keyboard's focus is in sight, and that the profile can be read on a small laptop.
- That the page and the CSV show the right figures, marks, notes, warnings and drawings.
- That a survey comes back the same from Undo, a reload or a file, with its method, its reading error and its missing numbers.

A stake is *in use* if it's switched on, and has an elevation and a whole season.

| Rule | Proved | Also only tested |
|-|-|-|
| A reset never looks like new ice | A stake's lowering is added up hole by hole, from the first visit to the last, and each marked reset starts a new hole. No hole counts as a gain. One that ends shorter than it began counts as zero, and is never short by more than the reading error. Adding or removing a midseason visit never changes the lowering of a stake that already has one. Removing any visit never makes a stake count across a reset or a new length. | That the sum is the true melt, on generated seasons. |
| A short reading is forgiven only within the reading error, and never without a note | A stake that's short by more than the reading error is never used, and one that's short by no more is never left out for it. Every forgiven reading is found, with how short it is, and no other reading is. With a reading error of 0, any short length leaves its stake out, and no hole is held at zero. A blank survey has 3, and one from the page's first version has 0. | That each forgiven reading gets its note. The warning's days and centimeters. That the example has 3, and other earlier surveys have 0. |
| Lowering becomes water | A stake's water is its lowering times the density, to the nearest millimeter. | The volume in m³. |
| A missing reading is never zero | A blank length is taken as missing, and so are a new visit's or stake's. Every length that's subtracted was written down. A stake has a whole season just when it has both ends of every hole, is never short by more than the reading error, and has a reset marked for each new length before the last visit. The mean takes each stake in use once, with its own water, and no other stake. | The reason given for leaving a stake out. |
| Only a given elevation or area counts | No edit makes up a stake's elevation or a band's area, and a blank survey has none. A blank field is taken as missing. A stake with no elevation isn't in the mean or the ranking. While an area is missing, there's no total area, answer, contribution or ranking. | That the shares and the volume go too. Which bands are named as needing an area. |
| The answer is the area-weighted mean | By either method, the answer is the bands' mean by area, no band's loss is negative, and the order of the stakes doesn't matter. By the nearest stake, a band's loss is the mean over its meters of height, and lies between the least and the greatest stake's. | The percentages, for a band's share and a stake's ground. |
| The line is the least-squares line | There's a line just when the stakes in use span at least 100 m, and no other stake moves it. No other line has a smaller sum of squares. Stakes that lie exactly on a line give it back, in any order. The gradient is its rise in 100 m, rounded. | When the line gets a warning. That the largest survey's sums don't overflow. |
| The answer follows the chosen method | If the line is chosen and there is one, a band's loss is the line's rounded value at its middle, held at zero if that's negative. Otherwise the nearest stake is used. The second answer is by the other method, and there's none without a line. A blank survey and one from the page's first version use the nearest stake. | That the example and other earlier surveys use the nearest stake. |
| A misfit is from the other stakes | It's the stake's water less what the line through the other stakes in use gives at its elevation, rounded and never below zero. There's none just when they make no line, or the stake is left out. | |
| The contributions sum to the result | By either method they do so exactly, and each is within 1 mm of its band's loss times its share of the area. | |
| The whole glacier stays covered | Given a stake in use and every area, not all zero, there's an answer whichever method is chosen. By the nearest stake, the stakes' ground runs from foot to head with no gap or overlap, and each meter takes the loss of its nearest stakes. | The stakes listed for each band. |
| Estimated bands are marked | A band counts as measured just when a stake in use stands in it. An estimate is one-sided just when the stakes in use are all below it or all above. | That each estimate gets its badge and hatching. |
| Stakes are ranked by their shift | Given every area, not all zero, each stake with an elevation and a whole season is ranked once, and no other is. Its shift is just what switching it off does to the answer, whichever method is chosen. The largest is first, after any stake that the whole answer rests on. | Which stakes are said to stand in. The panel's shift from all the stakes that are off. |
| An edit changes only what it names | Each edit leaves every other reading, reset, stake, visit and band alone. No edit gives two stakes one name, puts the visits out of order, or takes a survey past its limits. An edit that reaches the rules is refused just for the reasons in effects.stet. | What the page refuses before that, such as a number out of range, or an edit that another tab has overtaken. |
| A visit's lengths don't go unasked | The count of the lengths that would go is right, and so are the stakes that would start or stop being left out. A control can't skip the question by removing a visit as an ordinary edit. | That the page asks, and heeds the answer. |
| A figure lights the readings behind it | Nothing. | On generated surveys, a figure from a line lights just that line's stakes, and its own. Every other kind of figure lights just the lengths that move it, and at least the density and areas that do. An elevation lights wherever its stake is weighed, and for the ground that a small move of it changes. |

Where the proofs stop:

- They know only the resets that are in the survey. One that was never written down, or was both unmarked and cleared of its new length, can make a lowering too small with no warning.
- A proof says nothing of a calculation that crashes, as on an overflow, or that never ends.
- A survey from a file or the browser is checked each time it's read, for the ranges of its numbers, the order of its visits, a reading's place for each visit, and its stakes' ids and names. A new stake's name is checked as it's made.
- Once a survey from the page's first version has been read, bringing it up to date is proved not to crash, and to change nothing but a bad or repeated name. That it ends, and the names that it makes, are only tested.
- A crash of the browser and a closed tab were tried by hand, since a test can only imitate them.

The rules are in site/src/rules, which has no state or views. Three files there say what's right, and never run: method.stet walks the glacier a meter at a time, least_squares.stet gives the line in exact numbers, and effects.stet says what each edit does. The lemmas that only help are in rules/proofs.

## Stet's parts

The page uses the look, extra/data_table, extra/undo, uploads, icons, and the dialog, menus, toasts, tooltips and shortcuts widgets. It leaves out these:

- data_table's `grid`, which edits one field to a cell. A reset puts two lengths in one cell, and each has to light by itself.
- data_table's cards on a phone, which don't label a column whose cells the page works out. The readings scroll sideways there instead.
- widgets/tabs, since a touched figure lights the steps before it, and those have to stay on the page.
- extra/zoomable for the plot, which would shrink or enlarge its lettering and take its axes out of sight. The plot is laid out afresh for each width instead, by hand, since there's no part for charts.
- The menus' `Popover` for the bands' layout, since a click outside it dropped a number that was being typed.

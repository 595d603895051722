# Stake Readings to Ice Loss

A page that works from a glacier's stake readings to its seasonal loss. It shows each step, and how heavily the answer leans on any one stake. It runs in the browser with no server, and opens on a made-up survey.

It's written in Stet, whose pages are experimental. It has only been tried in Chromium.

    stet run --watch                  # serves the page
    stet prove --thorough             # proves the claims
    stet test --thorough --scripts    # runs the tests, some of them in Chromium
    stet release                      # writes the site to site/dist

## Using it

- **Edit** any length, elevation, area or the density. Leave a missed reading blank. Where a stake was reset, press the drill beside that reading and give its new length.
- **Touch** an underlined figure to see its sum and light the readings behind it. A press pins it, and Escape lets it go.
- **Switch a stake off**, in a table or on the profile. Its neighbors stretch over its ground, and the answer shifts. Step 4 ranks the stakes by that shift.
- **Visits** and **Bands** change the survey's shape. **Survey** starts a blank one, saves it to a file, or downloads the working as CSV. Edits are kept in the browser, and can be undone until a reload.

## The method

1. A stake's lowering is its last exposed length less its first in each hole, added over the holes.
2. Its water equivalent is the lowering times the density, over 1000 kg/m³. The surface is taken to be bare ice, so snow and firn aren't allowed for.
3. Each stake covers the elevations halfway to its neighbors, and the end stakes cover the rest, with no gradient carried past them. A band's area is taken as even over its height. The glacier's loss is the bands' mean, weighted by area.
4. A stake's shift is the answer without it less the answer with it, while the other switches stay as they are.

Each step is rounded to a millimeter, and starts from the figures that the last one shows. The brief left these open:

- A missed visit is bridged if the stake stayed in its hole. A stake with no length at either end of the season, or on either side of a reset within it, is left out, and the page says why.
- A stake that gets shorter with no reset is left out too, even by a centimeter, until the reading is corrected or cleared or the reset is marked. A midseason visit that holds a reset can't be removed.
- "Leaning" is a note of doubt. It corrects nothing.
- Stakes at one elevation share their ground equally. One on the edge between two bands stands in the upper. One outside the bands gets a warning, and still counts wherever it's nearest.
- With no stake in use, or no area, there's no answer.
- Width in the profile is area, and not distance. The ice's thickness is only for looks.

## The rules, and how each is checked

The rules are in site/src/rules, which has no state or views. A proof says nothing of a call that panics, as on an overflow.

| Rule | Proved | Only tested |
|-|-|-|
| A reset never looks like new ice | The lowering is the sum over holes that run from the first visit to the last. No hole spans a marked reset, and none has a negative lowering. | That the sum is the true melt, on generated seasons. The conversion to water, apart from its bounds. |
| A missing reading is never zero | Every length that's subtracted was written down. The stakes in use are just those that are on and have a whole season. A complete record that never gets shorter is always accepted. | That a blank field is stored as missing, and that those stakes are the ones passed to the mean. |
| The contributions sum to the result | They do so exactly, and each is within 1 mm of its band's loss times its share of the area. | Each band's loss, against hand-worked figures and a model that walks the glacier a meter at a time. |
| The whole glacier stays covered | Given a stake in use and some area, there's an answer. The stakes' ground runs from foot to head with no gap or overlap, and fills every band. The borders give each meter to the nearest elevation that has a stake. | That each piece of ground takes its own stake's loss. |
| Estimated bands are marked | A band counts as measured just when a stake in use stands in it. | The badges and the hatching, and which estimates are one-sided. |
| Stakes are ranked by their shift | The sort loses no stake, and puts the largest shift first, after any stake that the whole answer rests on. | That a shift is what switching the stake does. |

A reset that nobody recorded can't be noticed if the stake still reads longer at the next visit.

All that the page shows is only tested: its figures, drawings and lighting, and its editing, undo, storage and files.

## Stet's parts

The page uses the look, extra/data_table, extra/undo, uploads, icons, and the dialog, menus, toasts, tooltips and shortcuts widgets. It leaves out these:

- data_table's `grid`, which edits one field to a cell. A reset puts two lengths in one cell, and each has to light by itself.
- data_table's cards on a phone, which don't label a column whose cells the page works out. The readings scroll sideways there instead.
- widgets/tabs, since a touched figure lights the steps before it, and those have to stay on the page.
- The menus' `Popover` for the bands' layout, since a click outside it dropped a number that was being typed.

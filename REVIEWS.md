# Reviews

## 8 Jan 2027, of 9c3e25c

Two small bugs, both in the controls. I found no wrong figure, and no lost reading.

### What I tried

All of it was on the built page, in Chromium alone.

- 642 generated surveys, opened as files and then edited and undone, against a model written apart from the code. In 2,910 comparisons, the lowerings, short readings, held holes, bands, estimated marks, both answers, shifts and misfits all agreed, as did the stakes' figures in each survey's CSV.
- Odd numbers, dates and names. Files that were cut short, doubled, out of range, or from another version. Replacing a survey and getting it back, double clicks, two tabs, a killed browser, and a phone's width.
- The largest survey, which opened in 13 to 19 s, and followed an edit in 2 s.

### Bugs

**1. A press is lost if it also sends an entry that changes the cards above the readings.**

- Input: in a window of 1400 × 900, open the example, clear S4 on 24 Sep and press Enter. Type 4.28 there again, and without Enter, click S4's switch.
- Right answer: S4 is off, and the loss is 2.431. README.md says that an entry counts as its field is left, and the same press does land on the profile and the plot.
- What it did: the entry was kept and the table jumped, but S4 stayed on and the loss was 2.610, with no message. A second click worked.
- Other controls miss too. From the example, type 1.40 for S4 on 24 Sep and click its drill on 20 Aug, and no reset is marked. In a blank survey with its areas given, type the first stake's last length and click "Add a stake", and none is added.

**2. A stake's name with a space after it is refused, and a name that's too long isn't told the limit.**

- Input: rename S7 to "Icefall " (with the space), or to "Upper basin", and press Enter or Tab.
- Right answer: the first becomes "Icefall". effects.stet allows that edit, and README.md said that an edit is refused just for the reasons there. The second is refused with the page's own message, "A stake's name has 1 to 10 characters."
- What it did: both were refused with "Name of S7: This isn't valid.", and the name stayed S7. Nothing on the page says what's wrong with either.

### For the owner to decide

These aren't counted as bugs. README.md allows for the first six, but each could hurt a user.

1. **A reset that's known can still be lost.** Unmark S2's reset on 17 Jul, and remove that visit. The question says only "8 lengths will go. S2 would no longer be left out." S2's lowering is then 2.57 in place of 4.30, and the loss is 2.440 in place of 2.610, with no warning. Should a new length keep its visit, as a marked reset does?
2. **A reset that was never written down gives the same 2.440.** Clear S2's new length and unmark its reset. If it then reads 2.11 on 20 Aug, the only sign is "2 cm short on 20 Aug", where a reading error of 0 would leave it out.
3. **A saved survey that can't be read isn't offered back, and its good copy is overwritten.** I cut the browser's main copy short by hand, and left the one for earlier builds whole. The page warned and showed the example. One press on a switch then replaced the whole copy too, and "survey.unread" held only the damaged text.
4. **Removing a stake doesn't ask.** Remove S7 and reload, and its readings are gone for good.
5. **A rollback changes the answer.** With S7 at 0.43 on 17 Jul, the loss is 2.610. After one edit in the build before this one, this build has a reading error of 0, and gives 2.804. It does warn that S7 is left out.
6. **Names can mislead.** "S1" and "s1" can both be used, and so can an invisible name. In a file from the first version, "Icefall upper" became "Icefal~3" with no notice.
7. **The limits allow a survey that freezes the page.** With 100 stakes, each reset on all of 200 visits, it opened in 30 s. A reload while the answer had the focus hadn't ended after four minutes. No real survey is like that, and with 13 visits and 30 bands, nothing that I timed took 3 s.
8. **The volume can round a half down.** A loss of 1.500 over 0.670 km² shows as 1.00 million m³, for 1.005.

README.md's own question, about a hole that's held at zero, is still open. The page does what it says there.

## 8 Jan 2027, second review, of e429246

Two more small bugs, both in the controls. I found no wrong figure, and no lost reading. The code hasn't changed since the review above, so its findings stand, and aren't repeated.

### What I tried

All of it was on the built page, in Chromium alone.

- The captions of 5,616 figures in 126 generated surveys, by both methods. Each sum came to its figure, and the lengths that it listed were the ones that lit. A caption with no sum was checked only for its value and its lengths.
- About 950 random presses and entries. Nothing crashed, and in all 96 comparisons the tables and drawings matched those of a newly opened tab.
- The keyboard alone, Ctrl+Z in fields and dialogs, taps on a phone, and double clicks in menus.
- Storage that's full or blocked, which gets a warning. Back to the page after another tab's edit. A file with a byte-order mark, or with extreme ids. Names that look like formulas, in the CSV.
- Windows from 320 to 1920 pixels wide, short ones, dark mode, high contrast and printing.

### Bugs

**1. Tab goes to fields that are hidden behind the stakes' names, so a reading is typed over unseen.**

- Input: in a window of 1400 × 900, open the example, and add visits on 1 Jul, 1 Aug and 1 Sep. Click S4's elevation, and press Tab along the row and on to S5's elevation, and then once more. Type 0.63 and press Enter.
- Right answer: the table scrolls back, so that the field with the focus is in sight. This is the ordinary way to enter a season, row by row.
- What it did: S5's elevation and its length on 12 Jun both stayed wholly under the Stake column, even during the typing. No field in sight had the focus, and the first length in sight was the blank one on 1 Jul. The 0.63 replaced 12 Jun's 0.36, and the loss went from 2.610 to 2.549.
- Six visits are enough to hide the elevation, at this width or 1280, and nine hide it at 1920. Shift+Tab hides fields too, even with four visits in a window 390 wide.

**2. A pin moves to another band when a band is added or removed at the foot.**

- Input: in the example, open Bands, and press the loss of 2600–2700 m to pin it. Then add a band at the foot.
- Right answer: that band's 3.272 stays pinned, since the band is still there and hasn't changed.
- What it did: the pin went to 2500–2600 m, and its 3.870. Removing the band at the foot sends it to 2700–2800 m instead. The caption does name the band that it then shows.

### For the owner to decide

These aren't counted as bugs, but each could hurt a user.

1. **The line's answer is given without its warnings, unless it's chosen.** Switch off S1, S2, S5 and S7. The panel and the CSV say that the line gives 3.479, beside 3.362, which looks like agreement. Choose the line, and the same 3.479 gets three warnings: loss rises with height, and the bands run 250 m and 440 m past stakes that span 110 m. README.md allows this.
2. **Removing a band doesn't ask, as removing a stake doesn't.** Remove the band at the head. The loss goes from 2.610 to 2.695 with no warning, and after a reload its area is gone for good.
3. **A new band height keeps the old areas.** Change it from 100 to 200. The same eight areas now run up to 4000 m, and the loss is 1.561. Nothing says that the areas were given for other bands.
4. **A stake's open menu can move under the pointer.** At 1400 × 900, mark S5 as leaning. Open its menu again and click "Was leaning", and a second later click the same spot. The menu has moved up, so that marks a reset on 20 Aug, and S5 is left out, with a warning. With two visits, it's "Remove S5" that comes under the pointer. A quick double click does no harm.
5. **A printout drops the later visits without saying so.** With 15 weekly visits, on Letter paper, the readings stop after the tenth. The CSV has no lengths either.
6. **In high contrast, no length lights.** With forced colors on, a lit field looks just like any other. The caption still lists the lengths.
7. **The profile can't be read in a short window.** At 1280 × 590, as on a small laptop, its labels are about 5 pixels high.

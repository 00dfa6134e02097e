# Reviews

## 2027-01-09, at 06b3f37

**Tried.** The built page in Chromium at 1440 by 900: dragging, double clicks, Undo, two tabs, an
older build, a copy cut short, and sites of up to 900 deposits and 250 dates. In page tests: odd CSV
files, full storage, a phone's screen and 300 random steps. And 12,000 random sites of up to 23
deposits, with every split and join on offer, against a separate model of the order. None of those
gave a wrong order, numbers or date ranges at odds with the order, or a panic.

### Bugs, worst first

1. **Two lists that are imported together can lose a deposit, with no warning.** On an empty site,
   choose these two files at once:

       north.csv                         south.csv
       deposit,description,material      deposit,description,material
       1,Oak plank,timber                1,Gravel,stone
       2,Moss,peat                       3,Peg,stake

   It should refuse or ask, since two deposits have one number. README.md says that it refuses such
   rows in one file, and it asks if the files come one after the other. Instead the import goes
   straight in as 1 Gravel, 2 Moss and 3 Peg, and the oak plank is nowhere in the record.

2. **A replaced site can be lost for good, though the page has just promised to keep it.** Open the
   page in two tabs, and do some work. In the first, choose "Start an empty site". It says "Undo can
   bring it back until you leave the page". Press Replace, and then change the site's name in the
   second tab. Neither tab has been left, so Undo should bring the work back, or else the question
   shouldn't promise that. Instead Undo is disabled in the first tab, in the second it only takes back
   the name, and the old site is no longer in the browser's storage.

3. **A description that's being typed is thrown away by another row's Edit.** Under Deposits, press
   Edit on 101, type a new description, press Edit on 102, and then on 101 again. README.md says that
   what's typed "stays until it's accepted or the page is reloaded". Instead the field is back to
   "Milled peat and roots", and nothing was asked.

4. **A long name in capitals is drawn over its phase's dates.** In the sample, rename First crossing to
   "BRONZE AGE WOODEN CAUSEWAY". The Sequence should show both the name and "2310–1259 BC". Instead
   the name's last letters cover "2310", which can't be read.

### For the owner to decide

- **A file whose headings fit two kinds of list is read as just one, without a word.** With deposits
  10, 20 and 40 recorded, import a list that gives depths: `deposit,description,upper,lower`, then
  `10,Moss peat,10,20`. It records "10 lies over 20", and leaves the description out. A list with both
  descriptions and dates likewise loses its descriptions and materials. Should such a file be refused?
- **An older version of the page erases what's set aside,** as README.md warns. After setting O213
  aside, one edit in the build of 160491e left 212 observations, and neither version said so. The text
  was still in the browser's storage, under `excavation.replaced`. Should the page offer it?
- **A badly tangled grouping freezes the page while it looks for a split.** With 900 deposits in 45
  structures, about a tenth of them in the wrong one, importing the observations took 27 s to be
  refused. With 600 grouped at random it took 42 s. Every other kind of step took under 3 s.
- **A loose deposit can read "undated" when the evidence limits it,** as README.md says. Put 2 and 4 in
  one phase and 3 and 5 in another, date 4 to AD 5–6 and 5 to AD 4–5, and lay 2 and 3 over 1. Deposit
  1 was laid by AD 6, but its panel says "No date stops it being later".
- **One phase that's tied to nothing turns every phase's number into a range,** as README.md says.
  Twelve phases in a row then read 1–2, 2–3 and so on, which a report can't cite.

## 2027-01-09, a second review, at f35debb

The code is as it was for the review above, so its four bugs stand, and aren't repeated here.

**Tried.** The built page in Chromium, at widths from 360 to 1440, in dark mode and by touch: the
shortcuts, Find, the tables' search, sorting and filters, odd years, lists imported again, the export,
coming back by Back, storage that's full or blocked, and questions left open while another tab works.
Lists of up to 900 deposits with "upper" and "lower" swapped were refused or set aside in under 3 s. I
also opened about 2,700 random tangled copies of up to 23 deposits, took a split or a join in each,
and checked the splits' sentences against a separate model. None said the wrong deposits or the wrong
order, changed the record or panicked.

### Bugs, worst first

1. **A replaced site is lost after 200 changes, even in one tab.** Choose "Start an empty site", which
   says "Undo can bring it back until you leave the page". Press Replace, type in deposits 1 to 200,
   and press Undo until it's disabled. The old site should be back, or else the question should give
   the limit. Instead Undo stops at the empty site, and the old one isn't in the browser's storage.
   This breaks the same promise as bug 2 above, with no second tab.

2. **"Remove deposit 101?" can remove a different deposit, of a different site.** On the sample, press
   Remove on 101, Milled peat and roots, and leave the question open. In a second tab, start an empty
   site, and import 101 "Gold torc", 102 "Peat" and "102 lies over 101". Go back to the first tab, and
   press Remove. It should say that the deposit has changed meanwhile, since the question was about the
   peat. Instead the torc and its observation go from both tabs, without a word. Only the first tab's
   Undo can bring them back.

3. **Editing a description of two lines runs its words together.** Import this, as a spreadsheet saves
   a cell with a line break in it:

       deposit,description
       6,"Oak plank
       with mortise"

   The table shows "Oak plank with mortise". Press Edit, add ", broken" at the end, and save. What
   wasn't touched should stay as it was. Instead the record says "Oak plankwith mortise, broken".

4. **The Timeline's years are drawn over each other in a window 900 to about 1080 wide.** Open the
   sample's Timeline at 1024 by 768. The axis should read 2500 BC, 2000 BC and so on, as it does on a
   phone and at 1440. Instead each label's "BC" covers the next one's first digit, so 2000, 1500 and
   1000 can't be read. They overlap by 8 pixels there, and by 15 at a width of 900.

### For the owner to decide

- **A corrected list doesn't correct the record, and nothing says so.** Import a date of 1500 BC for
  deposit 1, change its "reused" to yes, and import the list again. Both dates are then in force, so
  the panel still says "No later than 1500 BC". Likewise, set "2 lies over 1 (Section 1)" aside, and
  import it with the source "section 1": it counts again, as a new entry. README.md only promises to
  spot the very same entry. Should an import point out a row that nearly repeats one?
- **Work that can't be saved is warned of just once.** With storage full, the first change shows "Your
  changes couldn't be saved on this device". Once that's dismissed, later changes show nothing, and a
  reload loses them all without asking. Should the warning stay, as it does for an unreadable save?
- **"Outline, latest first" lists a phase's own deposits below its structures, even if they're later.**
  Ungroup Hurdle path. Its hurdles are then listed below Cattle trail, which they lie over.
- **Find doesn't put an exact number first.** Add a deposit 12 to the sample, open Find, type 12 and
  press Enter. It selects 112, and 12 is the last of 14 matches. Deposit 1 is the last of 108.
- **The halves of a split can have the same label in the Sequence.** Rename Oak walkway to "Oak walkway,
  second building", drag 305 into it, and take the split. Both halves read "Oak walkway, second build…".

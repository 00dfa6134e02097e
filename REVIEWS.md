# Reviews

## 2027-01-09, at 06b3f37

**Tried.** The built page in Chromium at 1440 by 900: dragging, double clicks, Undo, two tabs, an
older build, a copy cut short, and sites of up to 900 deposits and 250 dates. In page tests: odd CSV
files, full storage, a phone's screen and 300 random steps. And 12,000 random sites of up to 23
deposits, with every split and join on offer, against a separate model of the order. None of those
gave a wrong order, numbers or date ranges at odds with the order, or a panic.

### Bugs, worst first

1. **Two lists that are imported together can lose a deposit, with no warning.** On an empty site,
   choose these two files at once:

       north.csv                         south.csv
       deposit,description,material      deposit,description,material
       1,Oak plank,timber                1,Gravel,stone
       2,Moss,peat                       3,Peg,stake

   It should refuse or ask, since two deposits have one number. README.md says that it refuses such
   rows in one file, and it asks if the files come one after the other. Instead the import goes
   straight in as 1 Gravel, 2 Moss and 3 Peg, and the oak plank is nowhere in the record.

2. **A replaced site can be lost for good, though the page has just promised to keep it.** Open the
   page in two tabs, and do some work. In the first, choose "Start an empty site". It says "Undo can
   bring it back until you leave the page". Press Replace, and then change the site's name in the
   second tab. Neither tab has been left, so Undo should bring the work back, or else the question
   shouldn't promise that. Instead Undo is disabled in the first tab, in the second it only takes back
   the name, and the old site is no longer in the browser's storage.

3. **A description that's being typed is thrown away by another row's Edit.** Under Deposits, press
   Edit on 101, type a new description, press Edit on 102, and then on 101 again. README.md says that
   what's typed "stays until it's accepted or the page is reloaded". Instead the field is back to
   "Milled peat and roots", and nothing was asked.

4. **A long name in capitals is drawn over its phase's dates.** In the sample, rename First crossing to
   "BRONZE AGE WOODEN CAUSEWAY". The Sequence should show both the name and "2310–1259 BC". Instead
   the name's last letters cover "2310", which can't be read.

### For the owner to decide

- **A file whose headings fit two kinds of list is read as just one, without a word.** With deposits
  10, 20 and 40 recorded, import a list that gives depths: `deposit,description,upper,lower`, then
  `10,Moss peat,10,20`. It records "10 lies over 20", and leaves the description out. A list with both
  descriptions and dates likewise loses its descriptions and materials. Should such a file be refused?
- **An older version of the page erases what's set aside,** as README.md warns. After setting O213
  aside, one edit in the build of 160491e left 212 observations, and neither version said so. The text
  was still in the browser's storage, under `excavation.replaced`. Should the page offer it?
- **A badly tangled grouping freezes the page while it looks for a split.** With 900 deposits in 45
  structures, about a tenth of them in the wrong one, importing the observations took 27 s to be
  refused. With 600 grouped at random it took 42 s. Every other kind of step took under 3 s.
- **A loose deposit can read "undated" when the evidence limits it,** as README.md says. Put 2 and 4 in
  one phase and 3 and 5 in another, date 4 to AD 5–6 and 5 to AD 4–5, and lay 2 and 3 over 1. Deposit
  1 was laid by AD 6, but its panel says "No date stops it being later".
- **One phase that's tied to nothing turns every phase's number into a range,** as README.md says.
  Twelve phases in a row then read 1–2, 2–3 and so on, which a report can't cite.

# Phasing a Bog Excavation

This page helps an archaeologist to gather excavated deposits into structures, and structures into
phases, which are successive periods of activity. It works out the order and the possible dates of
every group from what was seen lying over what, and from a few dated timbers. If a grouping would
make time run in a circle, the page refuses it, shows the records responsible and suggests where to
split.

It's written in Stet, whose pages are experimental, and has only been tried in Chromium. There's no
server, and work is saved in the browser, if it has room.

    stet run --watch    # serves the page, and needs Node 22.15 or later
    stet test           # the page tests need Chromium
    stet prove

## An example

The page opens on an invented trackway of 191 deposits. This example uses just three: two planks,
with a flood's silt between them.

1. In the **Site** menu, choose **Start an empty site**, and press **Replace**.
2. Save these three lists as files. Choose **Open or import…** in the same menu, and pick all three.

   deposits.csv:

       deposit,description
       1,Lower plank
       2,Flood silt
       3,Upper plank

   over.csv:

       upper,lower
       2,1
       3,2

   dates.csv:

       deposit,earliest
       1,1259 BC
       3,961 BC

3. Select deposit 2, choose **Move to** and **A new phase…**, and save it as "Flood".
4. Select deposit 1, hold Ctrl to select 3 as well, and make them a new phase called "Trackway". The
   page refuses, since "Trackway would be both before and after Flood". It cites observation O1,
   that 2 lies over 1, and O2, that 3 lies over 2.
5. It offers to "Move 3 out of Trackway into a new phase, “Trackway (later)”, which comes after
   Flood." Press **Split Trackway**.
6. Choose **Export the phasing as CSV** in the Site menu. The file lists the latest phase first:

       Group,Kind,Phase,Possible dates,Directly before,Unordered with,Deposits,Phase number
       Trackway (later),phase,,961 BC,,,3,3
       Flood,phase,,1259–961 BC,Trackway (later),,2,2
       Trackway,phase,,1259 BC,Flood,,1,1

## Rules that must always hold

The *record* is the deposits and their entries. An *entry* is an observation, such as O1, or a date,
such as D1. It's *in force* unless it has been *set aside* as doubtful. A *group* is a structure or
a phase, and a deposit that's in none is *loose*.

1. Grouping never alters a recorded observation, and a change of grouping alone never sets an entry
   aside or reinstates one. Numbering the phases changes no entry, group, name or date range.
2. Two phases are put in order, by their numbers or in any other way, only when a chain of
   observations or their dates supports it. Otherwise they remain marked as unordered.
3. Every reported contradiction lists the actual records that form it.
4. A phase has the same number wherever it's shown, and after a reload or in a saved copy.
5. An entry that's set aside counts for nothing. Every order, range and refusal is what it would be
   had the entry been removed.
6. Setting aside and reinstating happen only when you ask. They never lose an entry, or change its
   number or what it says.
7. An import sets aside no row that could stand with the entries left in force, groups apart.
8. An import never chooses between two rows that describe a deposit differently, and records no
   observation from a list of deposits.
9. A yes to removing a deposit removes only what was there when you were asked.
10. Editing a description never joins two words that you left apart.

## Using the page

### Grouping

- Drag deposits onto a structure or a phase, in the outline or the Sequence drawing. A label says
  whether they'll fit before you let go. Shift, Ctrl or a row's tick box selects several, and **Move
  to** does the same job without dragging.
- Select a group to see which dates limit it, and press **Why?** for the chain behind an order.
  Select two groups to compare them.
- The **Sequence**, **Timeline** and **Matrix** tabs draw the result.
- Ctrl+K finds a deposit or a group, Ctrl+Z undoes, and Ctrl+Shift+Z redoes.

### Keeping the record

- The **Deposits**, **Observations** and **Dates** tabs hold the record, and are where you add to
  it. What's typed in their forms stays until it's accepted, you cancel the edit or you reload the
  page.
- Deposits have whole numbers, and a year needs its era, as in 1259 BC. Years are written in digits
  alone, and run from 100000 BC to AD 9999, with no year 0.
- When you edit a description that has line breaks, each gap between its lines is shown as a space.
  It's saved that way if you type in it, and otherwise stays exactly as it was.
- Removing a deposit takes its entries too, and the page asks first. If the deposit or any of those
  has changed or gone by the time you answer, nothing is removed, and the page says so. Setting one
  aside, rewording its reason or reinstating it counts as a change, and regrouping doesn't.
- A new entry that contradicts the grouping goes in together with a split or a join. One that
  contradicts other entries is refused until one of them is set aside or removed.
- An entry that's being refused has no number yet, so it's cited as "new", and named under the
  contradiction's heading. A refused copy's entries keep the copy's numbers.
- Two dates of one deposit that share no year are shown as a contradiction of their own, and either
  can be set aside. A typed one is first refused in its form, which offers to show that.

### Setting entries aside

- An entry that counts says "In force", beside its **Set aside** button. Setting it aside takes a
  reason, which can't be blank and can be reworded.
- The entry keeps its row, and the Standing filter can show only such rows. It's listed in its
  deposit's panel and counted in the overview, and it may disagree with its deposit's other dates.
  It's saved and goes into copies, and setting it aside can be undone.
- It says "would fit" if it alone could come back with today's record and groups, and otherwise
  "conflicts". **Reinstate** judges it as a new entry, but cites it by its number, and its reason
  goes once it's back. Typing or importing the very same entry adds nothing, and leaves it aside.
- When a typed entry, an import or a reinstatement is refused, you can set aside any entry in the
  chains, and the change is tried again without it. Nothing changes until the whole goes in, as one
  step of Undo. A refused grouping or saved copy offers no such thing.

### Importing lists

- An import leaves out columns that it doesn't know. A list of dates that fills in such a column
  must also have `latest` and `reused`, even if empty, so that neither is missed under another
  heading.
- A file that has `deposit` beside `upper` and `lower`, or beside `description` and `earliest`,
  could be more than one kind of list. It's refused, with any that were chosen with it, until one of
  those columns is renamed or removed. So give depths other headings, such as `top` and `base`.
- A list is refused if it has an unknown material.
- If two rows of one import, in one file or in two, fill in a deposit's description or its material
  differently, the whole import is refused with no question, and both rows are named. A blank cell
  disagrees with nothing, so rows may repeat or complete each other.
- If lists would change the description or the material of a recorded deposit, even a blank one, the
  page shows each change and asks first. It asks again if another tab has meanwhile made them
  differ.
- If rows contradict the record or each other, **Import, and set aside N** takes them in the order
  in which they'd be numbered, observations before dates. It sets aside each that contradicts the
  entries in force before it, whatever the groups are. The row that closes a circle needn't be the
  wrong one. It only came last, so check the whole circle, which Reinstate shows, against the site's
  sheets.
- If you then set another entry aside, before the import has gone in, the rows are chosen again,
  since one of them may now stand. If that would take a row that wasn't among the N, you're asked
  again.

### Saving and undoing

- The **Site** menu also saves and opens copies. It asks before it replaces the site. To keep the
  old one, save a copy first.
- **Undo** keeps only the last 200 changes, and forgets them all if you reload or leave the page, or
  change the site in another tab. A site that you replaced is then gone, unless you saved a copy.
- Saves and copies from an older version of the page open with nothing set aside.
- If what's saved in the browser can't be read, a warning offers to download it, exactly as it was.
  It's kept until you discard it, and so is each further one. New work is saved once the old text
  has been copied aside. If there's no room for that, the warning says that it isn't saved.

## How evidence is read

- A deposit is earlier than another if it was seen under it, or if its date ends before the other's
  begins. Dates that share a year give no order.
- A timber's date is its deposit's. If the timber is marked as reused, the deposit may be any amount
  later.
- Groups don't interleave: if any of A is earlier than any of B, all of A is. That holds among
  phases, and among the structures of one phase. A structure that has no phase yet is compared with
  the phases, so one that falls in the middle of a phase has to join it or split it.
- A loose deposit carries evidence along, but may fall in the middle of a group.
- A date range is the years that a group can fall in, as things are grouped now. It isn't how long
  the group lasted, and radiocarbon ranges are taken as hard limits. Each limit is set by one date.
  A timber doesn't date the rest of its group, so a group is "undated" if any one of its deposits
  is.

### Phase numbers

The page numbers the phases from 1 at the earliest, and skips none. The number is in a colored pill
beside the name, in the outline, the Sequence, the Timeline and the phase's panel, and it's in the
export's last column. It follows every accepted change, Undo and Redo, and is no part of the name.

- A single number, such as 5, is settled: as things are recorded and grouped now, four phases come
  before this one, and all the rest after it.
- A range, such as 3–4, is in a hollow pill, and means "3 or 4, and the evidence doesn't say which".
  It doesn't mean that the phase lasted through both. In the sample, Plank road and Pool offerings
  are unordered, so both are 3–4. Add "812 lies over 707", and they become 3 and 4.
- Where two phases' numbers don't overlap, the lower is the earlier. Where they do, the numbers
  don't say, so look at the Sequence or the panel.
- A structure has no number. Nor has a phase with no deposits, which doesn't use one up. The numbers
  only order the numbered phases, so one that has a single number may still be marked as unordered
  with an empty phase, or with a structure that's in no phase.

## Known limits

- Pressing Edit on any deposit throws away an edit that hasn't been saved, without asking.
- Work that can't be saved is warned of only once, and a reload then loses it without asking.
- An older version of the page doesn't see what's set aside, and erases it when it saves. Neither
  version says so.
- "Replace this site?" replaces the site as it is at the yes, even if another tab has changed it
  meanwhile.
- Rows whose descriptions differ only in inner spacing or a line break are refused as different.
- Importing a corrected list adds the new date or observation, and leaves the old one in force.
- A row that's set aside counts again, as a new entry, if it's imported with its source respelled.
- A badly tangled grouping of hundreds of deposits can freeze the page for most of a minute.
- A deposit that's in no structure, and lies over or under parts of two unordered groups, can read
  "undated", or have a wider range than those groups together leave it.
- A phase whose deposits nothing ties to the others could come anywhere, so it turns every phase's
  number into a range.
- The outline lists a phase's own deposits below its structures, even if they're later.
- Find doesn't put an exact number first, so typing 12 and Enter may select 112.
- In the Sequence, a long name in capitals can be drawn over its phase's dates.
- In the Sequence, the halves of a split can be shortened to the same label.
- The Timeline's years overlap in a window that's 900 to about 1080 pixels wide.

## What's proved

What follows is proved for every record and grouping, by the claims in the files that are named,
which are in `site/src`. The proofs are about the answers that the page works out. That a control, a
form or a file asks for what you meant, and that the answer is then drawn, worded, exported and
saved rightly, is only tested. Nor do the proofs rule out a crash or a hang.

A *chain* is a run of observations and dates that are in force, each putting one deposit before
another (`shows` in `evidence.stet`). It may enter a group by one deposit and leave by another, so
an order can depend on how you've grouped things.

### What can change the record (`session.stet`, `record.stet`, `app.stet`)

- Moving, gathering, renaming and ungrouping leave the whole record as it was. So does a split or a
  join. If a change to the record had been refused, the split or join lets in just that change.
- Nothing else on the page can change the record but the three tables, the top bar, Undo, Redo,
  loading what's saved, saving a reason and "Import, and set aside".
- Adding or removing an observation or a date keeps every other entry, and so does describing a
  deposit. Removing a deposit takes only its own entries. The groups stay, less that deposit.

### Entries that are set aside (`record.stet`, `evidence.stet`, `session.stet`, `app.stet`)

- Setting an entry aside leaves just the evidence that removing it would. That the page then cites
  the same chain and suggests the same splits is only tested.
- Setting aside, rewording and reinstating touch just that one entry. Every entry keeps its number
  and its words, and a reason is never blank.
- Adding an entry never reinstates one or changes a reason. That a repeated one isn't recorded a
  second time is only tested.
- An entry is only set aside by saving a reason or taking an import's offer, and only reinstated
  from its table. Undo, Redo and opening a site are exceptions, since they swap the whole record.
- A refused grouping or saved copy can't set anything aside. While any change is still refused, the
  site stays as it was.

### The rows that an import sets aside (`sifting.stet`, `session.stet`)

- Each such row is new, and would make the record contradict itself if it alone were reinstated.
  That still holds if you set more entries aside by hand before the import goes in.
- The import sets aside or reinstates nothing else. That the rows are taken in order, that enough
  are set aside to leave no circle, and that the offer counts them rightly, are only tested.

### Changes of grouping (`grouping.stet`, `remedies.stet`)

- What you move goes where you sent it. Everything else keeps its place, its kind and its name, and
  an ungrouped group's contents go up one level.
- The rules only turn a change down if it names something that's gone, nests groups wrongly or makes
  a circle. The phasing is then as it was.
- A suggested split or join has no circle. Grouped deposits stay grouped, and loose ones stay loose.
  That it moves just the deposits that it says is only tested.

### The order of groups (`phasing.stet`, `sequence_plan.stet`)

- Every order has a chain, every chain gives an order, and the answer to **Why?** is such a chain.
- A structure takes its phase's order against everything outside that phase. The chain is then the
  phase's, and may have none of the structure's own deposits in it.
- The rest is about groups at one level: those at the top of the outline, or the structures of one
  phase. Two of them are listed as unordered exactly when no chain runs either way.
- The outline lists each once, and never above a later one. That doesn't cover its rows of deposits.
- The Sequence has a line exactly where one comes before another with none between, and every order
  among them follows from those lines.

### Phase numbers (`numbering.stet`)

- Just the phases that hold a deposit have a number or a range. Those run from 1 to the count of
  such phases, and none is skipped.
- An earlier phase has the lower number, or a range that's lower at both ends. If one phase's
  numbers are all below another's, a chain puts it first.
- A phase has a single number exactly when it's in order with every other numbered phase.
- So if all those phases are in order, every number is proved right. If some are unordered, that
  each range, and each single number among the ranges, is exactly right is only tested.

### Contradictions (`phasing.stet`, `citing.stet`, `session.stet`)

- A contradiction has two chains that run opposite ways between the same two groups. If the record
  contradicts itself, they run between two deposits, or from one to itself if two of its dates
  disagree.
- Every entry in them is in your record, or in the change that's being refused.
- An entry is cited by a number exactly when your record has that very entry under it. The others
  are cited, and listed, as "new". A refused copy's entries go by the copy's numbers.
- In a site that's accepted, no chain leads from a deposit back to itself, no group is both before
  and after another, and each deposit's dates in force agree.
- Groups, observations and dates only name recorded deposits, even when an entry is set aside. Only
  a structure can be inside another group, which is a phase.

### Date ranges (`chronology.stet`)

- A range never rules out a possible year. A year is possible if it fits the observations, the dates
  and the order of your groups (`Timing.fits` in `events.stet`).
- The date that's cited for a deposit's limit is in the record, and really does limit it. A reused
  timber is never cited for a latest year.
- A deposit's range keeps within its own dates. It begins no earlier than that of a deposit seen
  under it, or in a group just before its own, and likewise ends no later than one that follows.
- A group's range just covers those of its deposits, and cites their dates.

### What an import records (`deposit_lists.stet`, `spreadsheets.stet`)

- An import's rows of deposits are refused as a clash exactly when two fill in one deposit's
  description, or its material, differently. Otherwise every such cell that's filled in is recorded.
  Gathering those rows from the files, naming the two that clash, and that a blank cell erases
  nothing, are only tested.
- A file that has a `deposit` column is never taken for a list of observations. If it also has
  `description`, it's taken for a list of deposits or refused. Just which files are refused is only
  tested.

### Asking before work is replaced (`app.stet`, `unread_saves.stet`, `importing.stet`, `record.stet`)

- Another site is only opened after you've answered yes. That a saved copy, an empty site and the
  sample all come in that way is only tested. What another tab saves is taken without asking.
- A save that can't be read is only discarded after a yes, and then just that text is erased.
  Nothing else writes to storage but saving the site. That saving first keeps a copy of such a text
  is only tested.
- An import only changes the description or the material of a recorded deposit if you've agreed to
  that very change, and only asks if there's a change that you haven't agreed to. That it removes no
  recorded deposit is only tested.
- A deposit is only removed after a yes, and then exactly if it and its entries, in force or set
  aside, are as they were in an earlier record. Nothing else is removed with it. That the earlier
  record is the one from when you were asked is only tested. Undo, Redo and opening a site swap the
  whole record, so they aren't covered.

## What's checked as it runs

- A saved copy, or what's saved in the browser, is checked as it's read: first that its entries and
  groups are well formed, and then for circles. A copy in which one deposit's dates in force
  disagree doesn't count as well formed.
- A grouping that's handed to `judge` or `retry` has to name only recorded deposits.
- The date ranges and the Matrix panic if the deposits and groups can't be put in one order. The
  circles that would cause that are proved absent, but not that they're the only cause.

## What's only tested

- `histories.tests` checks that chains are the right thing to follow, and that a range is no wider
  than it has to be, apart from the known limit above. It compares refusals, orders, phase numbers,
  the ranges of groups and deposits, and the dates that they cite, with a model that tries every
  order in which five deposits could have been laid.
- The same model checks "would fit" and "conflicts", and the rows that an import sets aside.
- Tests check that the search for a split always ends with one. It may not be the smallest there is.
- No claim covers a view or the export's text, so tests read back the marks, lines, chains and
  cells, on the sample and on small or random sites. `app.tests` runs the example above.
- Undo and its limits, saving, and two tabs at once are only tested.
- Tests check that editing text keeps its words apart, that a refused year is given the right
  reason, and which of an import's mistakes is reported first.

## Stet's parts

The page uses the look, tree_view, panes, zoomable, data_table, sortable's dragging, undo, uploads,
icons, dialog, toasts, tabs, menus, tooltips and shortcuts. It leaves these out:

- **tree_view's Movable and sortable's lists** move one row to a position that the person chooses.
  Here the evidence chooses the position, and several rows go at once, between two trees and a
  drawing.
- **combobox,** since deposit numbers are copied from a sheet, and Move to is a menu that already
  finds a group by its first letters.

# Phasing a Bog Excavation

A page for gathering excavated deposits into structures and phases. It works out the order and the
possible dates of every group from what was seen lying over what, and from a few dated timbers. A
grouping that would make time run in a circle is refused, with the records responsible and a
suggestion of where to split.

It's written in Stet, whose pages are experimental, and has only been tried in Chromium. There's no
server, and work is saved in the browser.

    stet run --watch    # serves the page, and needs Node 22.15 or later
    stet test           # the page tests need Chromium
    stet prove

## Using it

It opens on an invented trackway of 191 deposits.

- **Drag** deposits onto a structure or a phase, in the outline or the Sequence drawing. A label says
  whether they'll fit before you let go. Shift, Ctrl or a row's tick box selects several, and
  **Move to** does the same job without dragging.
- **Select** a group to see which dates limit it, and press **Why?** for the chain behind an order.
  Select two groups to compare them.
- **Sequence**, **Timeline** and **Matrix** draw the result. **Deposits**, **Observations** and
  **Dates** hold the record, and are where you add to it. What's typed in their forms stays until
  it's accepted or the page is reloaded.
- **Set aside** keeps a doubtful observation or date, with your reason, and stops it counting.
- The **Site** menu starts an empty site, imports CSV lists, saves or opens a copy, and exports the
  phasing. It asks before it replaces the site.
- If what's saved in the browser **can't be read**, a warning offers to download it, exactly as it
  was. It's kept until you discard it, and so is each further one. New work is saved once the old
  text has been copied aside. If there's no room for that, the warning says that it isn't saved.
- Ctrl+K finds a deposit or a group, Ctrl+Z undoes, and Ctrl+Shift+Z redoes.

## Reading the phase numbers

The page numbers the phases from 1 at the earliest, and skips none. The number is in a colored pill
beside the name, in the outline, the Sequence, the Timeline and the phase's panel, and in the export's
last column, "Phase number". It follows every accepted change, Undo and Redo, and is no part of the
name. A structure has none. Nor has a phase with no deposits, which doesn't use one up. The numbers
only order the numbered phases, so one that has a single number may still be marked as unordered with
an empty phase, or with a structure that's in no phase.

- **A single number, such as 5,** is settled: as things are recorded and grouped now, four phases come
  before this one, and all the rest after it.
- **A range, such as 3–4,** in a hollow pill, means "3 or 4, and the evidence doesn't say which". It
  doesn't mean that the phase lasted through both. In the sample, Plank road and Pool offerings are
  unordered, so both are 3–4. Add "812 lies over 707", and they become 3 and 4.
- **Where two phases' numbers don't overlap,** the lower is the earlier. Where they do, the numbers
  don't say, so look at the Sequence or the panel. A phase whose deposits nothing ties to the others
  could come anywhere, so until something does, it makes all of theirs ranges.

These must always hold:

- A phase has the same number wherever it's shown, and after a reload or in a saved copy.
- Numbering changes no entry, group, name or date range.
- Numbers never put two phases in an order that no chain of observations or dates supports.

**A question for the owner.** The ticket doesn't say how to number phases that are unordered. A single
number each would tell a report's readers which came first, which the brief forbids. So ranges were
decided here. Would the report rather have another mark for them?

## Setting entries aside

These must always hold:

- An entry that's set aside counts for nothing. Every order, range and refusal is what it would be
  had the entry been removed.
- Setting aside and reinstating never lose an entry, or change its number or what it says. Neither
  happens unless you ask, and never by a change of grouping alone.
- An import sets aside no row that could stand with the entries left in force, groups apart.

**In the tables.** An entry that counts says "In force", beside its **Set aside** button. Setting an
entry aside takes a reason, which can't be blank and can be reworded.
The entry keeps its row, and the Standing filter shows only such rows. It's listed in its deposit's
panel and counted in the overview, and it may disagree with its deposit's other dates. It says "would
fit" if it alone could come back with today's record and groups, and otherwise "conflicts".
**Reinstate** judges it as a new entry, but cites it by its number, and its reason goes once it's
back. Typing or importing the very same entry adds nothing, and leaves it aside.

**From a contradiction.** When a typed entry, an import or a reinstatement is refused, any entry in
the chains can be set aside, and the change is tried again without it. Nothing changes until the whole
goes in, as one step of Undo. A refused grouping or saved copy offers no such thing.

**On import.** If rows contradict the record or each other, **Import, and set aside N** takes them in
the order in which they'd be numbered, observations before dates. It sets aside each that contradicts
the entries in force before it, whatever the groups are. **The row that closes a circle needn't be the
wrong one.** It only came last, so check the whole circle, which Reinstate shows, against the sheets.

**Keeping it.** What's set aside is saved, goes into copies and can be undone. Older saves and copies
open with nothing set aside. But an older version of the page doesn't see such entries, and leaves them
out if it saves.

The ticket left these open, so they were decided here:

- Two dates of one deposit that share no year are shown as a contradiction of their own, and either
  can be set aside. A typed one is first refused in its form, as before, which offers to show that.
- If you set another entry aside after "Import, and set aside N", the rows are chosen again, since
  one of them may now stand. If that would take a row that wasn't among the N, you're asked again.

## How evidence is read

The brief leaves these open, so they were decided here.

- A deposit is earlier than another if it was seen under it, or if its date ends before the other's
  begins. Dates that share a year give no order.
- A timber's date is its deposit's. If the timber is marked as reused, the deposit may be any amount
  later.
- Groups don't interleave: if any of A is earlier than any of B, all of A is. That holds among
  phases, and among the structures of one phase. A structure that has no phase yet is compared with
  the phases, so one that falls in the middle of a phase has to join it or split it.
- A loose deposit carries evidence along, but may fall in the middle of a group.
- A date range is the years that a group can fall in, as things are grouped now. It isn't how long
  the group lasted, and radiocarbon ranges are taken as hard limits. A timber doesn't date the rest of
  its group, so a group is "undated" if any one of its deposits is.
- Each limit is set by one date. So a deposit that's in no structure, and lies over or under parts
  of two unordered groups, may be shown a wider range than those groups together leave it.
- A new record that contradicts the grouping goes in together with a split or a join. One that
  contradicts other records is refused until one of them is set aside or removed.
- An entry that's being refused has no number yet, so it's cited as "new", and named under the
  contradiction's heading. A refused copy's entries keep the copy's numbers.
- Deposits have whole numbers, and a year needs its era, as in 1259 BC.
- An import leaves out columns that it doesn't know. A list of dates that fills in such a column must
  also have `latest` and `reused`, even if empty, so that neither is missed under another heading.
- A list is refused if it has an unknown material, or describes one deposit in two ways.
- If lists would change the description or the material of a recorded deposit, even a blank one, the
  page shows each change and asks first. It asks again if another tab has meanwhile made them differ.

## What's proved

These hold for every record and grouping. They're about calls that return, so they don't rule out a
panic or a hang. The files are in `site/src`, where `shows` in `evidence.stet` defines a chain.
Chains and ranges are made only of the entries that are in force.

**Grouping never alters a recorded observation** (`session.stet`, `app.stet`).

- Moving, gathering, renaming and ungrouping leave the whole record identical, and so does a split or
  a join that's taken when one of them is refused. If it was a new record that was refused, a remedy
  brings in just that record.
- Only the three tables, the top bar, Undo, Redo, loading what's saved, saving a reason and "Import,
  and set aside" can change the record. The compiler checks that of the whole page, so no drag, Move
  to, Ungroup or remedy button can. That the same record is then saved is only tested.
- Adding or removing an observation or a date keeps every other entry, and so does describing a
  deposit. Removing a deposit takes only its own entries (`record.stet`). The groups that are proposed
  with a changed record are kept, less any deposit that has gone.

**An entry that's set aside counts for nothing, and isn't lost** (`record.stet`, `evidence.stet`,
`session.stet`, `app.stet`).

- Setting one aside leaves in force just what removing it would, and takes away just the links that
  rest on it. That the same chain is then cited, the same splits are suggested, and no line or date
  mark is drawn for it, are only tested.
- Setting aside, rewording and reinstating change how that one entry stands. Every entry keeps its
  number and its words, and a reason is never blank.
- Adding an entry never reinstates one or changes a reason. That a repeated one isn't recorded a
  second time is only tested.
- The page only sets an entry aside from a question about its reason or from an import's offer, and
  only reinstates one from its table. Undo, Redo and opening a site bring back a record as it was.
- A refused grouping can't set anything aside, and nor can another site. While a change is still
  refused, whatever it would set aside, the site stays as it was.

**An import sets aside no row that could stand** (`sifting.stet`, `session.stet`).

- Each row that it sets aside is new, and would make the record contradict itself if it alone were
  reinstated. That still holds if more entries are then set aside by hand before it goes in.
- Every other entry stands as it did. That the rows are taken in order, that enough are set aside to
  leave no circle, and that the offer's count is theirs, are only tested.

**A change of grouping does just what was asked** (`grouping.stet`, `remedies.stet`).

- What was named goes where it was sent. Everything else keeps its place, its kind and its name, and
  an ungrouped group's contents go up one level.
- A change is only turned down if it names something that's gone, nests groups wrongly or meets a
  circle. The phasing is then as it was.
- A suggested split or join has no circle, leaves no deposit loose and draws no loose one in.

**Two groups are put in order only when a chain of observations or dates supports it, and otherwise
remain marked as unordered** (`phasing.stet`).

- Every order has such a chain, the reason that's given is one, and every chain gives an order.
- Among groups that share a parent, those listed as unordered are exactly those with no chain either
  way. That the marks, the overview and the export show those lists is only tested.
- The outline's list of a parent's groups has each of them once, and none above a later one.
- The Sequence's plan has a line exactly where one such group comes before another with none between,
  and every order among them follows from those lines (`sequence_plan.stet`).

**Phase numbers follow the evidence, and claim no more than it does** (`numbering.stet`).

- Just the phases that hold a deposit have a number or a range. Those run from 1 to the count of such
  phases, and none is skipped.
- An earlier phase has the lower number, or a range that's lower at both ends. If one phase's numbers
  are all below another's, it comes before it, and so a chain says so.
- A phase has a single number just if it's in order with every other phase that holds a deposit.
- That a range has just the numbers that the phase could have is only tested. So is that the page and
  the export show these numbers, and the same ones after a reload or in a copy.

**Every reported contradiction lists actual records** (`phasing.stet`).

- It has two chains that run opposite ways between the same two things, and each link is an entry of
  the record that was proposed. The two things are groups under one parent, unless the record
  contradicts itself. Then they're deposits, or a single one if two of its dates disagree.
- An entry's label is its number just if your record has that very entry under it, or the saved copy
  that's being refused does. Otherwise it's "new", and the list of new entries has exactly those of
  the two chains (`citing.stet`, `session.stet`). That the dialog draws those labels and that list,
  and that only opening a copy counts as another site, are only tested.
- In what's accepted, no chain leads from a deposit back to itself, no chains put a group both before
  and after another, one deposit's dates in force agree, and every grouped deposit is in the record.
- Observations and dates only name deposits that exist, even when set aside, and only a structure can
  be inside another group, which is a phase.

**A date range never rules out a possible year** (`chronology.stet`). `Timing.fits` in `events.stet`
defines what's possible.

- The date cited for a deposit's limit is in the record, and its timber was laid on that side of the
  deposit in every possible timing. A reused timber is never cited for a latest year.
- A deposit's range keeps to the limits of its own dates. It begins no earlier than that of a deposit
  seen under it, or in a group just before its own, and likewise ends no later than one that follows.
- A group's range just covers those of its deposits, and cites their dates.

**The page asks before it replaces your work** (`app.stet`, `unread_saves.stet`, `importing.stet`).

- Another site is only opened after a question has been answered yes. That a saved copy, an empty
  site and the sample all come in that way, and what the questions say, are only tested.
- A save that can't be read is only discarded after a yes, and then just that text is erased. Nothing
  else writes to storage but saving the site. That saving sets such a text aside first, and that the
  warning offers it, are only tested.
- An import leaves each recorded deposit's description and material as they are, except for changes
  in a list of those agreed to, and only asks if there's another. That this list is the one that was
  shown, and that an import removes no deposit, are only tested.

## What's checked as it runs

- A saved copy, or what's saved in the browser, is checked for the shape above as it's read, and then
  for circles.
- A grouping that's handed to `judge` or `retry` has to name only recorded deposits.
- The date ranges and the Matrix panic if the deposits and groups can't be put in one order. The
  circles that would cause that are proved absent, but not that they're the only cause.

## What's only tested

- That chains are the right thing to follow, and that a range is no wider than it has to be.
  `histories.tests` compares refusals, orders, phase numbers, the ranges of groups and deposits, and
  the dates that they cite, with a model that tries every order in which five deposits could have
  been laid.
- That "would fit" and "conflicts" are right. They're compared with the same model, and so are the
  rows that an import sets aside.
- That the search for a split always ends with one, and that a remedy moves just the deposits that
  it says. A split may not be the smallest there is.
- That a drag or a menu asks for the change that was meant, and that forms and files are read rightly.
- All that's drawn or worded. No claim covers a view or the export's text, so tests read back the
  marks, lines, chains and cells, on the sample and on small or random sites.
- Undo, saving, and two tabs at once.

## Stet's parts

The page uses the look, tree_view, panes, zoomable, data_table, sortable's dragging, undo, uploads,
icons, dialog, toasts, tabs, menus, tooltips and shortcuts. It leaves these out:

- **tree_view's Movable and sortable's lists** move one row to a position that the person chooses.
  Here the evidence chooses the position, and several rows go at once, between two trees and a
  drawing.
- **combobox,** since deposit numbers are copied from a sheet, and Move to is a menu that already
  finds a group by its first letters.

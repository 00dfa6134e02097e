# Phasing a Bog Excavation

A page for gathering excavated deposits into structures and phases. It works out the order and the
possible dates of every group from what was seen lying over what, and from a few dated timbers. A
grouping that would make time run in a circle is refused, with the records responsible and a
suggestion of where to split.

It's written in Stet, whose pages are experimental, and has only been tried in Chromium. There's no
server, and work is saved in the browser.

    stet run --watch    # serves the page, and needs Node 22.15 or later
    stet test           # the page tests need Chromium
    stet prove

## Using it

It opens on an invented trackway of 191 deposits.

- **Drag** deposits onto a structure or a phase, in the outline or the Sequence drawing. A label says
  whether they'll fit before you let go. Shift, Ctrl or a row's tick box selects several, and
  **Move to** does the same job without dragging.
- **Select** a group to see which dates limit it, and press **Why?** for the chain behind an order.
  Select two groups to compare them.
- **Sequence**, **Timeline** and **Matrix** draw the result. **Deposits**, **Observations** and
  **Dates** hold the record, and are where you add to it.
- The **Site** menu starts an empty site, imports CSV lists, saves or opens a copy, and exports the
  phasing.
- Ctrl+K finds a deposit or a group, Ctrl+Z undoes, and Ctrl+Shift+Z redoes.

## How evidence is read

The brief leaves these open, so they were decided here.

- A deposit is earlier than another if it was seen under it, or if its date ends before the other's
  begins. Dates that share a year give no order.
- A timber's date is its deposit's. If the timber is marked as reused, the deposit may be any amount
  later.
- Groups don't interleave: if any of A is earlier than any of B, all of A is. That holds among
  phases, and among the structures of one phase. A structure that has no phase yet is compared with
  the phases, so one that falls in the middle of a phase has to join it or split it.
- A loose deposit carries evidence along, but may fall in the middle of a group.
- A date range is the years that a group can fall in, as things are grouped now. It isn't how long
  the group lasted, and radiocarbon ranges are taken as hard limits.
- A new record that contradicts the grouping goes in together with a split or a join. One that
  contradicts other records is refused until one of them is removed.
- Deposits have whole numbers, and a year needs its era, as in 1259 BC.

## What's proved

These hold for every record and grouping, whenever the call returns. The claims are in
`site/src/phasing.stet`, and `shows` in `evidence.stet` defines a chain.

- **Grouping never alters a recorded observation.** Moving, gathering, renaming and ungrouping leave
  the whole record identical.
- **Two groups are put in order only when a chain of observations or dates supports it,** and the
  reason given for the order is such a chain. They're left unordered only when there is none.
- **Every reported contradiction lists actual records.** It has two chains that run opposite ways
  between the same two things, and each link is an entry of the record that was proposed.
- **In an accepted grouping, no chains put a group both before and after another.**
- Observations and dates only name deposits that exist, one deposit's dates agree, and only a
  structure can be inside another group, which is a phase.

## What's only tested

- Date ranges, and that a record which contradicts itself is always caught. `histories.tests` compares
  those, and the orders and refusals too, with a model that tries every order in which five deposits
  could have been laid.
- That every circle of groups gets a suggested split, which loses no deposit and alters no record.
  Each suggestion is checked for circles before it's offered. It may not be the smallest there is.
- All that's drawn, listed or worded, including the "unordered" marks, and dragging, forms, files,
  undo and saving.

## Stet's parts

The page uses the look, tree_view, panes, zoomable, data_table, sortable's dragging, undo, uploads,
icons, dialog, toasts, tabs, menus, tooltips and shortcuts. It leaves these out:

- **tree_view's Movable and sortable's lists** move one row to a position that the person chooses.
  Here the evidence chooses the position, and several rows go at once, between two trees and a
  drawing.
- **combobox,** since deposit numbers are copied from a sheet, and Move to is a menu that already
  finds a group by its first letters.

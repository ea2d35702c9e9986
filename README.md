# Owambe Power

Owambe Power is a web page for planning the generators at an outdoor wedding. Moving a generator
away quiets the couple's table, but the longer cable lowers the voltage at the band, the fans and
the caterers. The page shows both as you drag, works out the cost, and prints a rental list.

Its figures are typical ones, which the owner has accepted, but which haven't been checked against
any maker's or standard's tables. **An electrician must check the result.**

## Starting it

You need Stet, and node 22.15 or later. Run this at the top of the project, and then open
http://127.0.0.1:8080.

    stet run --watch

The page runs in the browser, and has no server of its own. Stet's pages are experimental, and this
one has only been tried in Chromium.

## A first plan

A first visit opens an example that's nearly right. One generator is too near the couple, and the
photo booth has no power. If you've been here before, choose **Load the example** from the menu at
the top right.

1. Click **Stage generator**. The ground is hatched where it would be quiet, near and safe enough.
2. Press **Move it to a good spot**. You could also drag it there.
3. Pick **Cable**. Click **Groom's fans**, and then **Photo booth**.

The meters along the top follow each change.

|              | Couple's table | Band    | Fans    | Caterers | Cost     |
|--------------|----------------|---------|---------|----------|----------|
| At first     | 61.9 dB        | 223.0 V | 220.3 V | 222.0 V  | ₦326,000 |
| After step 2 | 58.7 dB        | 220.9 V | 219.6 V | 222.0 V  | ₦332,500 |
| After step 3 | 59.0 dB        | 220.9 V | 219.1 V | 221.7 V  | ₦369,000 |

Now open the **Rental list**. With the photo booth, Kitchen generator needs 20.3 kVA, so it has
grown to 25 kVA. The new cable is C10, which is 17 m of 1.5 mm². All that's still to see to is the
ramps where C4 and C9 cross a guest path. You can print the list, or copy it as text.

For your own wedding, choose **Start with an empty field**. Put down the canopies, appliances,
boards and generators, draw the guests' paths, and lay the cables. Enter the rental firm's prices
under **Quote**, and see to the **Checks** beside the map.

## What's proved, and what's only tested

**A rule below that is marked "Proved" holds for every plan.** The names after that word are the
files in site/src/rules that have its claims. The proofs cover what feeds what, the loads, the
voltages, the electrical checks and the total, within these limits:

- They cover the answers that the page is handed, and not how it shows or prints them.
- They take as given the catalog's figures, and whatever is measured on the ground: lengths,
  distances, crossings and noise.
- They say nothing about a calculation that stops with an error, as one would if a sum overflowed.

**Every other rule is only tested,** and so is all that the page draws or does. That includes
handing the rules the current plan, and showing every check and row.

- Page tests compare what's shown with answers that were worked out by hand. One of them follows the
  example above.
- site/src/rules/plain.tests is a second, plain planner, which shares only the catalog with the real
  one. The two are compared on generated plans, by the metre and with stock lengths. That covers the
  lengths, pieces, running and starting voltages, noise, checks, forecasts, good spots, rental list
  and total. It has no guest paths. The wiring and the crossings have plain versions of their own,
  and a canopy's copy is compared with one that's put down and cabled a piece at a time.
- Tests compare the catalog's sizes with their labels and its resistances with copper's, and keep
  its loads and ratings from changing unnoticed. They can't say that a real machine is like that.
- Pinching is tried on each kind of thing and with each kind of tool, but by emulated fingers. No
  real phone was tried.
- Work is shown to be kept after a reload, with two tabs open, and when a plan is replaced. No test
  can kill the browser, so one only checks that the plan is saved where that can't take it.

## The rules

### What feeds what

To lay a cable, click one end, any bends, and the other end. Boards and appliances can both feed
others.

- Every appliance is fed by exactly one generator, or is unpowered. It's given a generator just when
  its cables lead back to that one. *Proved (network).*
- Two generators can never be joined. After any edit, no walk along the cables goes from one to
  another, in either direction. *Proved (wiring, network).*
- A cable can be laid from anything with power to any board or appliance with none, whichever end is
  picked first. So can one between two boards or appliances that no cable feeds yet. A refused cable
  changes nothing. *Proved (network).*
- The page says why a cable is refused. If it could take the place of another feed, the page offers
  that.
- Before there's power, a cable runs from the end that was clicked first. But one between a board
  and an appliance runs from the board, whichever was first.
- No cable is lost or moved when power comes to the middle or the far end of a circuit. Each is as
  it was, or runs the other way on the same route at the same chosen size. Whatever had power keeps
  its cable and its generator. *Proved (wiring, network).*

### Loads and sizes

The supply is single-phase, from generators of up to 30 kVA. Everything runs at once, and motors
start one at a time, even those in a row of fans.

- Each cable is checked against everything downstream of it. Its load is the running load of all
  that it leads to, and it's overloaded just when that's above its rating. One that's left on Auto
  is the thinnest that will carry that load, if any will. *Proved (load).*
- A generator passes just when it's rated for its whole running load, a fifth more in reserve, and
  the largest starting surge of any one motor. One that's left on Auto is the smallest that will do,
  if any will. *Proved (load).*
- Each fan, AC, freezer and van is taken to start on at least three times its watts, and "Other
  motor or pump" to start as hard as any of them. "Other appliance" has no surge. *Proved
  (equipment).*

### Cable lengths

- A cable needs its length on the ground, rounded up to the metre, plus 3 m. That's the figure shown
  while it's being laid.
- The quote can have up to eight stock lengths, which are whole metres from 5 to 200, and apply to
  all sizes.
- A cable's pieces are stock lengths, or just the metres that it needs if there are none. They
  reach, and no fewer would. Its running and starting voltages are for their whole length, so the
  cable that's ordered is the cable that was checked. *Proved (stock, voltage, rental).*
- Some pieces are always chosen. Of the ways with the fewest, it's the one with the least total, and
  then with the longest pieces first.

### Voltage

A voltage is low under 218.5 V, and too low under 207 V. A motor is hard to start if it would start
on under 195.5 V. Auto doesn't size a cable for its length, so distance shows in the voltage.

- Voltage never rises along a cable. It's 230 V at a generator, and falls by Ohm's law for each
  cable's load, size and rented length, so renting more never loses less. *Proved (voltage).*
- A powered motor's starting voltage is the same sum, with its own surge added to the running load
  of each cable on the way. The generator's own dip isn't counted. *Proved (voltage).*
- The page is handed these answers once for each generator, cable and appliance. The Band, Fans and
  Caterers meters each get the lowest running voltage among their powered appliances. A meter is
  only healthy if they all have power, and none is low or hard to start. *Proved (survey).*
- A meter names a motor that's hard to start. The map shows running voltages.
- Volts are shown rounded down and loads rounded up, so the parts of a sum may not quite add up.

### Noise, people and paths

- Noise is from the generators alone, over open ground, at the middle of the couple's table. The aim
  is 60 dB, and over 65 dB is a fault. A generator with no load counts in full. Only the couple's
  noise is checked, and another canopy's panel just gives its figure.
- A generator keeps 6 m from each canopy, and from each appliance with no canopy over it, powered or
  not. Nobody stands at a board, a cooling van or an "Other motor or pump", so those don't count.
- A guest path is 3 m wide. Any cable on it needs a ramp, and a generator keeps 1 m from it.
- No check covers a canopy that's on a path or over the fence.

### The Checks and their remedies

- Every electrical fault reaches the Checks, so "All clear" means that there's none. Those are an
  appliance that's unpowered, low or hard to start, an overloaded cable, live or not, and a
  generator that's too small. The Checks also list each cable on a guest path, and each generator
  that's too near a canopy or someone in the open. *Proved (findings).*
- They also list too much noise, and a generator in a path's way. They raise no false alarm, and
  their sentences have the right figures and names.
- A remedy never moves or rewires a cable, and changes no equipment but the generator that it
  resizes. "Use thicker cable" checks its own answer each time, and changes nothing unless the
  voltage would then be enough. *Proved (remedies).*
- A remedy works whenever it's offered. The sizes that "Use thicker cable" chooses are then fixed,
  and no longer on Auto. A motor that both runs low and is hard to start has two checks, and each
  one's remedy mends just that voltage.

### A good spot

When a generator is selected, the map hatches its good spots, the chart in its panel shades them,
and a button moves it to one. A spot is good if all of these would hold there:

- The couple hear 60 dB at most. Other canopies' noise doesn't count.
- Nothing that this generator feeds is low or hard to start, on the pieces of cable that would then
  be rented.
- It keeps its distance from canopies, people and paths, as the Checks ask.
- It's 5 m or more from every other generator, board and appliance, powered or not, middle to
  middle. *Proved (siting),* for the suggested spot and for the rule that the chart is shaded by.

Things can be put closer than 5 m by hand, and no check is raised for that.

Each suggested spot is checked against the whole rule before it's offered. It's 2.5 m or more from
the fence if a first, coarse search finds one. Otherwise every half metre is tried, right up to the
fence, so a spot is found if there is one.

The hatching is drawn from a coarser grid, so its edge is approximate, and it can miss a narrow
strip. Round equipment it errs on the safe side, by up to a metre on the largest field.

### The quote and the cost

A plan has the firm's **Quote**, with its stock lengths, its prices, the hours of running and a
budget. The empty field and older plans have 8 hours, and the rest blank. Each entry is saved as
it's made, and is a step to undo.

- The hours are a whole number from 1 to 24. Prices and the budget are whole naira from 0 to
  100,000,000, or blank. Zero is a price.
- The example has sample prices, and each is marked as a sample until it's replaced. Any price
  that's typed and accepted is entered, even if it equals the sample. Passing through a field
  without typing leaves it a sample. The meter, the sheet and the copied text say if the total uses
  one.
- A price that's entered is never marked as a sample, and clearing the sample prices erases just
  those that are. *Proved (quote).*
- Each hour, a generator burns 0.06 litres per kVA of its size, and 0.25 litres per 1,000 W that it
  feeds. Each generator's total for the hours is rounded up to the litre. *Proved (fuel, survey).*
- A generator that feeds several cables rents a splitter, with a way for each. An appliance that
  feeds any rents one, with a way for each and one for itself. Splitters lose no voltage.
- The list to rent has just the pieces of cable that are used, and a line for each generator's size.
  Nothing is on two lines. *Proved (bill, rental).*
- The list has the right number of generators, boards, splitters, ramps and litres. Things are
  charged whether they're live or not.
- A line's amount is its quantity times the quote's price, and times its rented metres if it's
  cable, or else "No price". The total is the sum of the lines. It reads "At least …" if only some
  have a price, and "–" if none has. *Proved (bill, rental).*
- With a budget, the Checks warn if the total is over it, and if any line has no price. So "All
  clear" then means that every line is priced, and the total is within the budget. *Proved
  (findings).*
- Remedies and good spots don't look at prices, so one can take the plan over its budget.

### The printed sheet

- Each appliance has one row, which says the first that applies of Unpowered, Too low, Hard to
  start, Low and OK. A cable's row says Overloaded, and a generator's Too small, just when it is.
  The copied text has every check. *Proved (rental).*
- The Cables and Appliances tables always have every tag, name and voltage. The figures that are
  written in the rows, and the amounts in the copied text, are only tested.
- Wherever a tag or a caption runs into another mark on the map, the sheet adds a close-up of
  32 × 20 m. There each tag slides along its cable to a place that's clear of the other marks and,
  if it can be, of the other cables. A cable with no clear metre has no tag in that close-up.
- A close-up separates things that are 4 m apart side by side, or 3 m one above the other, with
  names of up to about 15 letters, on a field of any size. **Captions can still overlap** if things
  are closer than that, have longer names, or are within 2 m of the fence. One can also lie on a
  canopy's name or a ramp's sign.
- Each close-up is outlined on the map, with a label in the top left corner. Those are printed over
  the rest, so no canopy or path hides them. But **the label can cover** a caption, a tag, a marker
  or a canopy's name, or run into another outline or label. The dashed line can cross those too.

### Editing

- An edit leaves the rest alone, though sizes on Auto follow the load. Adding, changing or removing
  a piece of equipment or a cable changes no other, except that equipment takes its cables with it,
  and a new cable may turn others round. Dragging never changes what feeds what, or a size that was
  chosen. *Proved (network, plan).*
- A number that's refused changes nothing, and the message gives the range for that field.
- Each of those ranges is just what the plan can hold. *Proved (entries).*
- A path that's being drawn is kept when its tool is put down, and only Cancel or Escape drops it.
  While a path or a cable is being drawn, Undo takes back the latest click.
- "Fed from" offers "Nothing" for a board or an appliance. A cable's own panel has Remove instead.
- Delete removes a selected cable, even from one of its bends. A double click or Enter takes out
  just the bend.
- It can all be done by keys, which move things by whole metres. A pointer can place them to the
  half metre.
- A run of arrow presses carries what was under a canopy at the first. Each press is a step to undo.
  The run ends at any other edit, at Undo, or when the canopy is no longer selected.

### Duplicating a canopy

Every canopy but the couple's table has **Duplicate** in its panel. The copy is one step to undo.
It's then selected, and the button keeps the focus, so pressing again makes a row. Nothing marks a
copy, so it's checked, listed and priced as if it were made by hand.

- The copy goes in line with the original and 2 m from it, at the first of right, below, left and
  above where it's wholly on the field and overlaps no canopy. It may touch one, or the fence. Paths
  and equipment aren't in its way. If there's no place, nothing changes. *Proved (ground,
  duplication).*
- It comes with just the generators, boards and appliances that are under the original or on its
  edge, with the same settings and in the same places. What was there keeps its settings and its
  feed. *Proved (duplication).*
- The cable that feeds each of those is copied too, straight and at the same chosen size. It comes
  from its feeder's copy, or from the same feeder if that wasn't copied. A cable that runs out from
  the canopy to feed something else is left out, since nothing can be fed twice. That's so even in a
  circuit with no power. *Proved (network, duplication).*
- The page says if there's no place, and names what's fed by any cable that it left out.
- A copy may land on equipment, which is then under it, and is copied with it the next time.
- Each name is the original's, less any final space and whole number, and then the lowest number
  from 2 that no canopy or equipment has with it. The canopy is named first, and then the equipment
  in the order that it was put down.

### Zooming, and phones

- Markers, captions, grips and cables keep their size on the screen as the map is zoomed. A phone
  shows names and tags only once it's zoomed in.
- Two fingers on the map always zoom it, whatever is under them and whichever tool is in hand. A
  drag that the first had begun is dropped, and nothing is edited until both have lifted. A cable or
  a path that's being drawn stays as it was. The first finger still selects what it lands on.
- In any window of 640 × 320 px or more, a field of the example's shape is at least 400 px wide. In
  a short window the page scrolls down to it, and never sideways.

### Keeping a plan

- The plan is kept in the browser, and can be saved as a file. A saved plan or a file is checked
  each time that it's read, and is refused if it joins two generators.
- When you start over or open a file, the plan that you had goes under **Earlier plans** in the
  menu, until the browser's data for the site is cleared. Each keeps the time when it was first put
  aside, and so its place in the list, even if it's brought back and replaced again.

## The code

    stet prove      # proves the claims
    stet test       # runs the tests, which need Chromium
    stet release    # writes the site to site/dist

**site/src/rules** has the rules, and nothing of the page. Its lengths are in decimetres. Start with
`plan`, which is what's saved, and `survey`, which works out all that the page shows about one.

| For | See |
|-|-|
| What a plan is made of | `plan`, `ground`, `equipment`, `network`, `wiring`, `quote` |
| The figures, and the first visit's plan | `catalog`, `clearances`, `example` |
| The sums | `load`, `voltage`, `noise`, `stock`, `fuel`, `crossings`, `geometry` |
| The Checks' words, and their fixes | `findings`, `remedies` |
| The rule for a good spot, and its hatching | `siting`, `contours` |
| Duplicate | `duplication` |
| The cost and the sheet's rows | `bill`, `rental` |
| The sizes of the map's marks, and the close-ups | `marks`, `close_ups` |
| Reading and writing numbers | `entries`, `units` |
| The lemmas that follow a fault to the Checks and the sheet | `proofs/` |

**site/src/state** has what changes as someone works. `editor` holds the plan, its history and the
selection, and `tools` holds the tool in hand. `dragging`, `cabling` and `duplicating` each carry
out one kind of edit, `commands` has the keys, and `documents` has the files and the earlier plans.

**site/src/views** draws all of that, starting from site/src/app.stet.

Each file's tests are beside it. Their shared equipment and plans are in
site/src/rules/helpers.tests, and their shared steps on the page are in site/src/steps.tests. The
plain versions, the spec functions and the figures in claims look like copies of the code, but
they're what checks it, so keep them apart from it.

The page uses Stet's look, icons, zoomable, gestures, data_table, tree_view, undo, dialog, menus,
tabs, toasts, shortcuts and the file button from uploads. It doesn't use panes, since the side panel
has one useful width and goes under the map on a phone. It doesn't use combobox, since a plain
select suits lists this short, or tooltips, since the tools are labelled in words.

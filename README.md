# Owambe Power

A web page for planning the generators at an outdoor wedding. Moving a generator away quiets the
couple's table, but the longer cable lowers the voltage at the band, the fans and the caterers. The
page shows both as you drag.

1. Put down canopies, appliances, boards and generators, and draw the guests' paths. A first visit
   opens an example, and the menu has an empty field.
2. Pick **Cable**, and click one end, any bends, and the other end.
3. Drag a generator. The ground is hatched where it would be quiet, near and safe enough.
4. Enter the firm's **Quote**, and the **Cost** meter follows the plan.
5. See to the **Checks**. Then print the **Rental list** for the electrician, or copy it as text.

The plan is kept in the browser, and can be saved as a file. When you start over or open a file, the
plan that you had goes under **Earlier plans** in the menu. There's no server. It's written in Stet,
whose pages are experimental, and it has only been tried in Chromium.

    stet run --watch    # serves it at http://127.0.0.1:8080
    stet prove          # proves the claims
    stet test           # runs the tests, which need Chromium
    stet release        # writes the site to site/dist

## On a phone

**Two fingers on the map always zoom it,** whatever is under them and whichever tool is in hand. A
drag that the first had begun is dropped, and nothing is edited until both have lifted. A cable or a
path that's being drawn stays as it was. The first finger still selects what it lands on.

**In any window of 640 × 320 px or more,** a field of the example's shape is at least 400 px wide. In
a short window the page scrolls down to it, and never sideways.

## Duplicating a canopy

Every canopy but the couple's table has **Duplicate** in its panel. The copy is one step to undo. It's
then selected, and the button keeps the focus, so pressing again makes a row.

- **What's copied** is the canopy, each generator, board and appliance under it or on its edge, and
  the cable that feeds each of those. That comes from its feeder's copy, or from the same feeder if
  that wasn't copied. It runs straight, and keeps a size that was chosen.
- **A cable that runs out from the canopy, to feed something that isn't copied, is left out,** and the
  page names what it feeds. The ticket asked for every cable, but this one's copy would feed that
  thing twice, and so join two generators or close a loop. It's left out of a circuit with no power
  too, where nothing may have two feeds either.
- **Before there's power, a cable runs from the end that was clicked first,** and is copied or left
  out accordingly. One between a board and an appliance runs from the board, whichever was first.
- **It goes** in line with the original and 2 m from it, at the first of right, below, left and above
  where it's wholly on the field and overlaps no canopy. It may touch one, or the fence. Paths and
  equipment aren't in its way, so it may land on equipment, which is then under it. If there's no
  place, the page says so, and nothing changes.
- **Each name** is the original's, less any final space and whole number, and then the lowest number
  from 2 that no canopy or equipment has with it. The canopy is named first, and then the equipment
  in the order that it was put down.

## The quote

A plan has the firm's **Quote**: stock lengths, prices, hours of running and a budget. Each entry is
saved as it's made, and is a step to undo. One that's refused changes nothing. The empty field and
older plans have 8 hours, and the rest blank. The example has sample prices, and each is marked as a
sample until it's replaced. Any price that's typed and accepted is the firm's, even if it equals the
sample, and passing through a field without typing leaves it a sample. The meter, the sheet and the
copied text say if the total uses one.

- **Stock lengths** are up to eight whole lengths from 5 to 200 m, for all sizes. A cable is made
  from the fewest pieces that reach, then the least total, then the longest pieces first. Every
  voltage goes by that total. With no stock lengths, cable is rented by the metre.
- **Splitters.** A generator that feeds several cables rents one, with a way for each. An appliance
  that feeds any rents one, with a way for each and one for itself. They lose no voltage.
- **Fuel** is for 1 to 24 whole hours. Each hour, a generator burns 0.06 litres per kVA of its size,
  and 0.25 litres per 1,000 W that it feeds. Each generator's total is rounded up to the litre.
- **Prices** and the budget are whole naira from 0 to 100,000,000, or blank. Zero is a price. Things
  are charged whether they're live or not, and cable by the metres rented. The total reads "At
  least …" if a line has no price, and "–" if none has one.
- **With a budget,** the Checks warn if the total is over it, and if any line has no price.
  Remedies and suggested spots don't look at prices, so one can take the plan over its budget.

## The printed map, and its limit

Wherever a tag or a caption runs into another mark, the sheet adds a close-up of 32 × 20 m, and
outlines it on the map. In a close-up, each tag slides along its cable to a place that's clear of
the other marks and, if it can be, of the other cables.

That parts things that are **4 m apart side by side, or 3 m apart one above the other,** with names
of up to about 15 letters, on a field of any size. Captions can still overlap if things are closer
than that, have longer names, or are within 2 m of the fence, and one can lie on a canopy's name or
a ramp's sign. A cable with no clear metre in a close-up has no tag there. The Cables and Appliances
tables always have every tag, name and voltage.

Each outline and its label are printed over the rest of the map, so no canopy or path hides them.
The label is always in the outline's top left corner. So **it can cover a caption, a tag, a marker or
a canopy's name** that's there, or run into another close-up's outline or label. The dashed line can
cross those too.

## The rules, and what's proved

These are proved for every plan, in site/src/rules. The proofs cover the answers that the page is
handed, and not how it shows or prints them. They take as given the catalog's figures, and whatever
is measured on the ground: lengths, distances, crossings and noise. Those are only tested. A proof
says nothing about a calculation that stops with an error, as one would if a sum overflowed.

- **Every appliance is fed by exactly one generator, or is unpowered.** It's given a generator just
  when its cables lead back to that one. (network)
- **Two generators can never be joined.** No walk along the cables, in either direction, goes from
  one to another, after any edit. A saved plan or a file is checked for this each time that it's
  read. (wiring, network)
- **A cable can be laid from anything with power to any board or appliance with none,** whichever end
  is picked first. So can one between two boards or appliances that no cable feeds yet. A refused
  cable changes nothing. (network)
- **No cable is lost or moved when power comes to the middle or the far end of a circuit.** Each is
  as it was, or runs the other way on the same route at the same chosen size. Whatever had power
  keeps its cable and its generator. (wiring, network)
- **An edit leaves the rest alone,** though sizes on Auto follow the load. Adding, changing or
  removing a piece of equipment or a cable changes no other, except that equipment takes its cables
  with it, and a new cable may turn others round. Dragging never changes what feeds what, or a size
  that was chosen. (network, plan)
- **A remedy in the Checks never moves or rewires a cable,** and changes no equipment but the
  generator that it resizes. "Use thicker cable" checks its own answer each time, and changes nothing
  unless the voltage would then be enough. That a remedy works whenever it's offered is only tested.
  (findings)
- **Duplicate copies just the equipment that's under the canopy or on its edge,** with the same
  settings, to the same place under the new one. That goes in the first clear place of its four, and
  if there's none, nothing changes. The cable that feeds each thing is copied too, straight and at
  the same chosen size, from the feeder's copy or else the same feeder. A cable that runs out to feed
  something else isn't. What was there keeps its settings and its feed. (ground, network, plan)
- **Each cable is checked against everything downstream of it.** Its load is the running load of all
  that it leads to, and it's overloaded just when that's above its rating. One that's left on Auto is
  the thinnest that will do, if any will. (load)
- **Generator sizing includes the largest motor's starting surge.** A generator passes just when
  it's rated for its whole running load, a fifth more, and the largest surge of any one motor. Each
  fan, AC, freezer and van is taken to start on at least three times its watts, and "Other motor or
  pump" to start as hard as any of them. "Other appliance" has no surge. A generator that's left on
  Auto is the smallest that will do, if any will. (equipment, load)
- **Voltage never rises along a cable.** It's 230 V at a generator, and falls by Ohm's law for each
  cable's load, size and rented length, so renting more never loses less. A powered motor's starting
  voltage is the same sum, with its own surge added to the load of each cable on the way. (voltage)
- **The page is handed those answers,** once for each generator, cable and appliance. The Band, Fans
  and Caterers meters each get the lowest voltage among their powered appliances. One is only healthy
  if they all have power, at 218.5 V or more, and none starts on under 195.5 V. (survey)
- **Every electrical fault reaches the Checks, so "All clear" means that there's none.** Those are an
  appliance that's unpowered or gets under 218.5 V, a motor that would start on under 195.5 V, an
  overloaded cable, live or not, and a generator that's too small. The Checks also list each cable on
  a guest path, and each generator within 6 m of a canopy or of someone at an appliance in the open.
  That they list too much noise, or a generator in a path's way, is only tested. (findings)
- **The sheet's verdicts are right.** Each appliance has one row, which says the first that applies
  of Unpowered, Too low, Hard to start, Low and OK. A cable's row says Overloaded, and a generator's
  Too small, just when it is. The copied text has every check. The volts, amps and lengths that are
  written in the rows are only tested. (rental)
- **The cable that's ordered is the cable that was checked.** Its pieces are stock lengths, or just
  what it needs if there are none. They reach, and no fewer would. Running and starting voltages are
  for their whole length. (stock, voltage, rental)
- **The list to rent has just the pieces of cable that are used,** and a line for each generator's
  size. Nothing is on two lines. That it has the right number of generators, boards, splitters, ramps
  and litres is only tested. (bill, rental)
- **The total is the sum of the list's lines.** A line's amount is its quantity times the quote's
  price, and times its metres if it's cable, or else "No price". The total reads "At least" if only
  some lines have a price, and "–" if none has. With a budget, "All clear" means that every line is
  priced, and that total is within it. (bill, rental, findings)
- **Clearing the sample prices erases just those that are marked as samples,** and a price that's
  entered is never marked as one. That each price you type is entered is only tested. (quote)
- **Each generator's fuel** is for its size, all the watts that it feeds and the quote's hours,
  rounded up to the litre. (fuel, survey)
- **A good spot is never within 5 m of another generator, a board or an appliance,** powered or not.
  That covers the suggested spot and the rule that the chart is shaded by. That the hatching keeps
  as far away, and that a spot is found if there is one, are only tested. (siting)
- **When a number is refused, the range in the message is just what the plan can hold.** That each
  field uses its own range, and reading a list of stock lengths, are only tested. (entries)

## What's only tested

- **All that the page draws or does,** including that it hands the rules the current plan, and that
  it shows and prints all of the checks and rows. Page tests compare what's shown with answers that
  were worked out by hand.
- **That a pinch zooms, and never changes the plan.** It's tried on each kind of thing and with each
  kind of tool, by emulated fingers. No real phone was tried.
- **That work is kept:** after a reload, with two tabs open, and when a plan is replaced. No test
  can kill the browser, so one only checks that the plan is saved where that can't take it.
- **Of a canopy's copy:** its names, that one Undo takes it all back, and that it's checked, listed
  and priced as if made by hand. Nothing marks a copy, so the rules above cover it as any other plan.
  On generated plans, it's compared with one that's put down and cabled a piece at a time.
- **The catalog's figures.** Tests compare the sizes with their labels and the resistances with
  copper's, and keep the loads and ratings from changing unnoticed. They can't say that a real
  machine is like that.
- **The noise, cable lengths, crossings and ramps,** the distances from canopies, people and paths,
  when a remedy is offered, and the sizes that it chooses.
- **The rest of the rule for a good spot:** quiet enough, with nothing of that generator's running or
  starting low, and clear of canopies, people and paths. Each suggested spot is checked against that
  rule before it's offered. The rule itself, the chart's shading and the hatched ground are tested.
- **That the Checks raise no false alarm,** and the figures and names in their sentences.
- **Which pieces are chosen:** that some always are, and that they're the least total, with the
  longest first. That the chart, the hatching and the suggested spots go by them is tested too.
- **The rest of the sheet:** its other columns, the amounts in the copied text, and the close-ups.

site/src/rules/plain.tests is a second, plain planner, which shares only the catalog with the real
one. On generated plans, by the metre and with stock lengths, it's compared with the lengths, pieces,
running and starting voltages, noise, checks, forecasts, good spots, rental list and total. It has
no guest paths. The wiring and the crossings have plain versions of their own.

## What it assumes

The brief leaves these open. The figures in site/src/rules/catalog.stet are typical ones, which the
owner has accepted, but which haven't been checked against any maker's or standard's tables. An
electrician must check the result.

- The supply is single-phase at 230 V, from generators of up to 30 kVA. Everything runs at once.
- A generator needs its running load, a fifth more in reserve, and one surge. The largest motor is
  the one with the largest surge. Motors start one at a time, even those in a row of fans. Auto
  cable sizes and overloads go by the running load.
- A motor needs 195.5 V as it starts, with everything else running. The generator's own dip isn't
  counted. The meters and the map show running voltages, and a meter names a motor that's hard to
  start. A motor that also runs low has two checks, and each one's remedy mends just that voltage.
- A voltage is low under 218.5 V, and too low under 207 V. Auto sizes a cable for its current alone,
  so that distance shows in the voltage. "Use thicker cable" then fixes the sizes.
- A cable needs its length on the ground, rounded up to the metre, plus 3 m. That's the figure shown
  while it's being laid. Boards and appliances can both feed others.
- Noise is from the generators alone, over open ground, at the middle of the couple's table. The aim
  is 60 dB, and over 65 dB is a fault. A generator with no load counts in full. Only the couple's
  noise is checked, or counts toward a good spot. Another canopy's panel just gives its figure.
- No check covers a canopy that's on a path or over the fence.
- A guest path is 3 m wide, and any cable on it needs a ramp. A generator keeps 1 m from each path.
  It keeps 6 m from each canopy, and from each appliance with no canopy over it, powered or not.
  Nobody stands at a board, a cooling van or an "Other motor or pump", so those don't count.
- A suggested spot is 2.5 m or more from the fence if the first search finds one. Otherwise every
  half metre is tried, right up to the fence. The hatching is drawn from a coarser grid, so its edge
  is approximate, and it can miss a narrow strip. Round equipment it errs on the safe side, by up to
  a metre on the largest field.
- A good spot is 5 m or more from all other equipment, middle to middle. Things can be put closer by
  hand, and no check is raised for that.
- Volts are shown rounded down and loads rounded up, so the parts of a sum may not quite add up.
- A path that's being drawn is kept when its tool is put down, and only Cancel or Escape drops it.
  While a path or a cable is being drawn, Undo takes back the latest click.
- "Fed from" offers "Nothing" for a board or an appliance. A cable's own panel has Remove instead.
- Delete removes a selected cable, even from one of its bends. A double click or Enter takes out just
  the bend.
- Earlier plans are kept until the browser's data for the site is cleared. Each keeps the time when
  it was first put aside, and so its place in the list, even if it's brought back and replaced again.
- It can all be done by keys, which move things by whole metres. A pointer can place them to the half
  metre. A run of arrow presses carries what was under a canopy at the first. Each press is a step
  to undo, and the run ends at any other edit, at Undo, or when the canopy is no longer selected.
- Markers, captions, grips and cables keep their size on the screen as the map is zoomed. A phone
  shows names and tags only once it's zoomed in.

## The code

site/src/rules has the rules and no page, site/src/state has the plan that's being edited and the
gestures, and site/src/views draws them. The lemmas that follow a fault from the plan to the checks
and the sheet are in site/src/rules/proofs.

It uses Stet's look, icons, zoomable, gestures, data_table, tree_view, undo, dialog, menus, tabs,
toasts, shortcuts and the file button from uploads. It leaves panes, since the side panel has one
useful width and goes under the map on a phone; combobox, since a plain select suits lists this
short; and tooltips, since the tools are labelled in words.

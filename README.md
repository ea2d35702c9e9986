# Owambe Power

A web page for planning the generators at an outdoor wedding. Moving a generator away quiets the
couple's table, but the longer cable lowers the voltage at the band, the fans and the caterers. The
page shows both as you drag.

1. Put down canopies, appliances, boards and generators, and draw the guests' paths. A first visit
   opens an example, and the menu has an empty field.
2. Pick **Cable**, and click one end, any bends, and the other end.
3. Drag a generator. The ground is hatched where it would be quiet, near and safe enough.
4. See to the **Checks**. Then print the **Rental list** for the electrician, or copy it as text.

The plan is kept in the browser, and can be saved as a file. When you start over or open a file, the
plan that you had goes under **Earlier plans** in the menu. There's no server. It's written in Stet,
whose pages are experimental, and it has only been tried in Chromium.

    stet run --watch    # serves it at http://127.0.0.1:8080
    stet prove          # proves the claims
    stet test           # runs the tests, which need Chromium
    stet release        # writes the site to site/dist

## Questions for the owner

The brief doesn't settle these. With the first three, a plan can be "All clear" and still do harm.

1. **Should the dip as a motor starts be checked?** Voltages are at the running load. The example's
   cooling van shows a healthy 222.0 V, but its surge would pull that down to about 198 V in the
   cables alone. Checking it would call for thicker cable to each large motor.
2. **Do the motors in a row start together?** Three freezers on one cable count as one freezer's
   surge, 2.5 kVA. If they're switched on together, it's 7.5 kVA, and the generator may be too small.
3. **Should fumes be checked near a band or a cook with no canopy?** Only canopies and paths keep a
   generator away, so "Move it to a good spot" can put one 3 m from a band in the open. It could keep
   6 m from appliances too, or from those that people stand at.
4. **Should a cable that isn't live turn round to meet a generator?** Between two boards, or two
   appliances, it runs from the one that's picked first. A chain that's laid from the far end is then
   refused its generator, and has to be laid again.
5. **Should the list have stock lengths and splitters?** It orders cables to the metre, and a longer
   one loses more. An appliance or a generator can feed several cables with no board on the list.

## The rules, and what's proved

These are proved for every plan, in site/src/rules. A proof says nothing about a call that panics,
as one would if a sum overflowed. The proofs take the catalog's figures as given, and they stop at
the values that the page is handed: the survey, the checks, the meters' readings and the sheet's rows.

- **Every appliance is fed by exactly one generator, or is unpowered.** It's given a generator just
  when its cables lead back to that one. (network)
- **Two generators can never be joined.** No walk along the cables, in either direction, goes from
  one to another, after any edit. A saved plan or a file is checked against this at run time, as
  it's read. (wiring, network)
- **A fair cable is accepted,** whichever end is picked first: one from something that has power to
  a board or an appliance that no cable feeds yet, or one between two of those. A refused cable
  changes nothing. (network)
- **An edit leaves the rest alone.** Adding, changing or removing a piece of equipment or a cable
  changes no other, except that equipment takes its cables with it. Dragging never changes what
  feeds what, or a size that was chosen. A remedy in the Checks never moves or rewires a cable, and
  changes no equipment but the generator that it resizes. (network, plan, findings)
- **Each cable is checked against everything downstream of it.** Its load is the sum of all that it
  leads to, and it's overloaded just when that's above its rating. One that's left on Auto is the
  thinnest that will do, if any will. (load)
- **Generator sizing includes the largest motor's starting surge.** A generator passes just when
  it's rated for its whole running load, a fifth more, and the largest surge among its motors. Each
  fan, AC, freezer and van is taken to start on at least three times its watts, and "Other motor or
  pump" to start as hard as any of them. "Other appliance" has no surge. A generator that's left on
  Auto is the smallest that will do, if any will. (equipment, load)
- **Voltage never rises along a cable.** It's 230 V at a generator, and falls by Ohm's law for each
  cable's load, size and length. A longer cable never loses less. Measuring the length is only
  tested. (voltage)
- **The survey that the page draws from has those answers,** for each generator, cable and piece of
  equipment once. A crew's reading is the lowest voltage that reaches any of its appliances, and is
  only good if they all have power, at 218.5 V or more. (survey)
- **Every electrical fault reaches the Checks:** each appliance that's unpowered or gets under
  218.5 V, each overloaded cable, live or not, and each generator that's too small. So "All clear"
  means that there's none. Each crossing that was found is listed too, and so is each generator that
  was measured within 6 m of a canopy. Finding and measuring those is only tested. (findings)
- **The sheet agrees.** Each appliance has one row, which says Unpowered, Too low, Low or OK as its
  voltage calls for. Each cable's row says Overloaded, and each generator's Too small, just when
  it is. The list to rent has a line for each generator's size, and for each cable's size and
  length, and the copied text has every check that it's given. (rental)

## What's only tested

- **All that the page draws or does,** including that it hands the rules the current plan, and that
  it shows and prints all of the checks and rows. Page tests compare what's shown with answers that
  were worked out by hand.
- **That work is kept:** after a reload, with two tabs open, and when a plan is replaced. No test
  can kill the browser, so one only checks that the plan is saved where that can't take it.
- **The catalog's figures.** Tests compare the sizes with their labels and the resistances with
  copper's, and keep the loads and ratings from changing unnoticed. They can't say that a real
  machine is like that.
- **The noise, cable lengths, crossings and ramps,** the distances from canopies and paths, the
  hatched ground, the suggested spot and the sizes that the remedies choose.
- **That the Checks raise no false alarm,** and the figures and names in their sentences.
- **The rest of the sheet:** its quantities, boards and ramps, and the other columns of its rows.

site/src/rules/plain.tests is a second, plain planner, which shares only the catalog with the real
one. On generated plans, it's compared with the lengths, voltages, noise, checks, forecasts and
rental list. It has no guest paths. The wiring and the crossings have plain versions of their own.

## What it assumes

The brief leaves these open. The figures in site/src/rules/catalog.stet are typical ones, which
haven't been checked against any maker's or standard's tables. An electrician must check the result.

- The supply is single-phase at 230 V, from generators of up to 30 kVA. Everything runs at once.
- A generator needs its running load, a fifth more in reserve, and one surge. The largest motor is
  the one with the largest surge. Motors start one at a time, even those in a row of fans. Cables
  and voltages are checked at the running load, so the dip as a motor starts isn't worked out.
- A voltage is low under 218.5 V, and too low under 207 V. Auto sizes a cable for its current alone,
  so that distance shows in the voltage. "Use thicker cable" then fixes the sizes.
- A cable is its length on the ground, rounded up to the metre, plus 3 m. Boards and appliances can
  both feed others.
- Noise is from the generators alone, over open ground, at the middle of the couple's table. The aim
  is 60 dB, and over 65 dB is a fault. A generator with no load counts in full.
- A guest path is 3 m wide, and any cable on it needs a ramp. A generator keeps 6 m from each canopy
  and 1 m from each path.
- Volts are shown rounded down and loads rounded up, so the parts of a sum may not quite add up.
- A path that's being drawn is kept when its tool is put down, and only Cancel or Escape drops it.
  While a path or a cable is being drawn, Undo takes back the latest click.
- Earlier plans are kept until the browser's data for the site is cleared.
- It can all be done by keys, which move things by whole metres. A pointer can place them to the half
  metre.

## The code

site/src/rules has the rules and no page, site/src/state has the plan that's being edited and the
gestures, and site/src/views draws them. The lemmas that follow a fault from the plan to the checks
and the sheet are in site/src/rules/proofs.

It uses Stet's look, icons, zoomable, data_table, tree_view, undo, dialog, menus, tabs, toasts,
shortcuts and the file button from uploads. It leaves panes, since the side panel has one useful
width and goes under the map on a phone; combobox, since a plain select suits lists this short; and
tooltips, since the tools are labelled in words.

# Owambe Power

A web page for planning the generators at an outdoor wedding. Moving a generator away quiets the
couple's table, but the longer cable lowers the voltage at the band, the fans and the caterers. The
page shows both as you drag.

1. Put down canopies, appliances, boards and generators, and draw the guests' paths. A first visit
   opens an example, and the menu has an empty field.
2. Pick **Cable**, and click one end, any bends, and the other end.
3. Drag a generator. The ground is hatched where it would be quiet, near and safe enough.
4. See to the **Checks**. Then print the **Rental list** for the electrician, or copy it as text.

The plan is kept in the browser, and can be saved as a file. There's no server. It's written in Stet,
whose pages are experimental, and it has only been tried in Chromium.

    stet run --watch    # serves it at http://127.0.0.1:8080
    stet prove          # proves the claims
    stet test           # runs the tests, which need Chromium
    stet release        # writes the site to site/dist

## The rules, and what's proved

These are proved for every plan, in site/src/rules. A proof says nothing about a call that panics,
as one would if a sum overflowed.

- **Every appliance is fed by exactly one generator, or is unpowered.** It's given a generator just
  when its cables lead back to that one, and the survey that the page draws from has every piece of
  equipment once. (network, survey)
- **Two generators can never be joined.** No walk along the cables, in either direction, goes from
  one to another, after any edit. A saved plan or a file is checked against this as it's read. A
  refused cable changes nothing, and one from something that has power to an unfed board or
  appliance is always accepted. (wiring, network)
- **Each cable is checked against everything downstream of it.** Its load is the sum of all that it
  leads to, and it's overloaded just when that's above its rating. One that's left on Auto is the
  thinnest that will do, if any will. (load, survey)
- **Generator sizing includes the largest motor's starting surge.** A generator that passes is
  rated for its whole running load plus the surge of any one of its motors. One that's left on Auto
  is the smallest that will do, if any will. (load, survey)
- **Voltage never rises along a cable.** It falls by Ohm's law for that cable's load, size and length, and a
  longer cable never loses less. Measuring the length is only tested. (voltage)

## What's only tested

The noise, the crossings, the hatched ground, the suggested spot and remedies, the list of checks,
the rental list, and all that the page draws or does. An appliance's load and surge are proved to be
no less than its watts imply, but their exact values are only tested. Page tests compare what's shown
with answers that were worked out by hand. The wiring, the crossings and the forecasts are also
compared with plainer versions on generated inputs.

## What it assumes

The brief leaves these open. The figures in site/src/rules/catalog.stet are typical ones, which
haven't been checked against any maker's or standard's tables. An electrician must check the result.

- The supply is single-phase at 230 V, from generators of up to 30 kVA. Everything runs at once.
- A generator needs its running load, a fifth more in reserve, and one surge. The largest motor is
  the one with the largest surge. Motors start one at a time, even those in a row of fans. Cables
  and voltages are checked at the running load, so the dip as a motor starts isn't worked out.
- A voltage is low under 218.5 V, and too low under 207 V. Auto sizes a cable for its current alone,
  so that distance shows in the voltage. "Use thicker cable" then fixes the sizes.
- A cable is its length on the ground, rounded up to the metre, plus 3 m. Boards and appliances can
  both feed others.
- Noise is from the generators alone, over open ground, at the middle of the couple's table. The aim
  is 60 dB, and over 65 dB is a fault. A generator with no load counts in full.
- A guest path is 3 m wide, and any cable on it needs a ramp. A generator keeps 6 m from each canopy
  and 1 m from each path.
- Volts are shown rounded down and loads rounded up, so the parts of a sum may not quite add up.
- A path and a cable's bends need a pointer or a finger. The rest can be done by keys.

## The code

site/src/rules has the rules and no page, site/src/state has the plan that's being edited and the
gestures, and site/src/views draws them.

It uses Stet's look, icons, zoomable, data_table, tree_view, undo, dialog, menus, tabs, toasts,
shortcuts and the file button from uploads. It leaves panes, since the side panel has one useful
width and goes under the map on a phone; combobox, since a plain select suits lists this short; and
tooltips, since the tools are labelled in words.

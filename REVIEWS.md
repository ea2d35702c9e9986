# Reviews

## 2027-01-09, at cf2d6dd

Places are in metres. Generators are soundproof, and sizes are on Auto.

### What was tried

All of it was on the built page, in Chromium.

- 60 random plans, each given a press of Duplicate and eight tries with the Cable tool. The copies,
  feeds, lengths, voltages, sizes, ramps and fuel agreed with a separate calculation, and each list
  added up to its total. No two generators were joined.
- Rows of 12 and 30 canopies, with up to 240 fans, and one chain of 160. None was slow, and the
  rows' sheets listed every fan and cable. Duplicate on a phone, by a double click, and with odd names.
- Undo and Redo by keys and with the sheet open, leaving a half-typed entry, two tabs, full storage,
  and killing the browser just after an edit and just after replacing the plan.
- Files that were empty, cut short, or joined two generators, and the same file twice.
- Printing to A4, with a dozen canopies, and with names of 40 letters.

### Bugs

One was found, and it's small.

**1. A price that's typed over an equal sample isn't kept, and "Clear the sample prices" erases it.**

- **Input:** On a first visit, open Quote. Empty the field "A metre of 6 mm² cable", type the firm's
  price of `300`, and press Enter. Do the same with `1,200` for "A litre of fuel", and `5000` for
  "Any board". Then press "Clear the sample prices".
- **Right answer:** All three prices stay, since they were entered and are the firm's. README.md says
  that each entry is saved as it's made, and that a sample is marked until it's replaced. The samples
  are round figures, so a firm's price can well be the same.
- **What it did:** The cable and the fuel were still marked "Sample" after Enter, and were then
  cleared. The board's price was kept, though it too equals its sample, which is shown as "5,000".

### For the owner to decide

README.md allows each of these, or is silent on it.

1. **A row of copies can rent things that were never under the original.** "Guests" is 16 × 9 m at
   (15, 30). Gen at (30, 47) feeds its row of 3 mist fans at (15, 30), and a Cooling van in the open
   at (38, 33). Press Duplicate twice. "Guests 2" lands on the van, so "Guests 3" comes with a
   "Cooling van 2", which is cabled and counts toward Gen's size. No notice says that a copy landed
   on anything. Should one, or should equipment be in a copy's way?
2. **Before there's a generator, whether a cable is copied depends on which end was clicked first.**
   Under that same canopy, Tent board at (20, 32) feeds the fans. Lay a cable from Tent board to Main
   board at (24, 42), duplicate the canopy, and then cable a generator to Main board. The cable
   "wasn't copied, since nothing can be fed twice", and the Checks say "No power reaches Mist fan 2."
   Laid from Main board to Tent board, the same cable is copied, and the fans have power. The ticket
   asks for every cable, and this one's copy would neither join two generators nor close a loop.
3. **"All clear" says nothing about where a canopy stands.** With a path from (33, 15) to (33, 38),
   the copy of that canopy lands squarely across it, and the plan is all clear if no cable is on the
   path. So is a plan with a canopy dragged half over the fence. The field can also be narrowed to
   40 m with a canopy's edge at 41 m. Should any of these be a check?

## 2027-01-09, a second look, at 5301a83

Places are in metres, and settings are the defaults. The findings above aren't repeated.

### What was tried

All of it was on the released page, in Chromium. Phones and fingers were emulated.

- 40 random plans, with and without stock lengths. Each of 91 remedies mended its check and raised
  no other. None of 58 suggested spots had a fault in the Checks, but see bug 2.
- Pinching, phones on their side, dragging at full zoom, and fields from 30 × 200 to 200 × 30 m.
  Dragging a generator on the largest field, with 60 canopies, wasn't slow.
- Shortcuts in dialogs, menus and lists. About 6,800 random clicks, drags and keys, some in the
  middle of a drag, logged no error, and the plan was the same after each reload.
- Plans and files saved by two older versions (19872fb and 48f1ede), the second one's earlier plans,
  and a file with a byte order mark, CRLF and a Yoruba title. Nothing was lost.
- Printing from a phone in dark mode, and printing a long, narrow field.

### Bugs

**1. Pinching to zoom moves a canopy if either finger is on one, and the move is saved.**

- **Input:** Open the example on a phone of 390 × 800 px. Put one finger on Bride's family at
  (25, 37), and one on the grass at (48, 22). Spread them sideways by 40 px each, and let go.
- **Right answer:** The map zooms and the plan stays as it was, as it does with both fingers on the
  grass. A phone has to be zoomed to show names and tags, and a third of this map is things that move.
- **What it did:** It didn't zoom. Bride's family and its fans moved 8.5 m to the left, and Cost went
  from ₦326,000 to ₦328,200, with no notice. Undo takes it back, but not after a reload. It happens
  whichever finger lands first, and to a guest path too. With the Generator tool in hand, a pinch on
  the grass doesn't zoom either, and puts down a generator.

**2. "Move it to a good spot" puts one generator exactly on top of another.**

- **Input:** On the empty field, put Guests at (22, 38), a Mist fan at (18, 38) and Canopy lights at
  (26, 38). Generator at (5, 25) feeds the fan, and Generator 2 at (45, 45) feeds the lights. Select
  each generator in turn, and press "Move it to a good spot".
- **Right answer:** Two separate places. Two machines can't stand on one spot, there's room beside
  it, and the electrician's map has to show which generator feeds what.
- **What it did:** Both went to (2.5, 47.5), and the plan was "All clear". The sheet's map and its
  close-up show just one generator, Generator 2, with both cables running from it. A click on it with
  the Cable tool starts the cable from the hidden one.

**3. On a large phone that's on its side, the map is too small to use.**

- **Input:** Open the example in a window of 915 × 330 px, which is about what such a phone has left
  under the browser's bars.
- **Right answer:** A map on which things can be seen and dragged. At 899 × 330 it's 528 px wide.
- **What it did:** The whole field was 43 px wide, which is about the size of one button. It was
  97 px at 932 × 350, and 174 px at 915 × 412.

**4. Looking through "Fed from" by keys, in a cable's own panel, removes the cable.**

- **Input:** In the example, select cable C4, put the focus on "Fed from", and press Up, Up, Down,
  Down.
- **Right answer:** The cable is as it was, with its bend and its 2.5 mm². That's what the same keys
  do in the same list in the panel of Bride's fans.
- **What it did:** The second Up reached "Nothing", which removed the cable and closed the panel, so
  Down did nothing and the fans were left unpowered. It takes two presses of Undo to get it back. One
  gives a straight cable on Auto, from the generator.

### For the owner to decide

README.md allows each of these, or is silent on it.

1. **A good spot can be loud for the guests.** After bug 2's input, the middle of Guests hears
   65.2 dB, which would be a fault at the couple's table. Only that canopy's own panel gives the
   figure. Should the guests' noise count toward a good spot, or be a check?
2. **The top of "Earlier plans" isn't always the plan that was just replaced.** Make plan A and start
   over, then make plan B and start over. Bring back A, and load the example. B is listed first, and A
   keeps the time at which it was first put aside. Both are called "Our wedding" unless they were
   renamed, so it's easy to carry on with the wrong one. Should A move to the top?
3. **Delete on a bend removes its whole cable.** In the example, select C4, click its bend, and press
   Delete. The panel does say to double-click a bend, and Undo is there. Should Delete take out just
   the bend that has the focus?

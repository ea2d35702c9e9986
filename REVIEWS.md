# Reviews

## 2027-01-09, at cf2d6dd

Places are in metres. Generators are soundproof, and sizes are on Auto.

### What was tried

All of it was on the built page, in Chromium.

- 60 random plans, each given a press of Duplicate and eight tries with the Cable tool. The copies,
  feeds, lengths, voltages, sizes, ramps and fuel agreed with a separate calculation, and each list
  added up to its total. No two generators were joined.
- Rows of 12 and 30 canopies, with up to 240 fans, and one chain of 160. None was slow, and the
  rows' sheets listed every fan and cable. Duplicate on a phone, by a double click, and with odd names.
- Undo and Redo by keys and with the sheet open, leaving a half-typed entry, two tabs, full storage,
  and killing the browser just after an edit and just after replacing the plan.
- Files that were empty, cut short, or joined two generators, and the same file twice.
- Printing to A4, with a dozen canopies, and with names of 40 letters.

### Bugs

One was found, and it's small.

**1. A price that's typed over an equal sample isn't kept, and "Clear the sample prices" erases it.**

- **Input:** On a first visit, open Quote. Empty the field "A metre of 6 mm² cable", type the firm's
  price of `300`, and press Enter. Do the same with `1,200` for "A litre of fuel", and `5000` for
  "Any board". Then press "Clear the sample prices".
- **Right answer:** All three prices stay, since they were entered and are the firm's. README.md says
  that each entry is saved as it's made, and that a sample is marked until it's replaced. The samples
  are round figures, so a firm's price can well be the same.
- **What it did:** The cable and the fuel were still marked "Sample" after Enter, and were then
  cleared. The board's price was kept, though it too equals its sample, which is shown as "5,000".

### For the owner to decide

README.md allows each of these, or is silent on it.

1. **A row of copies can rent things that were never under the original.** "Guests" is 16 × 9 m at
   (15, 30). Gen at (30, 47) feeds its row of 3 mist fans at (15, 30), and a Cooling van in the open
   at (38, 33). Press Duplicate twice. "Guests 2" lands on the van, so "Guests 3" comes with a
   "Cooling van 2", which is cabled and counts toward Gen's size. No notice says that a copy landed
   on anything. Should one, or should equipment be in a copy's way?
2. **Before there's a generator, whether a cable is copied depends on which end was clicked first.**
   Under that same canopy, Tent board at (20, 32) feeds the fans. Lay a cable from Tent board to Main
   board at (24, 42), duplicate the canopy, and then cable a generator to Main board. The cable
   "wasn't copied, since nothing can be fed twice", and the Checks say "No power reaches Mist fan 2."
   Laid from Main board to Tent board, the same cable is copied, and the fans have power. The ticket
   asks for every cable, and this one's copy would neither join two generators nor close a loop.
3. **"All clear" says nothing about where a canopy stands.** With a path from (33, 15) to (33, 38),
   the copy of that canopy lands squarely across it, and the plan is all clear if no cable is on the
   path. So is a plan with a canopy dragged half over the fence. The field can also be narrowed to
   40 m with a canopy's edge at 41 m. Should any of these be a check?

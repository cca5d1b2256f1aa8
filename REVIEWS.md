# Reviews

## 2027-01-08, of 9d48bce

One small bug, in the printed instructions. I found no wrong solid, angle, net or link, and no panic.

### The bug

**With *Printed side in* off, the instructions can run into the ruler.**
- Input: print Fluorite as it opens, on a device that has none of the page's named fonts, and whose serif is DejaVu Serif. I gave Chromium only the DejaVu fonts.
- Right answer: the instructions end before the ruler, as they do with the switch on, since the ruler is how someone checks the scale.
- What it did: the line is 148 mm long and the ruler starts at 136 mm, so its left end and its line run through the word "number". Both can still be read. In Liberation Serif the line is 115 mm, and clear.
- The last ticket asked that these sheets stay exactly as they are, so a fix needs the owner's leave.

### For the owner to decide

- **Holding an arrow key on a slider can use up Undo, and lose a crystal.** Undo has 200 steps, which README.md doesn't say. A drag is one step, but each repeat of a key is one too. Name Fluorite "Mine", take Garnet, and hold → on its second slider to the end, which is 205 repeats. Undo then stops at a Garnet with 160 layers in place of 155, and "Mine" is gone. Should a held key be one step?
- **Two of README.md's limits can lose work,** and both happen as it says. A crystal that isn't kept is gone after a click on the shelf and a reload. A trip through the seven systems turns a cuboctahedron's 60 layers into 61. The owner has accepted both already.

### What I tried

- **The rules, built natively:** about 287,000 seeds for crystals, from all 32 symmetries, with own axes at the limits and minerals with their sliders moved, at 30 to 160 mm. I looked for panics, links that don't read back, overlaps, shapes outside the margins, short tabs on roomy edges and numbers off their tabs. Another 1.6 million looked for a face with no room for its own tabs.
- **The proved rules, in Chromium:** 260 of those crystals by link, with the switch off and on. I read back the counts, the pairs of numbers, the warning's count and the table's total of edges, and compared the preview with the printout.
- **The controls:** 1,342 random clicks, slides and Undos, with a reload now and then to compare. Every mineral after every other. Keeping from two tabs, and with storage full, which brings a notice.
- **Odd text:** names with `~ % + # &`, emoji, stacked accents and right-to-left letters, by link, on the shelf and on paper. Badly written and huge numbers, in axes, indices and links.
- **The largest:** 384 faces at 160 mm print as 5 sheets on 5 pages. With 336 faces, *Add a family* opens in about a second.
- **Windows:** Tab and Shift+Tab through every mineral's angles at 1024 by 768, and taps at 390 by 800.

I tried no other browser, and no real phone, printer or paper.

# Reviews

## 2027-01-08, of 9d48bce

One small bug, in the printed instructions. I found no wrong solid, angle, net or link, and no panic.

### The bug

**With *Printed side in* off, the instructions can run into the ruler.**
- Input: print Fluorite as it opens, on a device that has none of the page's named fonts, and whose serif is DejaVu Serif. I gave Chromium only the DejaVu fonts.
- Right answer: the instructions end before the ruler, as they do with the switch on, since the ruler is how someone checks the scale.
- What it did: the line is 148 mm long and the ruler starts at 136 mm, so its left end and its line run through the word "number". Both can still be read. In Liberation Serif the line is 115 mm, and clear.
- The last ticket asked that these sheets stay exactly as they are, so a fix needs the owner's leave.

### For the owner to decide

- **Holding an arrow key on a slider can use up Undo, and lose a crystal.** Undo has 200 steps, which README.md doesn't say. A drag is one step, but each repeat of a key is one too. Name Fluorite "Mine", take Garnet, and hold → on its second slider to the end, which is 205 repeats. Undo then stops at a Garnet with 160 layers in place of 155, and "Mine" is gone. Should a held key be one step?
- **Two of README.md's limits can lose work,** and both happen as it says. A crystal that isn't kept is gone after a click on the shelf and a reload. A trip through the seven systems turns a cuboctahedron's 60 layers into 61. The owner has accepted both already.

### What I tried

- **The rules, built natively:** about 287,000 seeds for crystals, from all 32 symmetries, with own axes at the limits and minerals with their sliders moved, at 30 to 160 mm. I looked for panics, links that don't read back, overlaps, shapes outside the margins, short tabs on roomy edges and numbers off their tabs. Another 1.6 million looked for a face with no room for its own tabs.
- **The proved rules, in Chromium:** 260 of those crystals by link, with the switch off and on. I read back the counts, the pairs of numbers, the warning's count and the table's total of edges, and compared the preview with the printout.
- **The controls:** 1,342 random clicks, slides and Undos, with a reload now and then to compare. Every mineral after every other. Keeping from two tabs, and with storage full, which brings a notice.
- **Odd text:** names with `~ % + # &`, emoji, stacked accents and right-to-left letters, by link, on the shelf and on paper. Badly written and huge numbers, in axes, indices and links.
- **The largest:** 384 faces at 160 mm print as 5 sheets on 5 pages. With 336 faces, *Add a family* opens in about a second.
- **Windows:** Tab and Shift+Tab through every mineral's angles at 1024 by 768, and taps at 390 by 800.

I tried no other browser, and no real phone, printer or paper.

## 2027-01-08, of e42c43d

A second look at the same code, where the first didn't go. One small bug, a blank page in the printout. I found no wrong solid, angle or net, and no panic.

### The bug

**After a crystal fails to be kept, printing on US Letter adds a blank page.**
- Input: with the browser's site data blocked, or its storage full, change Fluorite's tint and press *Keep on the shelf*. Leave the notice "Your changes couldn't be saved on this device" showing, and print on US Letter.
- Right answer: one page, since the page says "on 1 sheet", and the ticket says that the preview shows what will be printed.
- What it did: two pages, the second one blank. Garnet at 160 mm took 4 pages for its 3 sheets. The net is whole. It doesn't happen on A4, or once the notice is dismissed.

### For the owner to decide

- **On a phone, a scroll that starts on a slider changes the crystal.** At 390 by 800, I swiped straight up from the right part of Fluorite's second track. The page scrolled, and the octahedron went from 140 layers to 217, which leaves a plain cube. Undo is offered. Chromium does this to any slider, but these span the screen, just where a thumb scrolls. Should a scroll leave them alone?
- **Printing in landscape cuts each sheet across two pages,** through the net. Garnet at 160 mm took 6 pages of A4. Neither the page nor README.md asks for portrait. Should they?
- **In a high-contrast theme, the families' sliders have no track,** so nothing shows where their faces vanish, and eight of the nine tints are empty circles. I saw this with Chromium's forced colors, both light and dark. Is it worth supporting?

### What I tried

All of it was on the released site, in Chromium.

- **Against geometry written from scratch:** 835 generated crystals from all 32 symmetries, with their own axes, of which 24 were open. Open or closed, the counts, every row of angles, where each track turns to dashes and the warning of short edges all agreed.
- **Folding what's printed:** I joined 726 of those nets by their dashed lines and numbers alone, with the printed side out and in. 722 made the right solid, with the right size, hand and indices. In the other four I couldn't tell which edge a number was by. Those had type of 0.5 mm or less, and the page warned of them.
- **Printing at odd moments:** with a dialog or a toast open, zoomed in, while unfolding, while a family plays, from a phone's window, and with large fonts set in the browser. I looked at several of the PDFs. Garnet's 19 and 61 are easy to tell apart in the font here.
- **The shelf:** storage that's blocked, cut short or has a bad entry, Back after another tab kept a crystal, and 300 kept crystals, which open in about 2 s.
- **The controls:** Play and then Undo on all 49 of the minerals' families, Ctrl+Z in dialogs and in mid-drag, double clicks, two fingers on two sliders, and 221 choices from *Add a family*, each of which showed.
- **Windows:** ten sizes from 320 by 568 to 1920 by 1000, with Tab and Shift+Tab through each. At 1180 by 820, Tab left Amazonite out of sight at the shelf's end.

I tried no other browser, and no real phone, printer or paper.

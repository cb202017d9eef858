# Reviews

## 2027-01-09, of c1013e2

I found one bug, and it's in what the verdict offers. No count or named day was wrong.

I tried the built page in Chromium, with real keys and clicks:

- The verdict's days, the night that the drives fill, and the packing list with its marks, against a
  separate model on 400 random plans with stretches and drives. They all agreed, as did the ticket's cases.
- Odd entries typed and pasted in four locales, and odd names in links.
- Undo, Back, reloads, two tabs, full or blocked storage, and opening with the server gone.
- A phone's width, the print layout on screen, and the largest plan, which took seconds and about 2 GB.

### Bug: with full drives, the verdict offers fixes that fix nothing, and then turns green

**Input.** In the example, enter 6 for "Drives you have", and press "Pack 10 more cards". The verdict
says "The cards last, but would run out on day 22", and "Any one of these fixes it: Run the generator
for 3 h 45 min, Write the copies at once". Press the first.

**The right answer.** Neither should be called a fix. The cards are held because the drives are full,
so more generator or faster copying frees none of them, and day 22 is still when they'd run out.

**What it did.** The headline turned green, "The cards last the whole trip", and day 22 was no longer
named. The trip still ends with the same 30 cards not backed up and 18 h 24 min of work, and a trip of
22 days still runs out on day 22. "Write the copies at once" also turns it green with those 30 cards
held. With 0 drives and "Pack 106 more cards", the generator's fix turns it green without changing one
figure in "Day by day", where every night's work is 0 min.

README.md admits that such a fix "doesn't help once the drives are full". But the page tells the crew
that it does, and would have them carry fuel for it.

### For the owner to decide

README.md gives each of these as intended, but each could hurt a crew.

1. **Full drives can make the backlog grow nightly under a green headline, with no day named.** Take the
   example with 3.75 h and 6 drives, and press "Pack 10 more cards", the only fix offered. The backlog
   grows every night from 17 to 21, and five days' footage goes home with no copy. The verdict warns of
   that lower down, but its headline and the phone's bar say only "The cards last the whole trip".
   SPEC.md says that a backlog that grows nightly has its day named.
2. **The verdict doesn't say when an extraordinary day would fill the drives.** Take the example with 6 h
   and 8 drives, and a day of × 4 and × 10. "To be ready for it on any day" offers 13 more cards, where the
   packing list is 10 short. After that the verdict is green and says that "the cards still last",
   although the backing up stops on night 17. Only the chart and the list's "2 short" show it.
3. **The packing list can mark no card short while the cards run out.** The example with 3.75 h and 6
   drives runs out on day 19 with 20 cards, and the list says to pack 6. Its footnote gives the reason.
4. **A day after the trip's end assumes drives that can't be had in the bush.** The example with 3.5 h and
   8 drives names day 36, "if there were drives to go on with". A crew that stays on runs out on day 25.
5. **One's own plan is easily lost for good.** Undo is the only way back from "Save it in place of mine"
   or Start over. Pressing Back after the first withdraws it. So does typing 1000 as the drives after
   the second, although that's refused and the plan ends as it was. Pasting 1000 leaves Undo on offer.

## 2027-01-09, of 76d8242

I found no new wrong count or day, no lost plan and no panic. The code hasn't changed since the review
above, so its bug and its questions stand.

I tried the released page in Chromium, served from a folder, where that review hadn't looked:

- "Day by day", the extraordinary day's recovery and missed footage, and each card's state in 3,700
  scenes of "Follow the cards", against a separate model on 200 random plans. They all agreed.
- About 1,100 random steps of typing, buttons, Undo, links, Back and reloads. The fields that I read back
  always matched the kept plan, and editing a linked plan never changed one's own.
- A tab that's frozen, or brought back from the browser's cache, after another tab's edit. Also fast
  edits to a linked plan, the sliders and the table's pages as the trip's length changes, and double clicks.
- Opening offline by four forms of address, and behind a server that hangs, fails or shows a login page.
- Real PDFs, from light and dark mode and with six cameras, widths from 320 px, and high contrast.

I had no real phone or printer, and no other browser.

### For the owner to decide

1. **The printout doesn't say how large the extraordinary day is.** Print the example as it opens. It
   says to pack 32 cards and 10 drives for that day, but the × 2 and × 4 behind those counts aren't on
   any sheet. They're printed only if the second tab is open, so a reader can't tell what's allowed for.
2. **An extraordinary day can appear to save footage.** Take the example with 3 h of generator, and a day
   of × 1 and × 2 on day 7. "Missed over the trip" reads 1.61 TB, and "Without it: 1.72 TB". My model
   agrees, so it follows from README.md's rules, but nothing on the page explains it. It's rare: 3 of the
   1,764 variations of the example that I modeled.
3. **The verdict can say that the backlog grows while the chart says there's none.** Give the example's
   Long lens 1 card. The verdict says "the backlog grows by 26 min a night", and the chart says "No
   backlog: every night ends with every card ready", though 11.93 TB is missed. The verdict counts all the
   footage, and the chart only what's filmed. Just the last line of the chart's legend hints at that.

### Small faults in how it's shown

- In high contrast (forced colors, emulated), the charts and the verdict's two bars are blank.
- A right-to-left name reorders the figures after it. Name the example's first camera كاميرا. Its
  extraordinary day's minutes appear as "60 + 120" for 120 + 60, and the name splits "512 GB cards".
- On paper the chart has no ★, though its legend names one. With six cameras on A4, the chart's day
  numbers and legend can fall on the sheet after its bars.
- "The plan in that link couldn't be read" stays up after a good link is opened in the same tab.
- A double click on a camera's Remove takes the next camera too, and it takes two Undos to get both back.

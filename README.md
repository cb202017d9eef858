# Camera Cards for the Bush

A calculator for crews who film all day, and can only copy their cards while the generator runs. It
says how many memory cards and drives to pack, whether the cards you have will last, and what one
extraordinary day of filming would do.

Replace the example's cameras, speeds and generator hours with your own, and the rest follows:

- **The verdict** names the day that the cards run out, and offers the changes that would fix it.
- **What to pack** has the fewest cards and drives that will do, with and without an extraordinary day.
- **Across the trip** charts the backlog and each camera's cards. Its second tab has the extraordinary day.
- **Follow the cards** plays any day, and moves each card from camera to backup to reuse.

The plan is saved in the browser, and can be printed or sent as a link. Once the page has been opened
over https, it opens again without a network.

It's written in Stet, whose pages are experimental. It has been tried only in Chromium.

    stet run --watch    # serves it at http://127.0.0.1:8080, and needs Node 22.15 or later
    stet test           # runs the tests, two of which need Chromium
    stet prove          # proves the claims
    stet release        # writes the site to site/dist

## Where the brief was silent

- Each camera has its own cards. A card that has been used comes out that evening, even if it isn't full.
- One card is backed up at a time, oldest day first and then in camera order. Swapping takes no time.
- A copy goes at the speed of the reader or the drive, whichever is slower, and is then checked. Copies
  are made one after another, or all at once in the time of one.
- Work that the generator cuts short goes on the next night from where it stopped.
- The cards "run out" on the first day that a camera has footage and no ready card. That footage is
  missed, and the trip goes on. The packing count assumes that none is missed.
- The extraordinary day multiplies each camera's minutes, up to 24 hours. Its packing count is enough
  whichever day it falls on, so it may be more than the chosen day needs.
- Each copy has its own set of drives, and a card's footage may span two drives of a set.
- Sizes are decimal, sizes and times are rounded up, and no count includes spares.
- A plan has up to 120 days and six cameras, with up to 200 cards each. The packing count can be higher.

## The rules, and how they're checked

**Proved,** for every plan. A proof says nothing about a call that panics.

- A card that has been used is ready again only when the plan's number of copies have all been made
  and checked, and only a ready card is recorded on.
- Every card that was packed is in exactly one state, and none appears or goes missing. That's proved
  of the trip. The board's picture of it, partway through a night, is only tested.
- Nothing is copied or checked outside the generator's hours. Each night, the backlog falls by those
  hours or to nothing.
- If a day's work is more than the generator's hours, the verdict names a day that the cards run out,
  however far off. That a day after the trip's end is the right one is only tested.
- A camera misses footage just when it has too few ready cards. The verdict says that the cards run
  out just when the trip has such a miss, and the search for it finds the first.
- No copy or check is given less time than the speeds allow, and a camera's footage is split over its
  cards with none lost and no card overfilled.
- Each copy's set of drives holds the footage that it's sized for, and one drive fewer wouldn't.
  Adding up that footage is only tested.
- No fix that the page offers changes the number of copies.

**Checked on every call.** A fix in the verdict is offered only after the ordinary trip has been played
out with it, and the cards have lasted.

**Only tested.**

- The count of cards is enough, and one fewer for any camera isn't. On generated plans, it's compared
  with the trip played out card by card, which is a separate calculation. So is the day that a growing
  backlog would use up the cards.
- Turning minutes and data rates into megabytes, adding a card's copies and checks into a total time,
  and taking the oldest card first. The proofs take the first two as they're written.
- All that the page shows. Page tests read back its figures, bars and board, and compare them with
  answers worked out by hand. Others cover refused entries, Undo, reloads, two tabs, links, a phone's
  width and random clicking.

Opening without a network was tried by hand, and the print styles were only looked at on a screen.

## The code

The rules are in site/src, in files with no vars or views. In the order that they build on each other,
they're plan, footage, card, kit and trip, and then packing, outlook, remedies and replay. app.stet
keeps the plan, and site/src/views draws it.

The page uses Stet's look, icons, data table, tabs, menus, toasts and tooltips. It leaves three parts
that might have fitted. extra/undo keeps a history, where one toast's Undo is enough. widgets/dialog
isn't needed, since each change can be undone in place of being confirmed. extra/panes fills its
parent, and this page scrolls and becomes one column on a phone. Stet has no part for charts.

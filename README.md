# Camera Cards for the Bush

This page is a calculator for crews who film all day, and can only copy their cards while the
generator runs. It says how many memory cards and drives to pack, whether the cards that you have will
last, and what one extraordinary day of filming would do. It runs in the browser, with no server.

## Start it

You need Stet, and Node 22.15 or later. Run this in the project's folder, and open
http://127.0.0.1:8080.

    stet run --watch

To put the page online, run `stet release` and serve site/dist. Once it has been opened over https, it
opens again without a network.

## Plan a trip

The page opens on an example: 21 days, three cameras, and 3.25 hours of generator a night. If you've
changed it, press **Start over**. The verdict at the top says "The cards run out on day 16."

1. Type `6` in **Drives you have**. The verdict adds "The crew is 2 drives short of the 8 that an
   ordinary trip needs."
2. Press **Pack 2 more drives**, and then **Run the generator for 3 h 45 min**. The verdict turns
   green, and says "The cards last the whole trip."
3. Now plan three nights at a fly camp with no power. Press **Add a stretch**, and type `8` in **First
   day** and `10` in **Last day**. Switch on **Its own generator hours**, and type `0` in the field
   that appears. The verdict says "The cards run out on day 10."
4. Press **Pack 4 more cards**, and the cards last the whole trip again. **What to pack** says
   "24 cards, 8 drives" for an ordinary trip, and "37 cards, 10 drives" with an extraordinary day.

Further down, **Across the trip** charts the backlog and each camera's cards, and its second tab has
the extraordinary day. **Follow the cards** plays any day, and moves each card from camera to backup
to reuse. Put in your own cameras, speeds and hours, and then print the plan or copy a link to it.

## What is proved, and what is only tested

The trip, the counts to pack, the verdict's day and the fixes are proved for every plan that the form
accepts. Working them out never panics, and always ends. The rules below say just which parts are
proved. The proofs have these limits:

- They say nothing of the words and pictures that are made from the answers, of time or memory, or of
  whether a real camp behaves as the rules suppose.
- Cards that "last" or are "enough" miss no footage. A trip may still end with cards that have no
  copy, because of too few hours or too few drives.
- A count of over 200 cards, a day past 120, or a day that assumes more drives than were entered can't
  be played out card by card. Those are proved of a simpler model, which the trip is proved to follow
  wherever it can be played out.

All that the page shows is only tested, and so are the form, saving, links and Undo. Tests read back
the page's figures, bars and board, and compare them with a plain model of the trip or with answers
worked out by hand. Others try a phone's width and random clicking. Opening without a network and
printing to a PDF were only tried by hand.

## The rules

### Cameras and cards

Each camera has its own cards. A card that has been used comes out that evening, even if it isn't
full. The cards "run out" on the first day that a camera has footage and no ready card. That footage
is missed, and the trip goes on.

These are proved:

- A used card is ready again only when all of the plan's copies have been made and checked, and only
  a ready card is recorded on.
- Every card is in exactly one state, and none appears or goes missing. Each scene of "Follow the
  cards" has each card once, though the state that a scene gives it is only tested.
- A camera's footage follows from its minutes and data rates, and goes on the fewest cards that hold it.
- A camera misses footage just when it films more than its ready cards hold. The rest joins the backlog.
- A camera gets one warning just when its ordinary day and the hours in camp come to more than 24
  hours. It's still counted as entered, since one entry may stand for two bodies that share cards.

### Nights

Night 8 follows day 8. The hours in camp run from the cards' return to their going out again. A day's
cards are backed up in camera order, and swapping them takes no time.

These are proved:

- A usual night's work is limited to the generator's hours or the hours in camp, whichever is less.
- One card is backed up at a time, oldest first. The work goes on until the hours are up, the backlog
  is cleared or the drives are full. The next night takes it up where it stopped.
- A copy goes at the speed of the reader or the drive, whichever is slower, and is then checked. Each
  is rounded up to a second. Copies are made one after another, or all at once in the time of one.

If the generator has more hours than the camp, both entries stay as they were typed, and the verdict
says how many it counted. That is only tested.

### Stretches of days that differ

A stretch has a name, a first and a last day, filming as usual or none, and the generator as usual or
its own hours.

These are proved:

- A day has no filming just when some stretch says so. It then uses no card, but its night still works
  on the backlog.
- A night has the fewest own hours that any stretch gives it, or else the usual ones. Only a stretch's
  own hours, on a day with no filming, can pass the hours in camp.
- The order of the stretches changes no day or night. With none, every day and night is a usual one.

These are only tested:

- A new stretch is day 1, with everything as usual, and its own hours start as the usual ones.
- A last day before the first is refused, and raising the first past the last takes the last along.
- Days after the trip's end are kept, but count for nothing. A stretch says so, and also says when the
  hours in camp or another stretch cut its hours.
- A stretch with no name goes by its place in the list. One that changes nothing isn't marked on the
  charts.

### Drives

"Drives you have" is all the drives that the crew takes, for all the copies together. Empty means
that they haven't been bought, which isn't 0, and then they set no limit. The example leaves it empty.
Each copy has an equal set of the drives, and any that are left over aren't used. A card's footage may
span two drives of a set.

These are proved:

- Each card that's made ready takes room on every set, and no set is overfilled.
- The backing up stops at the first card that doesn't wholly fit. No part of it is copied, and no later
  card goes ahead of it.

### The extraordinary day

These are proved:

- It multiplies each camera's minutes, up to 24 hours, and adds nothing to a day that's already longer.
  It doesn't shorten its night.
- It falls on the first filming day from the chosen one on, or else on the last. No other day is
  extraordinary, and with no filming there's none.
- The offer "To be ready for it on any day" raises each count that's short to the packing list's last
  column. After it, no footage is missed and the drives have room for every card, on whichever filming
  day it falls. It's made just when some such day would miss footage or overfill the drives, unless a
  count can't be entered.

These are only tested:

- It never makes the cards last longer, and its count of cards also covers an ordinary trip.
- If the backing up stops on its trip, its line in the verdict and its summary give the night. The
  summary is red if that happens, or if footage is missed.

### What to pack

The counts suppose that no footage is missed, and they include no spares.

These are proved:

- Each count of cards is for a crew that also takes the drives in its column. With it the trip misses
  nothing, and with one fewer for any camera it misses something.
- The extraordinary day's count is enough on whichever filming day it falls, and one fewer fails on
  some such day. So it may be more than the chosen day needs.
- Each copy's set of drives holds all of the trip's footage, and one drive fewer wouldn't.
- No count depends on "Drives you have".
- A count of drives is short just when the crew has entered fewer, and by just the difference. If it
  isn't short, the drives have room for every card of that trip, and don't change how long the cards last.

### The verdict

It's proved that the verdict is the first of these that applies:

1. If the cards run out, it names the first day, and just the cameras that are short then. It blames
   the stretches just when the cards would last without them.
2. If full drives stop the backing up, it names the first night that they do. It also names the first
   day that the crew would miss footage if it stayed on with the same drives, and just the cameras that
   would be short then.
3. If a usual night has too few hours for a usual day's work, it names the day that the cards would run
   out if usual days and nights followed the trip. That day assumes all the drives that those days
   would need, so with only the crew's own it may come sooner.
4. Otherwise the cards last. It gives the largest backlog and the first night that leaves it, unless
   every card is ready every morning. With no stretches and enough drives they all are, and a longer
   trip would last too.

It's also proved that the shortage of drives that it gives is the ordinary trip's, and that it's green
just in the fourth case with no such shortage.

These are only tested:

- The first two cases are red, and any other that isn't green is amber.
- If the cards run out and the backing up stops too, it gives that night as well.
- It says what a day after the trip's end assumes.

### The fixes

These are proved:

- A crew that's short of drives is offered only the missing ones, or nothing if their count can't be
  entered. They're called a fix just when the cards would then last the trip, even with a backlog that
  grows. Otherwise they're a first step that isn't enough alone.
- With enough drives, if the cards run out, each of three fixes is offered if it could make them last by
  itself: more generator hours, copies at once, or up to 200 cards a camera. If none could, the verdict
  says so.
- With enough drives, if the cards last, only what fits a usual day's work into a usual night is offered.
- The generator's fix sets the usual hours to the first quarter-hour that covers a usual day's work and
  makes the cards last, or to the hours in camp if those come first. With no stretches, it's never more
  than the first that covers the work.
- After anything that the verdict offers, the drives have room for every card of the ordinary trip.
- A fix changes only what it names, so none changes the number of copies, a stretch or the hours in camp.

Those three fixes are checked on every call: each is offered only after the trip has been played out
with it, and the cards have lasted. It's proved that none gets past that check. It's only tested that
cards which last with a growing backlog are offered a way to stop that, if there is one.

### The form and the display

These are only tested:

- A plan has up to 120 days, six cameras, 200 cards a camera, 30 stretches and 999 drives. A higher count
  to pack is shown, but can't be entered or offered. A new camera comes with 4 cards.
- A field that's left with an entry that it refuses goes back to its value, and a message gives that and
  its limits. Only the latest shows, over the form's column, until it's dismissed or that field is edited.
- Sizes are decimal, and sizes and times are rounded up. The hours that a fix offers, or that the verdict
  says it counted, aren't rounded, so they may read as "3.51 h".
- If two cameras have the same name, every camera's letter is added to its name.
- With the system's forced colors on, the charts, their legend and the verdict's bars keep their usual
  colors. That's tested as Chromium emulates it, in light and dark.

### Saving and links

These are only tested:

- The plan is saved in the browser. A plan that came in a link leaves your own alone, and its edits are
  kept in the page's address, so Back returns to them.
- A saved plan that can't be read gives way to the example, with a notice that stays until it's dismissed
  or another plan is opened. The first edit saves over it, and until then a reload says so again.
- An older plan opens with all its figures. If it has no stretches or drives, those are empty. If it has
  no hours in camp, it gets 12, or its generator's hours if they're more. That this leaves room for all
  of its generator's hours is proved.

### Undo

These are only tested, partly against a plain list of earlier plans:

- Undo takes back Start over, a fix, the removal of a camera or a stretch, or the saving of a linked
  plan, one after another. So none of those asks first.
- It's on offer until you dismiss it, edit the plan or reload. An entry that's refused isn't an edit,
  and another tab's edit only hides it while the plan differs.
- It's never offered over another plan. Your own plan's waits while you look at a linked one, and a
  linked plan's ends when you leave it.

## Known limits

- Stet's pages are experimental, and this one has been tried only in Chromium.
- On the largest plan, with every card filled every day, an edit takes several seconds and over 1 GB.
- A browser that's killed may lose its last minute of edits.
- An older release may ignore what it doesn't know in a newer plan.
- The printout gives the extraordinary day's size only if its tab is open. Its chart has no ★, and may be
  split across sheets.
- A right-to-left name reorders the figures after it.
- The message about an unreadable link stays up over a good one.
- A double click on a camera's Remove can take the next camera too.
- Missed footage makes no work. So the verdict can say that the backlog grows while the chart has none,
  and an extraordinary day can, rarely, seem to save footage.

## The code

    stet test --scripts    # runs the tests, some of which need Chromium
    stet prove             # proves the claims

The rules are in site/src, in files with no vars or views. In the order that they build on each other,
they're plan, footage, card, kit and trip, and then packing, outlook, remedies and replay. forecast
gathers their answers, and words, phrases and captions put them into English. app.stet keeps, saves and
shares the plan, and site/src/views has the form, the results and Undo.

Some files are only for checking, and aren't in the page. queue and demand say in the plainest way how
many cards the filming ties up, and the trip, the counts and the verdict are each proved against them.
promises.stet says what follows for the trip itself, and is the place to start reading. The lemmas are
in site/src/proofs, and model.tests has the tests' own version of the trip. Don't merge any of these
with the code that they check. The tests share their plans in samples.tests, and their steps on the
page in browsing.tests.

The page uses Stet's look, icons, data table, tabs, menus, toasts and tooltips. It leaves three parts
that might have fitted. extra/undo adds Redo, but has no words for what each step did. widgets/dialog
isn't needed, since each change can be undone in place of being confirmed. extra/panes fills its
parent, and this page scrolls and becomes one column on a phone. A refused entry's message isn't a
toast, since those pile up over the packing list. Nor is the notice of a plan that couldn't be read,
which has to go while a linked plan is open. Stet has no part for charts.

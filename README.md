# Camera Cards for the Bush

A calculator for crews who film all day, and can only copy their cards while the generator runs. It
says how many memory cards and drives to pack, whether the cards you have will last, and what one
extraordinary day of filming would do.

Replace the example's cameras, speeds and hours with your own, and the rest follows:

- **Days that differ** lists the fly camps, lodges and rest days, each as a stretch of days.
- **The verdict** names the day that the cards run out, and offers the changes that would fix it. It
  also says how many drives you're short.
- **What to pack** has the fewest cards and drives that will do, with and without an extraordinary day,
  beside those that you have.
- **Across the trip** charts the backlog and each camera's cards. Its second tab has the extraordinary day.
- **Follow the cards** plays any day, and moves each card from camera to backup to reuse.

The plan is saved in the browser, and can be printed or sent as a link. Once the page has been opened
over https, it opens again without a network. A plan that came in a link leaves your own alone. Its
edits are kept in the page's address, so Back returns to them.

Undo takes back Start over, a fix, or the removal of a camera or a stretch, one after another. It's on
offer until you dismiss it, edit the plan or reload. An entry that's refused doesn't count as an edit. Undo
is never offered over another plan: your own plan's waits while you look at a linked one, and a linked
plan's ends when you leave it.

It's written in Stet, whose pages are experimental. It has been tried only in Chromium.

    stet run --watch       # serves it at http://127.0.0.1:8080, and needs Node 22.15 or later
    stet test --scripts    # runs the tests, some of which need Chromium
    stet prove             # proves the claims
    stet release           # writes the site to site/dist

## The owner's rules

- The hours in camp run from the cards' return to their going out again. A usual night's work is
  limited to those or to the generator's hours, whichever is less. If the generator's are more, both
  entries stay as they were typed, and the verdict says how many it counted.
- A plan has up to 30 stretches. Each has a name, a first and a last day, filming as usual or none, and
  the generator as usual or its own hours. Night 8 follows day 8. A last day before the first is
  refused, and raising the first past the last takes the last along. Older plans open with none.
- On a day with no filming no card is used, but the backlog is still worked on that night.
- A stretch's own hours are limited by the hours in camp, except on a day with no filming. The usual
  hours are always limited. Where stretches overlap, any "no filming" wins, and so do the fewest own
  hours. Days after the trip's end are kept, but count for nothing. A stretch says when its hours are
  cut or its days aren't counted.
- If the cards last and the backing up doesn't stop, but a usual night doesn't keep up, the verdict names
  the day that they'd run out if usual days and nights followed the trip. If a usual night keeps up, it
  says that every card is ready by morning, or else gives the largest backlog and the first night that
  leaves it. If the cards run out but would last without the stretches, it says so.
- The generator's fix sets the usual hours, to a usual day's work rounded up to a quarter of an hour. If
  the cards wouldn't last, it's the first quarter above that with which they would. Where the hours in
  camp come first, it's those. No fix changes a stretch or the hours in camp. If the cards run out with
  enough drives, and no fix is enough alone, the verdict says so.
- The extraordinary day falls only on a filming day: the chosen one, or the next, or failing that the
  last. With no filming at all there's none. It doesn't shorten its night.
- A camera gets one warning if its ordinary day and the hours in camp come to more than 24 hours, or if
  its shooting alone does. It's counted as it's entered, since one entry may stand for two bodies that
  share cards.
- A plan that was saved or linked without hours in camp opens with 12, or with its generator's hours if
  they're more, so its counts stay the same.
- A saved plan that can't be read gives way to the example, with a notice that stays until it's
  dismissed or another plan is opened. The first edit saves over it, and until then a reload says so again.
- A field that's left with an entry that it refuses goes back to its value, and a message gives that and
  its limits. Only the latest shows, over the form's column, until it's dismissed or that field is edited.
- "Drives you have" is all the drives that the crew takes, for all the copies together. It's a whole
  number from 0 to 999, or empty if they haven't been bought, which isn't 0. The example and older plans
  leave it empty, and then no drives are said to be short.
- Each count of drives is marked with how many the crew is short, if it has fewer. The verdict says so
  only for the ordinary trip. The numbers of cards and drives to pack don't depend on the crew's drives.
- The backing up stops at the first card that the crew's drives have no room for, and no later card goes
  ahead of it. The drives are shared equally among the copies. The packing counts assume enough drives.
- If the cards last but the backing up stops during the ordinary trip, the headline is red. It gives that
  night, and the first day that a camera would be short if usual days followed and nothing more were backed
  up. Any other day that's named after the trip's end assumes enough drives, and the verdict says so.
- The verdict is never green while the crew is short of drives for the ordinary trip.
- While it's short, the verdict offers only the missing drives, or nothing if it would then have over 999.
  They're called a fix if the cards would then last, and otherwise are said not to be enough alone. The
  other fixes return once the drives are enough.
- "To be ready for it on any day" adds just the cards and drives that the packing list's last column marks
  short, by one button. It isn't offered if a count can't be entered. If the backing up stops on the trip with
  the extraordinary day, the verdict's line on that day and the day's summary give the night.
- With the system's forced colors on, the charts, their legend and the verdict's bars keep their usual colors.
- An older release may ignore what it doesn't know in a newer plan.
- A camera has up to 200 cards. A higher packing count is shown, but can't be entered or offered.
- Start over doesn't ask first, since it has Undo.
- A browser that's killed may lose its last minute of edits.

## Where the brief was silent

- Each camera has its own cards. A card that has been used comes out that evening, even if it isn't full.
- One card is backed up at a time, oldest day first and then in camera order. Swapping takes no time.
- A copy goes at the speed of the reader or the drive, whichever is slower, and is then checked. Copies
  are made one after another, or all at once in the time of one.
- Work that a night has no time to finish goes on the next night from where it stopped.
- The cards "run out" on the first day that a camera has footage and no ready card. That footage is
  missed, and the trip goes on. The packing count assumes that none is missed.
- The extraordinary day multiplies each camera's minutes, up to 24 hours. Its packing count is enough
  whichever filming day it falls on, so it may be more than the chosen day needs.
- An extraordinary day adds nothing to an ordinary one of more than 24 hours.
- Each copy has its own set of drives, and a card's footage may span two drives of a set.
- No part of a card is copied if the drives have no room for all of it. Drives that are left over from
  equal sets aren't used.
- Cards "would then last" if they'd last the trip, even with a backlog that grows.
- A headline that would be green but for a shortage of drives is amber. The extraordinary day's summary is
  red if its trip misses footage or the backing up stops.
- Sizes are decimal, sizes and times are rounded up, and no count includes spares. The hours that a fix
  offers, or that the verdict says it counted, aren't rounded, so they may read as "3.51 h".
- A plan has up to 120 days and six cameras. At those limits, with 200 cards each and every card filled
  every day, an edit takes several seconds and over 1 GB.
- If two cameras have the same name, every camera's letter is added to its name.
- A new stretch is day 1, with everything as usual. Its own hours start as the usual ones. One with no
  name goes by its place in the list, and one that changes nothing isn't marked on the charts.
- A stretch also says when another's fewer hours are counted in place of its own.

## The rules, and how they're checked

**Proved,** for every plan that the form accepts, with these limits:

- The proofs are of the answers that the page works out. They say nothing of the words and pictures that
  are made from them, of time or memory, or of whether a real camp behaves as "Where the brief was
  silent" says.
- Cards that "last" or are "enough" miss no footage. That doesn't mean that the footage is backed up: a
  trip may end with cards that have no copy, because of too few hours or too few drives.
- A count of over 200 cards can't be played out card by card. Nor can a day past 120, or one that
  assumes more drives than were entered. Those are proved of a simpler model, in demand.stet, which the
  trip is proved to follow wherever it can be played out.

Cards and nights:

- A card that has been used is ready again only when the plan's number of copies have all been made
  and checked, and only a ready card is recorded on.
- Every card that was packed is in exactly one state, and none appears or goes missing. Each scene of
  "Follow the cards" has each card once. Which state a scene gives it is only tested.
- A camera's footage follows from its minutes and data rates, and goes on the fewest cards that hold
  it. A copy or a check takes the time that the speeds call for, rounded up to a second. Copies are made
  one after another unless the plan says at once.
- A camera misses footage just when it films more than its ready cards hold. All the rest of the day's
  footage joins the backlog.
- A night's work never passes the generator's hours, which are the fewest that any stretch gives it, or
  else the usual ones. Nor does it pass the hours in camp, except with a stretch's own hours on a day with
  no filming.
- One card is worked on at a time, oldest first. The work goes on until the hours are up, the backlog is
  cleared, or the next card won't fit on the crew's drives.
- Each card that's made ready takes room on every copy's set of the crew's drives, and no set is
  overfilled.
- A day has no filming just when a stretch says so, and then it uses no card. The order of the stretches
  changes no day or night, and with none, every day and night is a usual one.
- The extraordinary day is the first filming day from the chosen one on, or else the last, and no other
  day is extraordinary. Its extra minutes stop at 24 hours.

What to pack:

- Each count of cards is for a crew that also takes the drives in the same column of the list. With it
  the trip misses nothing, and with one fewer for any camera it misses something. The extraordinary day's
  count is enough on whichever filming day it falls, and one fewer fails on some such day.
- Each copy's set of drives holds all of the trip's footage, and one drive fewer wouldn't.
- The counts of cards and drives don't depend on "Drives you have".
- A count of drives is short just when the crew has entered fewer, and by just the difference. A count
  that isn't short means that the drives have room for every card of that trip, and don't change how long
  the cards last. The shortage in the verdict is the ordinary trip's.

The verdict:

- If the cards run out, it names the first day, and just the cameras that are short then.
- If they last but full drives stop the backing up, it names the first night that they do. It also names
  the first day that the crew would miss footage if it stayed on with the same drives, and just the
  cameras that would be short then.
- Otherwise, if a usual night has too few hours for a usual day's work, it names the day that they'd
  run out if usual days and nights followed. That day assumes all the drives that those days would need,
  so with only the crew's own it may come sooner.
- If it names no day, the cards last the trip and the backing up doesn't stop. With no stretches and
  enough drives, every card is also ready by morning, and a longer trip would last too.
- It's green just when the cards last, the drives have room for all of the ordinary trip, and a usual
  night has the hours for a usual day's work.
- The stretches are blamed just when the cards run out and would last without them.
- The night that's given for the largest backlog is the first to leave it. There's none only if every
  night ends with every card ready.

The fixes:

- After anything that the verdict offers, the drives have room for every card of the ordinary trip.
- A crew that's short of drives is offered just the packing list's count of them, or nothing if that's over
  999. The answer to whether the cards would then last is right.
- With enough drives, if the cards run out, it offers each of its three other fixes that could make them
  last by itself: more generator hours, copies at once, or more cards, up to 200 a camera.
- With enough drives, if they last, it offers only what fits a usual day's work into a usual night.
- The generator's fix never passes the hours in camp. Short of those, it's the first quarter-hour that
  covers a usual day's work and makes the cards last. With no stretches, it's never more than the first
  that covers the work.
- The offer "to be ready for it on any day" raises each count that's short to the packing list's. After it,
  no footage is missed and the drives have room for every card, on whichever filming day it falls. It's made
  just when some such day would miss footage or overfill the drives, unless it would take more than 200 cards
  for a camera, or 999 drives.
- No fix changes anything in the plan but what it names, so none lowers the number of copies, or changes
  a stretch or the hours in camp.

The rest:

- A camera has a warning just when its ordinary day and the hours in camp come to more than 24 hours.
- A plan from before the hours in camp is given a night with room for all of its generator's hours.
- Working out the trips, the day that's named, the counts and the fixes never panics, and always ends.

**Checked on every call.** More generator, copies at once or more cards are offered in the verdict only
after the ordinary trip has been played out with them, and the cards have lasted. It's proved that none
gets past that check.

**Only tested.**

- When the cards last but the backlog grows, the verdict offers a way to stop that if it has one.
- A plan from before the hours in camp opens, from the browser or a link, with all its other figures.
  One from before the stretches opens with none, and one from before the drives with that field empty.
- How the drives are typed and refused, and the night that they fill up on a trip that misses footage or has
  the extraordinary day. That night is compared with the plain model.
- When a stretch says that its hours are cut or overlapped, and how its days are typed.
- An extraordinary day never makes the cards last longer, and its count also covers an ordinary trip.
- How the chart divides a camera's cards into held, filled and short, and the night that a backlog
  clears. The first is compared with a plain model of the trip, on generated plans with up to six
  cameras and four stretches, and the second with answers worked out by hand.
- All that the page shows. Page tests read back its figures, bars and board, and compare them with that
  model or with answers worked out by hand. Others cover refused entries, damaged plans,
  reloads, two tabs, links, a phone's width and random clicking.
- The charts in forced colors, light and dark, as Chromium emulates them. test/forced_colors.mjs reads the
  example's pixels, and checks that every mark on the page is painted as usual.
- Undo, which is compared with a plain list of earlier plans through generated edits, refusals and links.

Opening without a network, and printing to a PDF, were only tried by hand. So were the comparisons with
earlier releases. They showed the same answers for 200 plans with no stretches, and, at each change to the
drives' rules, for 150 plans that leave the drives empty.

## The code

The rules are in site/src, in files with no vars or views. In the order that they build on each other,
they're plan, footage, card, kit and trip, and then packing, outlook, remedies and replay. forecast
gathers their answers, app.stet keeps the plan, and site/src/views draws it.

Some files are only for checking, and aren't in the page. queue and demand say in the plainest way how
many cards the filming ties up, and the trip, the counts and the verdict are each proved against them.
promises.stet says what follows for the trip itself, and is the place to start reading. The lemmas are
in site/src/proofs, and model.tests has the tests' own version of the trip. Don't merge any of these
with the code that they check.

The page uses Stet's look, icons, data table, tabs, menus, toasts and tooltips. It leaves three parts
that might have fitted. extra/undo adds Redo, but has no words for what each step did. widgets/dialog
isn't needed, since each change can be undone in place of being confirmed. extra/panes fills its
parent, and this page scrolls and becomes one column on a phone. A refused entry's message isn't a
toast, since those pile up over the packing list. Nor is the notice of a plan that couldn't be read,
which has to go while a linked plan is open. Stet has no part for charts.

# Why Is My Job Waiting

This page shows the live schedule of a simulated cluster of 16 machines, and tells each researcher
why their job is waiting. The scheduler ranks jobs by each lab's recent usage, reserves room for the
first one that has to wait, and slips others into the gaps. You play both the administrator and the
researchers. Nothing is saved, so each visit begins on the same Monday morning.

It's written in Stet, and has no server. Stet's pages are experimental, and this one has only been
tried in Chromium.

    stet run --watch    # serves it at http://127.0.0.1:8080, and needs Node 22.15 or later
    stet test           # some of the tests need Chromium
    stet prove
    stet release        # writes the site to site/dist

## Find out why a job waits, and start it

1. Open the page. Its clock is already running, so choose *Pause*, then *Start over* (the circular
   arrow) and *Go back*. It's now Monday at 09:00.
2. Select *#110 call-variants* in the queue. The page says "It would delay the top job." The job
   needs 2 machines for 8 h. Five are idle, but #107 has reserved three of them from 13:40, and the
   other two go into maintenance at 12:00.
3. Under "Would a shorter request start now?", it says "Yes. Anything up to 4 h 30 min fits." The
   timeline shows where the job would go, and the slider tries other requests.
4. Choose *Ask for 4 h 30 min and start now*. The page says "It slipped into a gap ahead of #107."
   and "It got B4–B5 at 09:00, after waiting 50 min. It has until 13:30." #107 is still reserved for
   13:40.

You can also submit a job, ask for more time for a running one, or see what a job was charged. As
the administrator, you can click a machine's name to drain or return it, book maintenance by
dragging across the timeline, and boost or withdraw the selected job. The clock runs at up to an
hour a second, and pauses when you select a job or open a form. Press `?` to list the keys.

## The promises

The *top job* is the waiting job that has the reservation. A job *fits* if enough machines are in
service for it, and is otherwise *too wide*. The promises in [SPEC.md](SPEC.md) are proved of the
scheduler, whatever is done to it and in any order:

- **A job slipped into a gap never delays the top job's reserved start.** Nor does the clock, a new
  job, a shorter or longer request, withdrawing another job, calling off maintenance or a refused
  booking. The top job starts by then, unless the administrator steps in some other way. Returning a
  machine is only proved harmless if it makes room for no job that then takes the reservation.
- **No machine runs two jobs, and no job's requested time crosses maintenance on its machines.**
- **Each lab is charged exactly the machine-minutes that its jobs have run.** Its *recent usage* is
  the part of that in the last 24 hours. The charge that's shown for a single job is only tested.

All the proofs, here and below, have three limits. They say nothing of a call that panics or never
ends. They share a few definitions with the code, such as when a machine is free (`Cluster.is_free`)
or held for the top job (`Reservation.blocks`), and those are only tested. And apart from when the
page asks first, they stop at the scheduler: the page's sentences, its drawing, and that each button
acts on what you chose are only tested. No rule relies on a check at run time.

## The other rules

Under each heading, the list has what's proved and where each proof stops. The rules that follow the
list aren't proved, and rest on the [tests](#how-its-tested).

### Jobs and their turns

- No job is lost or starts twice. It isn't proved that it keeps its lab, its number of machines and
  its request, or that it starts in the end.
- A job ends just when its work is done, or is cut off when its request runs out. Finished jobs and
  past maintenance are forgotten after exactly 24 hours, though the charges stay.
- The top job ranks first, however usage shifts, so that a gap job from its own lab can't delay it.
  Then come boosted jobs, then any that had to give up the reservation, in the order that they first
  did, and then the rest by least recent usage, with the older job winning a tie. No job loses its
  turn to one behind it, but a job that asks to start now needs no turn. It's only tested that a
  boost marks its job, and that the latest boost counts most.
- No job waits while there's a gap that would hold it, or would if other machines were reserved.
- The reservation is for the earliest minute that has room, if running jobs use their whole
  requests.
- How long a job really takes is only looked up to end the job, or to tell the visitor whether a
  request is enough. Forecasts first replace it with a guess. That it changes no decision is only
  tested, since code could learn of it by comparing jobs or by running a copy ahead.

Requests are in quarters of an hour, up to 24 hours. The reservation holds the machines that are
busy now, and then those with the soonest maintenance, and other jobs may run past its start on the
rest. A job in a gap takes reserved machines first. Otherwise a job takes the lowest numbers.

### Who has the reservation

- A boosted job that fits takes the reservation from one that has an earlier boost, or none. A job
  that had to give up the reservation takes it back as soon as it fits, from any unboosted one that
  got it later.
- An unboosted top job that still fits only loses the reservation to a boosted job, or to one that
  had it earlier and fits again when a machine returns.
- A drain that starts no job can be taken back. If the machine's return is the next thing that
  happens, the same job has the reservation, for the same start.

The record of who gave up the reservation is only tested. A job that loses it, for whatever reason,
has a place in that record until it starts. One that only had it by a boost has none. A job that's
too wide is passed over until enough machines return, even if it's boosted. "Sooner than promised"
and "later than promised" are measured from the first start that was ever reserved for the job, even
by a boost.

### Why a job waits, and asking for less

- A waiting job's reason is true. So are the count of idle machines, and what keeps the job off each
  machine, and from or until when. The explanation's other numbers are only tested.
- A job is offered the longest shorter request with which it could **start now**, if there is one.
  Anything less has room too, and taking it starts the job. That it gets the machines that were
  shown is only tested.
- An offer to **wait less** is for a shorter request that has an earlier forecast, and its two times
  are the forecasts with and without it. If the job takes it and goes on waiting, only its request
  has changed. It's only tested that a job that can't start now gets this offer whenever one would
  help, and that it's for the longest such request.

Either request is for good, and may delay any job but the top one.

### Asking for more

- A running job can ask for 15 minutes more, as often as it likes and even on a drained machine.
  That changes only its request, and for good. It starts no job and charges nothing, though it may
  delay any waiting job but the top one.
- It's refused just when it has 24 hours already, or would cross maintenance, or would leave the top
  job too few machines at its reserved start. All three go by requests, and the reason that's given
  is true.
- Only the visitor asks. It's proved that only one function can, but not that only the button calls
  it for that.

The page gives the first of those reasons that's true, and names the soonest such maintenance. If
the top job can start as soon on other machines, the reservation moves to those.

### Drains and maintenance

- Calling off maintenance changes no minute that has passed, and frees its machines from then on
  unless another booking has them. So the part that has passed stays on the timeline, and one that
  hasn't begun disappears.
- Maintenance over a running job's requested time is refused.

The form then offers the first half hour that's clear. Bookings may overlap, and a machine is in
maintenance until none of them covers it. A drained machine finishes its job and takes no other, and
the time that it then stands empty, outside maintenance, stays drawn for a day.

### Asking first

- A withdrawal always asks first. A drain, a boost, removing a boost or calling off maintenance asks
  just when it would start a waiting job other than the one that's being boosted, since a start
  can't be called back. Returning a machine, booking, and asking for less or more never ask.
- A change that asks is only carried out after a yes, and the question's words were made from the
  schedule that's then adopted. That those words are right is only tested. One function,
  `session.make`, is trusted to work out that schedule from the present one, and to change it in no
  other way.

Submitting a job asks nothing. A question says what would happen, in the words of the message that
would follow. It pauses the clock, which stays paused whatever the answer, and *Cancel* or Escape
changes nothing else. The second half of a double click is ignored, a second Enter chooses *Cancel*,
and a yes counts once however it's pressed. A double click or two Enters call off just one booking,
or give or remove one boost, and the focus then goes to the button's panel. On a drain switch that
asks nothing, each press counts.

### Forecasts

- A job's *likely start* is never later than its forecast.
- A job is said to be "after" just those jobs that the forecast has on any of its machines before
  it, in the order that they'd end, with the lower number first on a tie. That any maintenance in
  that time is named last is only tested.

A *forecast* supposes that no job arrives and that each uses its whole request. It isn't a promise,
but if that's what happens and nobody steps in, every job starts just when and where it's drawn. The
queue and the offers give the same forecasts. The likely start is a guess. It's the start that a job
would get if every job ended halfway through the requested time that it has left, rounded up to a
minute, unless the forecast is sooner.

A boost's preview lists every job whose forecast would be later, and then any others that would
start at once, both in the queue's present order. A boosted job has no preview. A job that's too
wide has no preview, block or offer, shows "—" for both starts, and sorts as the latest.

### The page and the simulated researchers

None of these rules is proved.

With *Forecast* on, the timeline draws each waiting job where and when it's forecast to run. For the
top job, those needn't be the machines that are held now, which the explanations name. A block shows
its job's whole number or no text at all, and the number gets its room before the gap icon does. The
draft of a booking is see-through, and may lie over part of one. A phone's queue has only the rank,
the job and why it waits, and the selected job gives both starts.

A message says what a change did to the reservation, though starting now gives none. It replaces the
one that's showing. On a wide screen it lies over the title, and keeps off the selected job's
buttons and the queue, which scrolls in its own box if it's long.

After the scripted morning, the simulated researchers submit no large job while 7 jobs wait, and
none at all while 14 do. They neither submit nor count jobs that are too wide, though a visitor may
submit one.

## How it's tested

The tests cover nearly all that isn't proved.

- **An auditor** keeps its own books through up to about six days of random events. After every
  event and minute it checks the turns, the reservation, the charges and what's remembered
  (rules/audit.tests). Its books also check who may have more time, when machines stood drained, the
  words of every wait and "sooner than promised". Which machines a job starts on has only examples.
- **Forecasts, offers and previews** have to come true when the real scheduler is run on, and each
  offer is compared with trying every request (rules/forecast.tests).
- **Twin schedulers** that differ only in how long their jobs really take have to decide, offer and
  forecast alike until that ends a job (rules/twins.tests).
- **Messages** have to name the jobs that have the reservation before and after random changes, and
  a drain has to find the jobs that it starts (consequence.tests).
- **Slips of the hand** are drawn at random in six sessions. Whatever the double clicks and repeated
  Enters, the page has to match a scheduler that's given each choice once (asking/slips.tests).
- **The simulated researchers** have to submit only jobs that fit, and the same ones however many
  too-wide jobs are waiting (simulation/simulation.tests).
- **Page tests** compare the sentences, tables and blocks with answers worked out by hand, including
  the example above. They measure the blocks' text at each zoom, in windows from 360 to 1440 pixels
  wide. They measure what a message covers at 1440 by 900, and for more time on a phone.

## Limits

- Waiting earns no rank, so a heavy lab's large job can wait for days, and far past its forecast.
- While a machine is drained, a running job can get more time up to the top job's new, later start.
  Returning the machine then doesn't give the top job its earlier start back.
- One researcher can cost another hours, by asking for more time or by taking an offer, even for a
  gap that a job further up the queue was offered too. Neither is told, since a message names only
  the top job and any that start.
- Boosting a job that's too wide has no preview, and returning a machine gives no warning. So a
  return can hand that job the reservation, and cost the top job a day.
- A short job can take the only machines that a long one could use, and leave it those that have
  maintenance soon. The long one then waits for hours where both could have started.
- On a phone, the one message lies along the bottom of the window, and covers whatever is there for
  7 seconds, or until it's dismissed.
- Two taps that are half a second or more apart count as two, so the second can answer a question.
- A script that clicks *Ask for 15 min more* several times before the page redraws gets one request,
  and an error for each of the rest. No real clicks or keys have done that.

## The code

The code is in site/src, and each claim is beside the code that it's about.

- rules/ has the scheduler, with no vars or views. The promise to the top job is claimed in
  pass.stet, scheduler.stet and scheduler/, and the other two promises in cluster.stet. Most of the
  other claims are there too, or in ranking.stet, room.stet, explain.stet and forecast.stet.
- change.stet lists what a visitor can do to the schedule, and which of those ask first.
  session.stet has the running simulation and makes those changes, and app.stet claims that it waits
  for a yes.
- clock.stet runs the simulation, and selection.stet has the selected job.
- simulation/ has the researchers, and views/ draws the page.

The page uses Stet's look, data table, tabs, dialogs, toasts, tooltips, shortcuts, range slider and
icons. It leaves out these parts:

- extra/zoomable scales a picture both ways, where the timeline should stretch only its hours.
- extra/panes fills a parent of fixed size, where these panels scroll with the page and stack on a
  phone.
- widgets/menus and widgets/combobox add nothing to a plain select for a lab or a time.

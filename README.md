# Why Is My Job Waiting

The live schedule of a simulated cluster of 16 machines. It ranks jobs by each lab's recent usage,
reserves room for the top one, slips others into the gaps, and explains every wait.

It's a web page with no server, written in Stet. Stet's pages are experimental, and this one has
only been tried in Chromium.

    stet run --watch    # serves it at http://127.0.0.1:8080, and needs Node 22.15 or later
    stet test           # some of the tests need Chromium
    stet prove
    stet release        # writes the site to site/dist

## Using it

- **See when each job would start.** The timeline draws every waiting job where and when it's
  forecast to run, until you switch *Forecast* off. The queue gives that time, and a likely start,
  which is a guess.
- **Select a waiting job** to see what keeps it off each machine, who's ahead of it, which machines
  it would get and after which jobs, and whether a shorter request would start now, or at least
  sooner. If one would, try it with the slider and take it. A running or finished job shows its
  charge.
- **Be the administrator.** Click a machine's name to drain it, and again to return it. Choose
  *Book maintenance* and drag across the schedule. Boost or withdraw the selected job. You're told
  what each does to the reservation, and beforehand which jobs a boost would delay or start.
- **Be a researcher** with *Submit a job*. Select a running job to ask for 15 minutes more.
- **Run the clock** at up to an hour a second. Selecting a job or opening a form pauses it, and `?`
  lists the keys.

Nothing is saved. Each visit begins on the same Monday morning.

## The rules

The *top job* is the waiting job that has the reservation. A job *fits* if enough machines are in
service for it. These rules are proved of the scheduler, whatever is done to it and in any order,
apart from what's in the last column. They all share three limits:

- Apart from when it asks first, the page around the scheduler is only tested: its sentences, its
  drawing, and that each button acts on the job or booking that you chose.
- A proof says nothing of a call that panics or never ends.
- The claims share a few definitions with the code, such as when a machine is free
  (`Cluster.is_free`) or held for the top job (`Reservation.blocks`). The auditor below tests those.

| Rule | Claims in site/src/rules | What isn't proved |
|-|-|-|
| A job slipped into a gap never delays the top job's reserved start. Nor does the clock, a new job, withdrawing another job, calling off maintenance or a refused booking. The top job starts by then, unless the administrator steps in some other way. | pass.stet, scheduler.stet | Returning a machine is only proved harmless if it makes room for no job that has a later boost or had the reservation earlier. Such a job takes the reservation. |
| A top job that isn't boosted, and still fits, can lose the reservation in just two ways: to a boosted job, or to one that had it earlier and fits again when a machine returns. | scheduler.stet | That the record of who had it earlier is right. |
| A boosted job that fits never waits behind a top job that has an earlier boost, or none. A job that had to give up the reservation, and fits, never waits behind an unboosted one that got it later. | scheduler.stet | That a job keeps that place until it starts, and earns none by holding the reservation while boosted. |
| A drain that starts no job can be taken back. If returning the machine is the next thing that happens, the same job has the reservation, for the same start. | scheduler.stet | |
| A withdrawal always asks first. A drain, a boost, removing a boost or calling off maintenance asks just when it would start a waiting job, other than the one that's being boosted. If it asks, it's only carried out after a yes, and the question's words were made from the schedule that's then adopted. | ../decision.stet, ../consequence.stet, ../app.stet | That those words are right, that the clock stands still meanwhile, and that no slip of the hand counts as a yes. One function, `session.decide`, is trusted to work out that schedule from the present one, and to change it in no other way. |
| No machine runs two jobs. | cluster.stet | |
| No running job's requested time crosses maintenance on its machines. A job ends just when its work is done or its request runs out. | cluster.stet | |
| Each lab's total charge is exactly its jobs' machines times the minutes that they've run, and its recent usage is the part of that in the last 24 hours. | cluster.stet | The charge that's shown for a single job. |
| Finished jobs and past maintenance are forgotten after exactly 24 hours. | cluster.stet | |
| Calling off maintenance changes no minute that has passed, and frees its machines from then on unless another booking has them. | scheduler.stet | |
| No job is lost or starts twice. Unless it's withdrawn, it's waiting in one place or has started once. | scheduler.stet | That each job keeps its lab, its number of machines and its request. |
| No job waits while there's a gap that would hold it, or would if the top job reserved other machines. | scheduler.stet | Which machines a job starts on, and that a waiting job starts in the end. |
| Jobs are ranked in this order: the top job, boosted jobs, any that had to give up the reservation (earliest first), and then by recent usage and age. When the scheduler starts jobs, none loses its turn to one behind it. A job that takes an offer to start now needs no turn. | ranking.stet, pass.stet, scheduler.stet | That boosting a job really marks it as boosted, and that the latest boost counts most. |
| The reservation is always for the earliest minute that has room for the top job, if running jobs use their whole requests. | room.stet, scheduler.stet | |
| A waiting job's reason is true. So are the count of idle machines, and what keeps the job off each machine, and from or until when. | explain.stet | The other numbers in the explanation. |
| A waiting job is offered the longest shorter request that has room now, if there is one. Anything less has room too, and taking it starts the job. | explain.stet, scheduler.stet | That it gets the machines that were shown. |
| Asking for less never delays the top job's reserved start, whichever job asks, though it may delay other jobs. If the job goes on waiting, only its request has changed. | scheduler.stet | |
| Asking for more adds 15 minutes to a running job's request, and changes nothing else about it. It starts no job, charges nothing, and keeps the top job's reserved start, though it may delay other waiting jobs. Only the visitor asks. | scheduler.stet, ../app.stet | Only one function may ask, but it isn't proved that only the button calls it. |
| A running job is refused more time just when it has 24 hours, or would cross maintenance, or would leave the top job too few machines at its reserved start. The reason that's given is true. All three go by requests, and not by how long any job really takes. | scheduler.stet | Which reason is given when several are true. |
| A sooner start is only offered for a shorter request whose forecast is earlier, and the offer's two times are the forecasts with and without it. | forecast.stet | That it's the longest such request, and that there's an offer whenever one would help. That those forecasts are right, and agree with the queue's, which are worked out separately. |
| A job's likely start is never later than its forecast. | forecast.stet | That it's the start which halving each job's time would give, if that's sooner. It's still only a guess. |
| A waiting job is said to be "after" just those jobs that the forecast has on any of its machines before it, in the order that they'd end. | forecast.stet | Whether maintenance is named. |
| How long a job really takes is only looked up to end the job, or to tell the visitor. A forecast or a likely start first replaces it with a guess that's made from the request. | ../app.stet, forecast.stet, scheduler.stet | That it changes no decision, since code could still learn of it by comparing jobs, or by running a copy ahead. |

No rule relies on a check at run time. These tests cover nearly all of the last column, and the rest
of the page:

- **An auditor** with its own books watches random jobs, offers, shorter and longer requests,
  drains, bookings, boosts and withdrawals, in runs of up to about six days. After every event and
  minute it checks each job's turn, the reservation, the charges and what's remembered. Its books
  also say who may have more time, and when each machine stood drained (rules/audit.tests). Which
  machines a job starts on has only examples (rules/room.tests).
- **The words of a wait** are compared with those books: the reason, its numbers, each machine's
  state, the offer and who's ahead (views/wording.tests).
- **What the administrator is told** has to name the job that had the reservation and the one that
  has it now, after random changes, and a drain's preview has to find the jobs that it starts
  (consequence.tests).
- **Slips of the hand.** In six drawn sessions, the page gets drains, boosts and their removal,
  callings off and withdrawals by a click, a double click or Enter twice, and its questions get a
  yes, *Cancel* or Escape. It has to match a scheduler that's given each choice just once, with one
  message at most, in the question's words. Each question's yes is also pressed twice (slips.tests).
- **"Sooner" or "later than promised"** is compared with the first start that those books saw
  reserved, for every job (views/receipt.tests).
- **The simulated researchers** have to submit only jobs that fit, and the same ones however many
  too-wide jobs are waiting (simulation/simulation.tests).
- **Twin schedulers** that differ only in how long their jobs really take have to give the same
  starts, reservation, offers, limits on more time, forecasts, likely starts and previews of a boost
  until that ends a job (rules/twins.tests).
- **That forecasts come true** is tested, and not proved. A forecast runs a copy of the scheduler,
  and skips the minutes in which nothing ends. When no job arrives and none ends early, the real one
  has to start every job at that minute and on those machines. It also has to do what an offer or a
  boost's preview said, and each offer is compared with trying every request (rules/forecast.tests).
- **All that the page draws** is only tested. Page tests read back its sentences, tables and blocks,
  and compare them with answers worked out by hand. They measure that no job's number is cut short
  and that no block has text without it, at each zoom and in windows from 360 to 1440 pixels wide.
  At 1440 by 900, and for more time on a phone, they measure what a message covers.

## Smaller rules

- Recent usage is a lab's machine-minutes in the last 24 hours. The older job wins a tie.
- The top job keeps its place when usage shifts, since otherwise a gap job from its own lab could
  delay it by lowering its rank. Only the administrator can delay it.
- Requests are in quarters of an hour, up to 24 hours. A job that reaches the end of its request
  is cut off, and is charged for that time.
- The scheduler never goes by how long a job really takes. The page shows that beside an offer, and
  for a running job, so that you can tell whether the request is enough.
- A running job may ask for 15 minutes more as often as it likes, even on a drained machine. That
  changes its request for good, and nothing else about it. Its lab still pays for the minutes that
  it runs. The simulated researchers never ask.
- It can't have more if it has 24 hours already, if that would cross maintenance on one of its
  machines, or if the top job would then have no room at its reserved start. The page gives the
  first of those reasons that's true, and names the soonest such maintenance.
- If the top job can start as soon on other machines, the running job gets its time and the
  reservation moves to those. More time may delay any other waiting job.
- A reservation names its machines: those that are busy now, and then those with the soonest
  maintenance. Other jobs may run past its start on the rest.
- A short job takes reserved machines first, and then the lowest numbers, even if that leaves the
  next job those that have maintenance soon.
- Taking an offer to start now needs no turn, so it can use up the gap that a job further up the
  queue was offered too. Only the top job is protected.
- The latest boost goes first, and takes the reservation.
- A job that has had to give up the reservation takes it back as soon as it fits, for the earliest
  start that has room, unless a boosted job has it. The job that loses it has then given it up too.
  Such jobs rank in the order that they first gave it up. One that only had it by a boost has no
  such place.
- "Sooner than promised" and "later than promised" are measured from the first start that was ever
  reserved for the job, even if it lost the reservation in between, or only had it by a boost.
- A drained machine finishes its job and takes no other. A job that needs more machines than are in
  service is passed over, even if it's boosted. If it has the latest boost, it takes the reservation
  from the top job once enough return.
- A start can't be called back. So a drain, removing a boost or calling off maintenance asks first
  if it would start any job, and a boost asks if it would start any but the boosted one. A
  withdrawal always asks. Returning a machine, booking, submitting, taking an offer and asking for
  more ask nothing.
- A question says what would happen to the schedule, in the words of the message that would follow.
  It pauses the clock, which stays paused whatever the answer. *Cancel* or Escape changes nothing
  else. The second half of a double click is ignored, and a second Enter chooses *Cancel*. A yes
  counts once, however it's pressed.
- A double click, or Enter twice, calls off one booking, or gives or removes one boost. The focus
  then goes to the button's panel. On a drain switch that asks nothing, each press counts.
- Maintenance over a running job's requested time is refused, and the form offers the first half
  hour that's clear.
- Maintenance that's called off while under way ends at that minute, and the part that has passed
  stays on the timeline. Called off at or before its first minute, it disappears.
- Bookings may overlap. A machine is said to be in maintenance until none of them covers it.
- A forecast supposes that no job arrives and that each uses its whole request. It isn't a promise.
  But if that's what happens, and nobody steps in, every job starts just when and where it's drawn.
- With *Forecast* on, the reservation is drawn on the machines that the top job is forecast to get,
  which needn't be those that are held for it now. The explanations name the ones that are held.
- The likely start is a guess. It supposes that every job, running or waiting, ends halfway through
  the requested time that it has left, rounded up to a minute. It's never later than the forecast.
- A job that's too wide for what's in service has no block, no offer and no preview of a boost. It
  shows "—" for both starts, and sorts as the latest.
- A job is "after" those that are running or forecast on any of its machines before its start, in
  the order that they'd end, lower number first on a tie, and then any maintenance in that time.
- If no shorter request would start now, a job is offered the longest one that has an earlier
  forecast. Taking it changes the request for good, and the job keeps its number, rank, boost and
  first promise. That never delays the top job's reserved start, but may delay other jobs.
- A boost's preview lists every job whose forecast would be later, and then any others that would
  start at once, both in the queue's present order. A job that's already boosted has none.
- A job's block on the timeline shows its whole number or no text at all. The number gets its room
  before the gap icon does. The draft of a booking is see-through, and may lie over part of one.
- The time that a machine stood drained, with no job or maintenance, stays drawn for a day.
- A new message replaces the one that's showing. On a wide screen it lies over the page's title, and
  keeps off the queue and the selected job's buttons. For that, a long queue scrolls in its own box.
- A phone's queue has only the rank, the job and why it waits. The selected job gives both starts.
- Finished jobs are listed for a day, and their charges stay.
- After the scripted morning, the simulated researchers submit no large job while 7 jobs wait, and
  none at all while 14 do. They submit no job that needs more machines than are in service, and
  don't count such jobs in the queue. A visitor may still submit one.

## Limits

- Waiting earns no rank, so a heavy lab's large job can wait for days, and far past its forecast.
- While a machine is drained, a running job can get more time up to the top job's new, later start.
  Returning the machine then doesn't give the top job its earlier start back.
- One researcher can cost another hours, by asking for more time or by taking an offer, and neither
  is told. The message names only the top job and any that start.
- Boosting a job that's too wide has no preview, and returning a machine gives no warning. So a
  return can hand that job the reservation, and cost the top job a day.
- A short job can take the only machines that a long one could use, which then waits for hours where
  both could have started.
- On a phone, the one message lies along the bottom of the window, and covers whatever is there for
  7 seconds, or until it's dismissed.
- Two taps that are half a second or more apart count as two, so the second can answer a question.
- A script that clicks *Ask for 15 min more* several times before the page redraws gets one request,
  and an error for each of the rest. No real clicks or keys have done that.

## The code

In site/src, rules/ has the scheduler, with no vars or views. simulation/ has the researchers,
decision.stet says which changes ask first, session.stet has the running simulation, and views/ draws
it.

The page uses Stet's look, data table, tabs, dialogs, toasts, tooltips, shortcuts, range slider and
icons. It leaves out these parts:

- extra/zoomable scales a picture both ways, where the timeline should stretch only its hours.
- extra/panes fills a parent of fixed size, where these panels scroll with the page and stack on a
  phone.
- widgets/menus and widgets/combobox add nothing to a plain select for a lab or a time.

# Reviews

## 2027-01-08, at 6a83bbe

One bug. I read the rules, their claims and the views, and tried the built page in Chromium:

- 30 random sessions of 500 steps, each over about five simulated days, with jobs, offers, longer
  requests, drains, bookings, boosts and withdrawals. Going only by what the page shows, no blocks
  overlapped, only the administrator delayed the top job, every offer and preview matched what
  followed, and the first day's charges (until 16:00) matched the blocks. Nothing panicked.
- Double clicks on the buttons that change the schedule, most at four window sizes, and repeated
  presses for more time at eight. Keys inside forms, odd job names, and starting over with the
  booking form open or on a later page of the queue.
- 150 extra waiting jobs, where each click that I timed took under 0.1 s and the clock kept up at
  1 h/s. And 100 s at 1 h/s with nobody stepping in.

Each case below begins on the page as it opens, paused on Monday at 09:00.

### Bug: a double click on "Call off" also calls off the next booking

1. Choose *Book maintenance*, drag over B4–B6 from 10:00 to 12:00, and book it.
2. Submit a job of 3 machines for 2 h. It's #114, and waits for that maintenance.
3. Choose *Book maintenance* again. It lists B7–B8 from 12:00 to 15:00, and then B4–B6.
4. Double-click "Call off" beside B7–B8.

**The right answer:** only B7–B8 is called off, as with one click. B4–B6 stays booked, and #114
waits. The administrator never chose that booking, and a start can't be called back. A double click
on an offer already takes only one.

**What it did:** both were called off: "Maintenance on B4–B6 is canceled. #114 starts now." #114
then has B4–B6 until 11:00, so the lost maintenance can't be booked again for its time.

Pressing Enter twice on the button calls off two bookings too. The shortest way to see it is to book
the form's own suggestion, reopen the form, and double-click the first "Call off", which leaves no
booking at any of the four window sizes.

### For the owner to decide

None of these breaks a rule in README.md, but each could hurt a user.

- **A boost can start another job for good, and its preview doesn't say so.** #113's says "A boost
  would start it at 13:40, and delay #107 and #112." The boost also starts #110 at once. Remove it
  in the same minute, and #107 is reserved for 15:00, not 13:40. A drain that would start a job
  asks first, and a booking's preview names it. Should a boost do either?
- **While a machine is drained, a gap job can take the top job's time.** Drain B3, which moves #107
  from 13:40 to 15:00. Ask for more for #108 twelve times, until 15:15, and return B3: "#107 keeps
  its reservation for 15:00." Without those requests, the return gives back 13:40. Should more time
  stop at the top job's first promise?
- **One researcher can cost another hours, and neither is told.** In the ticket's case 5, 15 minutes
  more for #108 moves #112 from 12:15 to 21:40, and the message names only #107. Likewise, taking
  #110's offer to start now ends the offer to #111, which ranks above it.
- **Waiting earns no rank.** A job from Climate for 16 machines and 1 h, submitted at 09:00, is
  forecast to wait under 17 h. In six runs it waited from 19 to 34 h.
- **On a phone, messages can cover "Ask for 15 min more".** At 390 by 800, select #108 on the
  timeline and press five times, 0.6 s apart. The last two land on a message, so it has until 13:00,
  not 13:30.

## 2027-01-08, at 4c03df5

No new bug. The code hasn't changed since the review above, and its double click on "Call off" still
calls off two bookings. I tried the built page in Chromium, where that review hadn't:

- 12 random sessions of 600 steps, each over seven to nine simulated days. Each lab's charge, its
  last 24 hours and its fair share always matched a ledger that I kept from the *Started* list. Some
  2,800 explanations agreed with the queue and the timeline on rank, who's ahead, starts and
  machines. On the sooner offers whose sliders I stepped through, just the offered requests helped.
- 22 simulated days at 1 h/s, with no panic, slowing or growth in memory.
- Sorting the queue by each column, job numbers past #1000, a list that shrinks under its second
  page, and what a click on each cell would hit, in windows from 320 to 1440 pixels wide.
- Draining all 16 machines for 30 hours, and returning them. Leaving the booking form open for ten
  simulated hours, and dragging a booking off the timeline, by touch, and over 32 hours.
- Rapid clicks for more time on a slowed processor, paused and with the clock running. Double taps
  on jobs at three phone and tablet sizes. Shortcuts after the focused button has gone, and in a
  dialog. What three messages cover at eight window sizes, and dark mode.

### For the owner to decide

None of these breaks a rule in README.md. Each begins on the page as it opens, paused on Monday at
09:00.

- **Returning a machine can cost the top job a day, with no warning.** Drain B8, submit a job of 16
  machines for 24 h, and boost it. It has no preview, and the message says "#107 keeps its
  reservation for 13:40." Return B8: #107 loses the reservation, and is forecast for Tue 15:00.
  Should a too-wide job's boost, or the return, say so beforehand?
- **"Call off" can start a job for good, with no preview or question.** Call off B7–B8 with one
  click. #110 starts there and has until 17:00, so the maintenance can't be booked again for 12:00.
  A drain that would start a job asks first.
- **"Withdraw" takes one click, and can't be undone.** It drops even the top job, #107, without
  asking. A job that's submitted again has a new number and no reservation.
- **A short job can take the only machines that a long one could use.** Withdraw #112, #113, #110,
  #111 and #107. Submit 2 machines for 3 h, which gets B4–B5, though B7–B8 are free for just that
  long. Then submit 3 machines for 8 h. It's reserved for 12:00, where it could have started at once
  on B4–B6.

### For whoever next changes the page

Calling `click()` on "Ask for 15 min more" three times in one script, before the page redraws,
grants one request and throws two uncaught errors. No real clicks or keys that I tried did that, so
I don't count it as a bug.

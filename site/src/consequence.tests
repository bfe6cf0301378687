import random
import ./rules/audit { watch_with }
import ./rules/events { Pace, apply, random_act }
import ./rules/helpers { pass_time }

test "whatever changes, she's told of every job that has the reservation before or after" (
  seed: u32,
  pace: Pace,
) {
  set_time_limit(120s)
  var rng = random.new(seed), scheduler = Scheduler()
  for id in 0..40 {
    before = copy scheduler
    apply(edit scheduler, random_act(before, edit rng, pace, id))
    told = consequences(before, scheduler)
    if before.reserved is some(held) { expect told.any(sentence => names(sentence, held.job.id)) }
    if scheduler.reserved is some(top) {
      ending = " {moment(top.start, scheduler.cluster.now)}."
      expect told.count(sentence => names(sentence, top.job.id) and sentence.ends_with(ending)) == 1
    }

    pass_time(edit scheduler, pace.draw(edit rng, 0, pace.pause))
  }
}

fn names(sentence: Str, id: Int) -> Bool {
  sentence.contains("#{id} ") or sentence.contains("#{id}'")
}

test "a drain is found to start just the jobs that it does, which decides whether it asks" (
  seed: u32,
  pace: Pace,
) {
  set_time_limit(120s)
  var rng = random.new(seed)
  _ = watch_with(seed, pace, (scheduler, _) => {
    var drained = copy scheduler
    drained.set_drained(rng.below(16), true)
    expect started_jobs(scheduler, drained).map(job => job.id).sorted()
      == drained.cluster.running[scheduler.cluster.running.size..].map(run => run.job.id).sorted()
  })
}

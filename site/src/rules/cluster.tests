import ./helpers { job, maintenance, start_on }

fn pass(edit cluster: Cluster, count: Int) {
  for _ in 0..count { _ = cluster.tick() }
}

test "a job holds its machines for its request, and gives them back once its work is done" {
  var cluster = Cluster()
  start_on(edit cluster, job(1, 2, 2, needed: 50), [0, 1])
  expect not cluster.is_free(1, Span { from: 119, to: 180 })
  expect cluster.is_free(1, Span { from: 120, to: 180 })
  pass(edit cluster, 48)
  expect not cluster.tick()
  expect cluster.tick()
  expect cluster.is_free(1, Span { from: 50, to: 180 })
  expect not cluster.finished[0].was_cut_off()
}

test "a job that needs more than it asked for is cut off" {
  var cluster = Cluster()
  start_on(edit cluster, job(1, 1, 1, needed: 61), [0])
  pass(edit cluster, 60)
  expect cluster.running.is_empty() and cluster.finished[0].was_cut_off()
}

test "maintenance can begin when a job's request ends, and no sooner" {
  var cluster = Cluster()
  start_on(edit cluster, job(1, 1, 2, needed: 5), [3])
  expect not cluster.book(maintenance(0, 3, 119, 180))
  expect cluster.book(maintenance(0, 3, 120, 180))
  expect cluster.book(maintenance(4, 7, 0, 60))
  expect cluster.is_free(0, Span { from: 0, to: 120 })
  expect not cluster.is_free(0, Span { from: 0, to: 121 })
}

test "a drained machine keeps its job, and is never free" {
  var cluster = Cluster()
  start_on(edit cluster, job(1, 1, 1), [0])
  cluster.set_drained(0, true)
  expect cluster.run_on(0)?.job.id == 1
  expect not cluster.is_free(0, Span { from: 600, to: 660 })
}

test "a lab is charged for the minutes that it used, and not those that it asked for" {
  var cluster = Cluster()
  start_on(edit cluster, job(1, 3, 8, lab: :genomics, needed: 50), [0, 1, 2])
  start_on(edit cluster, job(2, 1, 1, lab: :climate, needed: 500), [3])
  pass(edit cluster, 20)
  expect cluster.charged(:genomics) == 60 and cluster.charged(:climate) == 20
  pass(edit cluster, 200)
  expect cluster.charged(:genomics) == 150 and cluster.charged(:climate) == 60
  expect cluster.charged(:astronomy) == 0
}

test "usage stops being recent after a day, a minute at a time, and stays charged" {
  var cluster = Cluster()
  start_on(edit cluster, job(1, 2, 1), [0, 1])
  pass(edit cluster, day)
  expect cluster.recent_usage(:climate) == 120
  pass(edit cluster, 59)
  expect cluster.recent_usage(:climate) == 2
  pass(edit cluster, 2)
  expect cluster.recent_usage(:climate) == 0 and cluster.charged(:climate) == 120
}

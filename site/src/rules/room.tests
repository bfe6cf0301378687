import ./helpers { job, maintenance, start_on }

// B1 to B4 are taken until 02:00, and B5 to B8 until 05:00.
fn half_full() -> Cluster {
  var cluster = Cluster()
  start_on(edit cluster, job(1, 4, 2), [8, 9, 10, 11])
  start_on(edit cluster, job(2, 4, 5), [12, 13, 14, 15])
  cluster
}

test "a job can start once enough requests have run out" {
  expect earliest_start(half_full(), job(3, 8, 1)) == 0
  expect earliest_start(half_full(), job(3, 12, 1)) == 120
  expect earliest_start(half_full(), job(3, 13, 1)) == 300
}

test "a job that would cross maintenance waits until that's over" {
  var cluster = half_full()
  expect cluster.book(maintenance(0, 7, 180, 240))
  expect earliest_start(cluster, job(3, 12, 1)) == 120
  expect earliest_start(cluster, job(3, 12, 2)) == 240
}

test "a job has no start if too many machines are drained" {
  var cluster = half_full()
  cluster.set_drained(0, true)
  expect earliest_start(cluster, job(3, 15, 1)) == 300
  expect earliest_start(cluster, job(3, 16, 1)) is none
}

test "a short job goes on the reserved machines, and a long one on those left over" {
  cluster = half_full()
  reserved = reserve(cluster, job(3, 10, 1), 120)
  expect reserved.machines.sorted() == [0, 1, 2, 3, 4, 5, 8, 9, 10, 11]
  expect place_in_gap(cluster, reserved, job(4, 2, 2)) == some([0, 1])
  expect place_in_gap(cluster, reserved, job(4, 2, 3)) == some([6, 7])
  expect place_in_gap(cluster, reserved, job(4, 3, 3)) is none
}

part of scheduler

proof fn removal_leaves_the_rest(queue: [Job], gone: Int) {
  claim every id: Int {
    queue.filter(job => job.id != gone).count(job => job.id == id)
      == if id == gone { 0 } else { queue.count(job => job.id == id) }
  }

  if queue.size > 0 { removal_leaves_the_rest(queue[..queue.size - 1], gone) }
}

proof fn same_ids_count_alike(a: [Job], b: [Job]) {
  require a.size == b.size and every at in 0..a.size { a[at].id == b[at].id }
  claim every id: Int { a.count(job => job.id == id) == b.count(job => job.id == id) }

  if a.size > 0 { same_ids_count_alike(a[..a.size - 1], b[..b.size - 1]) }
}

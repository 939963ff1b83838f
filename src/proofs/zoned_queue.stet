// Why comparing each zone with the next finds the oldest request in all the later ones.
part of zoned_queue

spec fn is_up_to_date_but_for(oldest: [Oldest?], queues: [Queue], stale: Int) -> Bool {
  oldest.size == queues.size + 1 and oldest[queues.size] is none and every zone, queue in queues {
    zone == stale or oldest[zone] == older_of(queue.oldest, oldest[zone + 1])
  }
}

proof fn oldest_is_right(zoned: ZonedQueue, zone: Size) {
  require zone < zoned.starts.size
  decreases zoned.starts.size - zone
  claim is_oldest(zoned.oldest[zone], zoned.by_row, zoned.starts[zone])

  if zone < zoned.queues.size {
    oldest_is_right(zoned, zone + 1)
    queue.oldest_is_first(zoned.queues[zone])
  }
}

part of carrying

spec fn is_index(sent: [Occurrence], positions: Map<Id?, List<Size>>) -> Bool {
  opaque

  every id: Id? {
    (positions.get(id) else []) == range_list(0, sent.size).filter(at => sent[at].field == id)
  }
}

proof fn sources_at_first(task: Task, positions: Map<Id?, List<Size>>, id: Id, context: [Int]) {
  require is_index(task.sent, positions)
  claim task.sources(id, context[..0]) == (positions.get(id) else [])
  claim positions.has(id) or task.sources(id, context).is_empty()
}

// Those in earlier repeats than a place come first, and those in later ones last.
proof fn sources_are_partitioned(task: Task, id: Id, context: [Int], place: [documents.Step]) {
  require are_in_order(task.sent)

  spec run = task.sources(id, context)
  claim every later in 0..run.size {
    every earlier in 0..later {
      (first, second) = (task.sent[run[earlier]].place, task.sent[run[later]].place)
      (documents.is_earlier(first, place) or not documents.is_earlier(second, place))
        and (documents.is_earlier(place, second) or not documents.is_earlier(place, first))
    }
  } by {
    unfold task.sources(id, context)
    earlier_is_an_order(task.sent[run[earlier]].place, task.sent[run[later]].place, place)
  }
}

proof fn earlier_is_an_order(
  first: [documents.Step],
  second: [documents.Step],
  third: [documents.Step],
) {
  claim if documents.is_earlier(first, second) and documents.is_earlier(second, third) {
    documents.is_earlier(first, third)
  }
}

proof fn sources_narrow(task: Task, id: Id, context: [Int], bound: Int, start: Int, end: Int) {
  spec run = task.sources(id, context)

  require 0 <= start <= run.size, 0 <= end <= run.size
  require every at in 0..run.size { task.go_together(run[at], bound) == (start <= at < end) }

  claim if start <= end { task.sources(id, context + [bound]) == run[start..end] }

  unfold task.sources(id, context)
  unfold task.sources(id, context + [bound])
  filters_in_turn(task, id, context, bound, range_list(0, task.sent.size))

  // The filter keeps the middle of the run, and nothing on either side of it.
  if start <= end {
    filter_none(run[..start], at => task.go_together(at, bound))
    filter_all(run[start..end], at => task.go_together(at, bound))
    filter_none(run[end..], at => task.go_together(at, bound))
  }
}

proof fn filters_in_turn(task: Task, id: Id, context: [Int], bound: Int, all: [Int]) {
  claim all.filter(at => task.is_source(at, id, context + [bound]))
    == all.filter(at => task.is_source(at, id, context)).filter(at => task.go_together(at, bound))

  if all.last() is some(last) {
    filters_in_turn(task, id, context, bound, all[..all.size - 1])
  }
}

// Why the plans are judged in the order that they're carried out, and the months stay in theirs.

part of outlooks

pub proof fn stay_in_order(changes: [Change]) {
  require rulebook.are_by_date(changes)

  claim rulebook.by_date(changes) == changes

  if changes.size > 0 { stay_in_order(changes[..changes.size - 1]) }
}

pub proof fn split_at_today(changes: [Change], today: Date) {
  require rulebook.are_by_date(changes)

  claim changes.filter(each => each.date <= today) + changes.filter(each => each.date > today)
    == changes

  if changes.size > 0 { split_at_today(changes[..changes.size - 1], today) }
}

pub spec fn begin_in_order(meters: [MeterTotal]) -> Bool {
  every i in 1..meters.size { meters[i - 1].from < meters[i].from }
}

pub proof fn lined_up_alike(lined_up: [MeterTotal], meters: [MeterTotal]) {
  require is_permutation(lined_up, meters) and periods.are_consecutive(lined_up)
  require begin_in_order(meters)

  claim lined_up == meters

  prove begin_in_order(lined_up)

  permutation_sorted(lined_up, meters, (a, b) => a.from < b.from)
}

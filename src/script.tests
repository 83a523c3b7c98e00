import ./helpers { expect_change_after_copy, expect_full_talk, expect_sense }

test "every remark makes sense when it's said" (size: TableSize, seed: u64) {
  expect_sense(invent(size, seed))
}

test "copies of copies can add up to five changes" {
  expect_sense(invent(8, 743573))
  expect invent(8, 743573).orders.any(order => order.changes.size == 5)
}

test "everyone orders, and the talk grows with the table" (size: TableSize, seed: u64) {
  expect_full_talk(invent(size, seed), size)
}

test "every table has a change of mind after a copy" (size: TableSize, seed: u64) {
  expect_change_after_copy(invent(size, seed))
}

test "nobody ever has food that they said they can't eat" {
  size = each(2..=8)
  for seed in 0..500 {
    var so_far = Talk.new(size), needs = List<(Seat, Change)>()
    for remark in invent(size, u64(seed)).remarks {
      so_far.hear(remark)
      if remark.request.dietary_need() is some(need) { needs.push((remark.seat, need)) }
      for (seat, need) in needs {
        expect so_far.orders[seat] == Order {} or so_far.orders[seat].changes.has(need)
      }
    }
  }
}

test "even the smallest tables make every kind of request" {
  requests = List
    .filled_by(100, seed => invent(2, u64(seed)).remarks)
    .flat_map(remarks => { remarks.map(remark => remark.request) })

  expect requests.any(request => request is :same_as(_, none))
  expect requests.any(request => request is :same_as(_, some(:add(:no_peanuts))))
  expect requests.any(request => request is :same_as(_, some(:drop(_))))
  expect requests.any(request => request is :amend(:add(_)))
  expect requests.any(request => request is :amend(:drop(_)))
  expect requests.any(request => request is :switch_to(_))
  expect requests.has(:cancel)
}

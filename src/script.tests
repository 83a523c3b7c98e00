fn expect_sense(size: TableSize, seed: u64) {
  var so_far = Talk.new(size)
  for remark in invent(size, seed).remarks {
    before = copy so_far.orders
    so_far.hear(remark)
    expect so_far.orders != before
    expect so_far.orders.any(order => order.dish is not none)

    // Only a copier's own dietary need takes an order past three changes.
    basis = if remark.request is :same_as(source, _) { source } else { remark.seat }
    if so_far.orders[remark.seat].changes.size > max(before[basis].changes.size, 3) {
      need = remark.request.dietary_need()
      own = so_far.remarks.filter(said => said.seat == remark.seat)
      expect remark.request is :same_as(_, _) and need is not none
      expect own.count(said => said.request.dietary_need() == need) > 1
    }

    match remark.request {
      :order(_, _) => {}
      :same_as(source, tweak) => {
        expect source != remark.seat and before[source].dish is not none
        expect (tweak is none) == (so_far.orders[remark.seat] == before[source])
      }
      :amend(_) | :switch_to(_) | :cancel => expect before[remark.seat].dish is not none
    }
  }
}

test "every remark makes sense when it's said" (size: TableSize, seed: u64) {
  expect_sense(size, seed)
}

test "copies of copies can add up to five changes" {
  expect_sense(8, 743573)
  expect invent(8, 743573).orders.any(order => order.changes.size == 5)
}

test "everyone orders, and the talk grows with the table" (size: TableSize, seed: u64) {
  remarks = invent(size, seed).remarks
  for seat in 0..size { expect remarks.any(remark => remark.seat == seat) }
  expect remarks.size == size + size / 2 + 1
}

test "every table has a change of mind after a copy" (size: TableSize, seed: u64) {
  var earlier = copy invent(size, seed).remarks
  last = earlier.pop() else panic("nobody spoke")
  expect earlier.any(remark => {
    remark.request is :same_as(source, _) and (last.seat == source or last.seat == remark.seat)
  })
}

test "nobody ever has food that they said they can't eat" {
  size = each(2..=8)
  for seed in 0..500 {
    var so_far = Talk.new(size), needs = List<(Seat, Change)>()
    for remark in invent(size, u64(seed)).remarks {
      so_far.hear(remark)
      if remark.request.dietary_need() is some(need) { needs.push((remark.seat, need)) }
      for (seat, need) in needs {
        expect so_far.orders[seat] == Order {} or so_far.orders[seat].changes.has(need)
      }
    }
  }
}

test "even the smallest tables make every kind of request" {
  requests = List
    .filled_by(100, seed => invent(2, u64(seed)).remarks)
    .flat_map(remarks => { remarks.map(remark => remark.request) })

  expect requests.any(request => request is :same_as(_, none))
  expect requests.any(request => request is :same_as(_, some(:add(:no_peanuts))))
  expect requests.any(request => request is :same_as(_, some(:drop(_))))
  expect requests.any(request => request is :amend(:add(_)))
  expect requests.any(request => request is :amend(:drop(_)))
  expect requests.any(request => request is :switch_to(_))
  expect requests.has(:cancel)
}

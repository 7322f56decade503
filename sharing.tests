fn share_among_new(sizes: [Size], allowance: Size) -> List<Size> {
  share(sizes.map(fresh => Request { held: 0, fresh }), allowance, 0).grants
}

test share_among_new {
  [], 100            => []
  [40, 40], 0        => [0, 0]
  [40, 40, 40], 80   => [40, 40, 0]
  [80, 80, 40], 120  => [80, 0, 40]
  [200, 40, 40], 100 => [0, 40, 40]
}

test "once the work passes the limit, the room stays with those that have it" {
  (work_limit, grants, work) = each((9, [48, 0, 48, 0], 10), (10, [48, 48, 0, 0], 20))
  requests = [0, 0, 48, 48].map(held => Request { held, fresh: 48, work: 10 })
  shares = share(requests, 96, work_limit)
  expect shares.grants == grants[..] and shares.other_work == work
}

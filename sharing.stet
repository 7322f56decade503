// The policy for sharing out the allowance. It knows only of sizes, pins and work.

// This counts the layers and entries that are read to build tables. It's never negative, so a total
// that has passed a limit stays past it.
pub type Work = Int where it >= 0

pub data Request {
  // The bytes of the table that a layer has, which are 0 if it has none.
  held: Size,
  // The bytes of a new one.
  fresh: Size,
  // The work of building a new one, if that has been measured.
  work: Work = 0,
  is_pinned: Bool = false,
}

// A table that exists is good enough, unless it's over a quarter larger than a new one would be.
// Otherwise, removing one key from a region could have all its offices' tables rebuilt.
pub fn Request.is_met(self) -> Bool { 0 < @held <= @fresh + @fresh / 4 }

// Whether it needs a table, and has no pin to get it one.
pub fn Request.is_waiting(self) -> Bool { @held == 0 and @fresh > 0 and not @is_pinned }

// Returns the most that a layer can be granted.
pub fn Request.due(self) -> Size {
  if @held > 0 { @held } else { @fresh }
}

pub spec fn due_to_pinned(requests: [Request]) -> Int {
  requests.sum(request => if request.is_pinned { request.due() } else { 0 })
}

// Whether the allowance is too small for all that's due to the pinned layers.
fn are_pins_crowded(requests: [Request], allowance: Size) -> Bool {
  claim result == (due_to_pinned(requests) > allowance)

  var left = allowance
  for request in requests {
    if not request.is_pinned { continue }
    if request.due() > left { return true }
    left -= request.due()
  }

  false
}

// The bytes that each layer is granted, and the work of building the tables that are new.
pub data Shares { grants: List<Size>, pinned_work: Work, other_work: Work }

// Shares an allowance among layers, which are listed in order of precedence. Each keeps its table,
// gets a new one, or goes without. Once the work for those that aren't pinned passes the limit,
// the room stays with those that have it. But pinned layers still get new tables, and so does the
// first waiting layer that fits.
pub fn share(requests: [Request], allowance: Size, work_limit: Int?) -> Shares {
  spec grants = result.grants
  spec had_time = is_within_limit(result.other_work, work_limit)
  spec was_crowded = due_to_pinned(requests) > allowance
  claim grants.size == requests.size and grants.sum() <= allowance

  // Only the tables ahead of it can keep one out.
  claim every at, request in requests {
    request.is_fair(grants[at], allowance - grants[..at].sum(), had_time, was_crowded)
  }

  // One that's refused wouldn't fit in what's left over.
  claim every at, request in requests {
    grants[at] > 0 or request.is_fair(0, allowance - grants.sum(), had_time, was_crowded)
  }

  // However little time there is, a waiting layer is served unless none fits.
  claim (any at, request in requests { request.is_waiting() and grants[at] > 0 })
    or every request in requests {
      if request.is_waiting() { request.fresh > allowance - grants.sum() }
    }

  is_crowded = are_pins_crowded(requests, allowance)
  var granted = List<Size>(), left = allowance, has_served_waiting = false
  var pinned_work: Work = 0, other_work: Work = 0
  for rank, request in requests {
    invariant left >= 0 and left == allowance - granted.sum()
    invariant if has_served_waiting {
      any at, grant in granted { requests[at].is_waiting() and grant > 0 }
    } else {
      every at in 0..rank {
        if requests[at].is_waiting() { requests[at].fresh > left }
      }
    }

    // The spare room in one pinned layer's table mustn't cost another its table.
    must_shrink = is_crowded and request.is_pinned and request.held > request.fresh
    can_keep = request.held <= left and not must_shrink
    is_urgent = request.is_pinned or (request.is_waiting() and not has_served_waiting)
    is_out_of_time = work_limit is some(limit) and other_work > limit
    can_build = request.fresh <= left and (is_urgent or not is_out_of_time)
    var grant = if can_keep { request.held } else { 0 }
    if can_build and not (can_keep and request.is_met()) {
      grant = request.fresh
      edit work = if request.is_pinned { pinned_work } else { other_work }
      work = work.saturating_add(request.work)
      if request.is_waiting() { has_served_waiting = true }
    }

    granted.push(grant)
    left -= grant
  }

  Shares { grants: granted, pinned_work, other_work }
}

pub spec fn is_within_limit(work: Int, work_limit: Int?) -> Bool {
  if work_limit is some(limit) { work <= limit } else { true }
}

// Whether a layer may be granted these bytes, out of the room that those ahead have left.
pub spec fn Request.is_fair(self, grant: Int, room: Int, had_time: Bool, is_crowded: Bool) -> Bool {
  kept = if @held <= room and not (is_crowded and @is_pinned and @held > @fresh) {
    @held
  } else {
    0
  }

  if 0 < kept <= @fresh + @fresh / 4 or @fresh > room {
    grant == kept
  } else {
    grant == @fresh or (not had_time and not @is_pinned and grant == kept)
  }
}

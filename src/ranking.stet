// Chooses the best of a ranking's candidates. All three rankings do it this way.

import ./layout { Layout }
import ./patches { Site, are_apart, overlap }

pub spec fn are_ranked<T: Site>(sites: [T]) -> Bool {
  every j in 0..sites.size {
    every i in 0..j { sites[i].ranks_above(sites[j]) }
  }
}

// It's in the list, or it gives way to one there that has some of its ground, or to all of a full
// list. It only gives way to a site that's better or is kept.
pub spec fn has_its_due<T: Site>(site: T, list: [T], kept: [T], side: Int, count: Int) -> Bool {
  is_accounted_for(site, list, kept, side)
    or (list.size == count and every other in list { gives_way(site, other, kept) })
}

spec fn is_accounted_for<T: Site>(site: T, list: [T], kept: [T], side: Int) -> Bool {
  any other in list {
    other == site or (gives_way(site, other, kept) and overlap(other.ground(), site.ground(), side))
  }
}

spec fn gives_way<T: Site>(site: T, other: T, kept: [T]) -> Bool {
  other.ranks_above(site) or kept.has(other)
}

fn is_better<T: Site>(a: T, b: T) -> Bool { a.is_better(b) }

// Keeps the layout's sites, and adds the best candidates that there's room for, up to `count` in
// all. Returns them best first.
pub fn choose<T: Site>(take candidates: List<T>, take layout: Layout<T>, count: Int) -> List<T> {
  spec offered = old candidates
  spec kept = old layout.sites
  spec side = old layout.side
  proved require layout.sites.size <= count
  proved require every site in candidates {
    site.ground().area(layout.side).is_on_map(layout.width, layout.height)
  }

  claim result.size <= count and are_apart(result, side) and are_ranked(result)
  claim every site in kept { result.has(site) }
  claim every site in result { kept.has(site) or offered.has(site) }
  claim every site in offered { has_its_due(site, result, kept, side, count) }

  // Dropping the candidates that a kept site is in the way of saves queuing them.
  has_kept = not layout.sites.is_empty()
  if has_kept {
    candidates.retain(site => layout.has_room_for(site.ground()))
  }

  var queue = Heap.of(candidates, is_better)
  while layout.sites.size < count {
    invariant is_heap(queue.items(), is_better) and layout.sites.size <= count
    invariant every site in queue.items() { offered.has(site) }
    invariant every site in kept { layout.sites.has(site) }
    invariant has_kept or are_ranked(layout.sites)

    // Nothing that's waiting beats an added site, and none has been dropped without cause.
    invariant every site in layout.sites {
      kept.has(site) or (offered.has(site) and is_minimum(site, queue.items(), is_better))
    }

    invariant every site in offered {
      queue.items().has(site) or is_accounted_for(site, layout.sites, kept, side)
    }

    best = queue.pop(is_better) else break
    _ = layout.place(best)
  }

  // The added sites are in order already, but the kept ones all stand before them.
  var sites = layout.into_sites()
  if has_kept { sites.sort_with(is_better) }
  sites
}

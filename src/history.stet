// Remembers the steps that have reached each row of a listing.
//
// Most rows are reached by just the same lines, so they share one record of those, and their
// expression is only worked out once.

import ./actions { Mask, Step }
import ./combine

// `latest` has an index into `links` for each row. The first link stands for no change at all.
pub type History { changes: List<List<Step>>, links: List<Link>, latest: List<Size> }

// One of the changes, after all those that an earlier link stands for.
data Link { earlier: Size, change: Size }

const unreached = 0

pub fn History.new(row_count: Size) -> History {
  History {
    changes: [],
    links: [Link { earlier: unreached, change: 0 }],
    latest: List.filled(row_count, Size(unreached)),
  }
}

// Adds `steps` to a row's once for each time that it's in `rows`.
pub fn History.record(edit self, rows: [Int], steps: [Step]) {
  change = @changes.size
  @changes.push(copy steps)

  var next_links = Map<Size, Size>()
  for row in rows {
    earlier = @latest[row]
    if not next_links.has(earlier) {
      next_links[earlier] = @links.size
      @links.push(Link { earlier, change })
    }

    @latest[row] = next_links[earlier]
  }
}

// Each row's expression under `mask`, or none if it wasn't reached or none was found.
pub fn History.expressions(self, mask: Mask) -> List<Text?> {
  var known = Map<Size, Text?>()
  @latest.map(link => {
    if link == unreached { return none }
    copy known.get_or_insert_by(link, () => combine.expression(@steps_up_to(link), mask))
  })
}

fn History.steps_up_to(self, last: Size) -> List<Step> {
  var backward = List<Size>(), at = last
  while at != unreached {
    backward.push(@links[at].change)
    at = @links[at].earlier
  }

  backward.reversed().flat_map(change => copy @changes[change])
}

// Tries shifts and mirrorings, to find the layout that leaves the fewest squares missing.
import parallel
import ./bounds { Bounds }
import ./cubes { Spot }
import ./flood { quick_missing_count }
import ./sculpture { carve, could_supply, fewest_missing, fewest_missing_from }
import ./template { Drawings, Layout, Template, is_template_for }

// The farthest that a silhouette may be shifted. The number of layouts grows with its fourth power.
pub type Reach = Int where 0 <= it <= 16

// Whether the layout keeps within what `--shift` and `--no-mirror` allow.
pub spec fn is_allowed(layout: Layout, reach: Int, may_mirror: Bool) -> Bool {
  layout.front_sink <= reach
    and layout.side_sink <= reach
    and layout.top_shift.across.abs() <= reach
    and layout.top_shift.up.abs() <= reach
    and (may_mirror or not (layout.is_front_mirrored or layout.is_side_mirrored))
}

// Whether the layout buries no drawing whole, and only mirrors or slides if there's a top.
spec fn is_worth_trying(layout: Layout, drawings: Drawings) -> Bool {
  layout.front_sink < drawings.front.height()
    and layout.side_sink < drawings.side.height()
    and (drawings.top is not none
      or layout == Layout { front_sink: layout.front_sink, side_sink: layout.side_sink })
}

// The missing squares count most, then the mirrorings, then the sinking, and then the top's shift.
spec fn is_better(a: Template, b: Template) -> Bool {
  (fewest_missing(a), size_of_change(a.layout)) < (fewest_missing(b), size_of_change(b.layout))
}

spec fn size_of_change(layout: Layout) -> (Int, Int, Int) {
  mirrorings = [layout.is_front_mirrored, layout.is_side_mirrored].count_of(true)
  (
    mirrorings,
    layout.front_sink + layout.side_sink,
    layout.top_shift.across.abs() + layout.top_shift.up.abs(),
  )
}

// Of the layouts that are equally good, this picks the one that changes the least.
pub fn best_template(
  drawings: Drawings,
  reach: Reach,
  may_mirror: Bool,
  bounds: Bounds = Bounds {},
) -> Template {
  claim is_template_for(result, drawings) and is_allowed(result.layout, reach, may_mirror)
  claim result.bounds == bounds
  claim carve(result).missing_count()
    <= carve(Template(drawings, Layout {}, bounds)).missing_count()
  claim every layout: Layout {
    if is_allowed(layout, reach, may_mirror) and is_worth_trying(layout, drawings) {
      not is_better(Template(drawings, layout, bounds), result)
    }
  }

  as_drawn = Template(drawings, Layout {}, bounds)
  to_beat = carve(as_drawn).missing_count()
  if to_beat == 0 { return as_drawn }

  is_close = nearly_agree(as_drawn, to_beat)
  candidates = layouts(drawings, reach, may_mirror)
  scores = parallel.map(
    candidates,
    layout => score_of(Template(drawings, layout, bounds), to_beat, is_close),
  )
  winner = scores.find_min_by(score => score) else panic("there's always the layout as drawn")
  best = Template(drawings, candidates[winner], bounds)
  if carve(best).missing_count() < to_beat { best } else { as_drawn }
}

// The drawings nearly agree if fewer than one square in this many is missing. It's a rule of thumb,
// which changes only the search's speed. On a solid house, looking for squares with no room halves
// the time if one in 125 is missing, and stops paying at about one in 30.
const squares_per_loss = 20

fn nearly_agree(as_drawn: Template, missing_count: Int) -> Bool {
  square_count = as_drawn.placements.sum(placement => placement.silhouette.squares().size)
  squares_per_loss * missing_count < square_count
}

// Returns the number of missing squares, or else `to_beat` if it's sure to be no fewer.
fn score_of(template: Template, to_beat: Int, is_close: Bool) -> Int {
  claim min(result, to_beat) == min(fewest_missing(template), to_beat)

  // A square with no room is sure to be missing, but takes a walk through the block to find. So
  // unless a few will rule the layout out, it's quicker to go straight to the flood.
  if is_close and lacks_room_for(template, at_least: to_beat) { return to_beat }
  quick_missing_count(template)
}

// Whether at least this many squares have no cube that fits.
fn lacks_room_for(template: Template, at_least: Int) -> Bool {
  claim if result { fewest_missing(template) >= at_least }

  var count = 0
  for views_done, placement in template.placements {
    invariant count
      <= template.placements[..views_done].sum(done => fewest_missing_from(template, done))

    squares = placement.silhouette.squares()
    for squares_done, square in squares {
      invariant count
        <= template.placements[..views_done].sum(done => fewest_missing_from(template, done))
          + squares[..squares_done].count(done => not could_supply(template, placement, done))

      if not template.has_room_for(placement, square) { count += 1 }
      if count >= at_least { return true }
    }
  }

  false
}

// Returns the layouts to try, with the smallest changes first.
fn layouts(drawings: Drawings, reach: Reach, may_mirror: Bool) -> List<Layout> {
  claim every layout in result { is_allowed(layout, reach, may_mirror) }
  claim every layout: Layout {
    if is_allowed(layout, reach, may_mirror) and is_worth_trying(layout, drawings) {
      result.has(layout)
    }
  }

  claim every j in 0..result.size {
    every i in 0..j { size_of_change(result[i]) <= size_of_change(result[j]) }
  }

  // The front and the side have only their rows in common, so only a top makes a mirroring matter.
  has_top = drawings.top is not none
  mirrorings: List<Bool> = if has_top and may_mirror { [false, true] } else { [false] }
  shifts = shifts_within(if has_top { reach } else { 0 })

  var all = List<Layout>()
  for front_sink in 0..min(reach + 1, drawings.front.height()) {
    for side_sink in 0..min(reach + 1, drawings.side.height()) {
      for i, is_front_mirrored in mirrorings {
        invariant has_all_before(all, drawings, reach, may_mirror, (front_sink, side_sink, i, 0))

        for j, is_side_mirrored in mirrorings {
          invariant has_all_before(all, drawings, reach, may_mirror, (front_sink, side_sink, i, j))

          for top_shift in shifts {
            all.push(Layout {
              is_front_mirrored,
              is_side_mirrored,
              front_sink,
              side_sink,
              top_shift,
            })
          }
        }
      }
    }
  }

  all.sort_by(layout => change_in(layout))
  all
}

// Whether the list has each layout to try whose sinks and mirrorings come before these.
spec fn has_all_before(
  all: [Layout],
  drawings: Drawings,
  reach: Int,
  may_mirror: Bool,
  next: (Int, Int, Int, Int),
) -> Bool {
  every layout: Layout {
    place = (
      Int(layout.front_sink),
      Int(layout.side_sink),
      Int(layout.is_front_mirrored),
      Int(layout.is_side_mirrored),
    )
    if is_allowed(layout, reach, may_mirror)
        and is_worth_trying(layout, drawings)
        and place < next {
      all.has(layout)
    }
  }
}

fn shifts_within(reach: Reach) -> List<Spot> {
  claim every shift: Spot {
    result.has(shift) == (shift.across.abs() <= reach and shift.up.abs() <= reach)
  }

  var shifts = List<Spot>()
  for across in -reach..reach + 1 {
    for up in -reach..reach + 1 {
      invariant every shift: Spot {
        shifts.has(shift)
          == (shift.across.abs() <= reach
            and shift.up.abs() <= reach
            and (shift.across, shift.up) < (across, up))
      }

      shifts.push(Spot { across, up })
    }
  }

  shifts
}

// A visitor would notice a mirrored picture most, and a shifted top least.
fn change_in(layout: Layout) -> (Int, Int, Int) {
  claim result == size_of_change(layout)

  (
    Int(layout.is_front_mirrored) + Int(layout.is_side_mirrored),
    layout.front_sink + layout.side_sink,
    layout.top_shift.across.abs() + layout.top_shift.up.abs(),
  )
}

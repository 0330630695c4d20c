// Tries shifts and mirrorings, to find the layout that leaves the fewest squares missing.
import parallel
import ./cubes { Spot }
import ./flood { quick_missing_count }
import ./plan { Drawings, Layout, Plan, is_plan_for }
import ./sculpture { carve }

// The farthest that a silhouette may be shifted. The number of layouts grows with its fourth power.
pub type Reach = Int where 0 <= it <= 16

// Whether the layout keeps within what `--shift` and `--no-mirror` allow.
pub spec fn is_allowed(layout: Layout, reach: Int, may_mirror: Bool) -> Bool {
  layout.front_sink <= reach
    and layout.side_sink <= reach
    and layout.top_shift.across.abs() <= reach
    and layout.top_shift.up.abs() <= reach
    and (may_mirror or not (layout.is_front_mirrored or layout.is_side_mirrored))
}

// Of the layouts that are equally good, this picks the one that changes the least.
pub fn best_plan(drawings: Drawings, reach: Reach, may_mirror: Bool) -> Plan {
  claim is_plan_for(result, drawings) and is_allowed(result.layout, reach, may_mirror)
  claim carve(result).missing_count() <= carve(Plan(drawings)).missing_count()

  as_drawn = Plan(drawings)
  to_beat = carve(as_drawn).missing_count()
  if to_beat == 0 { return as_drawn }

  candidates = layouts(drawings, reach, may_mirror)
  scores = parallel.map(candidates, layout => {
    plan = Plan(drawings, layout)

    // A square in conflict is sure to be missing, which rules out most layouts quickly.
    if has_conflicts(plan, at_least: to_beat) { to_beat } else { quick_missing_count(plan) }
  })

  winner = scores.find_min_by(score => score) else panic("there's always the layout as drawn")
  best = Plan(drawings, candidates[winner])
  if carve(best).missing_count() < to_beat { best } else { as_drawn }
}

fn has_conflicts(plan: Plan, at_least: Int) -> Bool {
  var count = 0
  for placement in plan.placements {
    for square in placement.silhouette.squares() {
      if plan.has_conflict(placement, square) { count += 1 }
      if count >= at_least { return true }
    }
  }

  false
}

// Returns the layouts to try, with the smallest changes first.
fn layouts(drawings: Drawings, reach: Reach, may_mirror: Bool) -> List<Layout> {
  claim every layout in result { is_allowed(layout, reach, may_mirror) }

  // The front and the side have only their rows in common, so only a top makes a mirroring matter.
  has_top = drawings.top is not none
  mirrorings: List<Bool> = if has_top and may_mirror { [false, true] } else { [false] }
  shifts = shifts_within(if has_top { reach } else { 0 })

  var all = List<Layout>()
  for front_sink in 0..min(reach + 1, drawings.front.height()) {
    for side_sink in 0..min(reach + 1, drawings.side.height()) {
      for is_front_mirrored in mirrorings {
        for is_side_mirrored in mirrorings {
          for top_shift in shifts {
            all.push(Layout {
              is_front_mirrored,
              is_side_mirrored,
              front_sink,
              side_sink,
              top_shift,
            })
          }
        }
      }
    }
  }

  all.sort_by(layout => change_in(layout))
  all
}

fn shifts_within(reach: Reach) -> List<Spot> {
  claim every shift in result { shift.across.abs() <= reach and shift.up.abs() <= reach }

  var shifts = List<Spot>()
  for across in -reach..=reach {
    for up in -reach..=reach { shifts.push(Spot { across, up }) }
  }

  shifts
}

// A visitor would notice a mirrored picture most, and a shifted top least.
fn change_in(layout: Layout) -> (Int, Int, Int) {
  (
    Int(layout.is_front_mirrored) + Int(layout.is_side_mirrored),
    layout.front_sink + layout.side_sink,
    layout.top_shift.across.abs() + layout.top_shift.up.abs(),
  )
}

import ./link_curves
import ./trail { base_camp, trail_with }

fn on_a_hill(link: Link) -> Curve { link_curves.alone(:hill, link) }

test "a climb goes from base camp to its final camp with no jumps" (marches: List<March>) {
  trail = trail_with(14, [(2, 9), (9, 5), (13, 6)])
  all = legs(:hill, trail, marches, on_a_hill)
  var at = layout.camp_point(:hill, base_camp)
  for leg in all {
    expect leg.curve.start == at
    at = leg.curve.end
  }

  expect at == layout.camp_point(:hill, trail.finish(marches))
  if progress(all, duration(all) + 1.0) is some(end) { expect end.at == at }
}

test "a chain is ridden link by link, on the day that it's met" {
  all = legs(:hill, trail_with(14, [(2, 9), (9, 5)]), [2, 1], on_a_hill)
  expect all.map(leg => (leg.day, leg.motion)) == [
    (1, :march), (1, :march), (1, :pause),
    (1, :carried(Link { from: 2, to: 9 })), (1, :carried(Link { from: 9, to: 5 })),
    (2, :march), (2, :pause),
  ]
  expect progress(all, 1.5)?.index == 3
}

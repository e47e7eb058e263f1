test "camps rise in order, inside the picture, with room between them" {
  grade = each(Grade.hill, :fell, :alp, :giant)
  for camp in 0..=grade.summit() {
    at = camp_point(grade, camp)
    expect 40.0 < at.x < width - 40.0 and 40.0 < at.y < height - 40.0
    for lower in 0..camp {
      expect camp_point(grade, lower).y > at.y
      expect camp_point(grade, lower).minus(at).length() > 70.0
    }
  }
}

test "a link runs between its camps, and clear of the others' numbers" {
  set_time_limit(120s)
  grade = each(Grade.hill, :fell, :alp, :giant)
  camps = List.filled_by(grade.summit() + 1, camp => camp_point(grade, camp))
  for from in 1..grade.summit() {
    for to in max(from - 10, 0)..=min(from + 10, grade.summit()) {
      if to == from { continue }
      curve = link_curve(grade, Link { from, to })
      expect curve.at(0.0) == camps[from] and curve.at(1.0) == camps[to]
      expect clearance(curve, camps.filter(at => at != camps[from] and at != camps[to])) > 20.0
    }
  }
}

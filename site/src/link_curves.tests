test "a link runs between its camps, and clear of the others' numbers" {
  set_time_limit(120s)
  grade = each(Grade.hill, :fell, :alp, :giant)
  camps = List.filled_by(grade.summit() + 1, camp => camp_point(grade, camp))
  for from in 1..grade.summit() {
    for to in max(from - 10, 0)..=min(from + 10, grade.summit()) {
      if to == from { continue }
      curve = alone(grade, Link { from, to })
      expect curve.at(0.0) == camps[from] and curve.at(1.0) == camps[to]
      others = camps.filter(at => at != camps[from] and at != camps[to])
      expect clearance(curve, others, coarse_steps) > 20.0
    }
  }
}

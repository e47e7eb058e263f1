test "camps rise in order, inside the picture, with room between them" {
  grade = each(Grade.hill, :fell, :alp, :giant)
  for camp in 0..=grade.summit() {
    at = camp_point(grade, camp)
    expect 40.0 < at.x < width - 40.0 and 40.0 < at.y < height - 40.0
    for lower in 0..camp {
      expect camp_point(grade, lower).y > at.y
      expect camp_point(grade, lower).minus(at).length() > 70.0
    }
  }
}

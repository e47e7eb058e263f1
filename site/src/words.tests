import ./mountain { Grade }

test "every scout has a name, with an initial of their own" {
  for grade in Grade.all {
    expect Set.of(List.filled_by(grade.scouts, index => scout_name(index)[0])).size == grade.scouts
  }
}

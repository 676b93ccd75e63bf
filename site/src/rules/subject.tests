import ./rounds { Round }
import ./studies { all_studies }

test "every round and study is read back from its name" {
  for round in Round.all { expect Subject.read(round.name) == some(:round(round)) }
  for study in all_studies { expect Subject.read("study-{study}") == some(:study(study)) }
}

test "nothing else names a study" {
  endings: List<Text> = ["", "0", "101", "07", "x", "+7", "-7", "7.0", "7 ", " 7", "7x", "1e1"]
  for ending in endings + ["9".repeat(30)] { expect Subject.read("study-{ending}") is none }
  expect Subject.read("Study-7") is none and Subject.read("7") is none
}

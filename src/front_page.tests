// Whole consultations, from their stored votes to the front page and the report.
import ./outcomes { camp_sizes, report_on, texts }
import ./samples { Bloc }

test "a statement with 110 for and 90 against isn't common ground, but keeps its rank" {
  report = report_on([(100, "++++"), (90, "-+++"), (10, "+--+")])
  expect texts(report.common_ground) == ["S4"]
  expect camp_sizes(report) == [190, 10]
  expect texts(report.divisions) == ["S2", "S3"]
  expect report.ranking[1].text == "S1" and report.ranking[1].support_percent == 52.63
}

test "closing a stop that all of its forty riders oppose isn't common ground" {
  report = report_on([(100, "++++"), (40, "-+++"), (40, "+-++"), (40, "++-+")])
  expect texts(report.common_ground) == ["S4"]
}

test "exactly a fifth of a camp bar a statement, until one of them passes instead" {
  others: List<Bloc> = [(60, "+++---++++"), (32, "---+++++++")]
  barred = report_on(others + [(8, "---+++-+++")])
  expect camp_sizes(barred) == [60, 40]
  expect texts(barred.common_ground) == ["S8", "S9", "S10"]

  allowed = report_on(others + [(7, "---+++-+++"), (1, "---+++0+++")])
  expect texts(allowed.common_ground) == ["S8", "S9", "S10", "S7"]
  expect allowed.common_ground[3].support_percent == 80.0
}

test "in a lone camp too, it takes five opponents who cast a fifth of the votes" {
  (agree, disagree, is_barred) =
    each((495, 5, false), (21, 5, false), (12, 4, false), (20, 5, true))
  report = report_on([(Size(agree), "++"), (Size(disagree), "-+")])
  expect report.camps.size == 1
  expect texts(report.common_ground).join(" ") == if is_barred { "S2" } else { "S2 S1" }
}

test "each camp stands for and against the three divisions that most set it apart" {
  report =
    report_on([(45, "++--+++-++"), (5, "++--0++-++"), (30, "+-+----++."), (20, "---+--.0+.")])
  expect camp_sizes(report) == [50, 30, 20]
  expect report.camps.map(camp => camp.stands_for.map(stand => stand.text).join(" "))
    == ["S2 S6 S7", "S3 S8 S1", "S4"]
  expect report.camps.map(camp => camp.stands_against.map(stand => stand.text).join(" "))
    == ["S3 S4 S8", "S7 S2 S4", "S1 S2 S3"]
}

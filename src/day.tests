import ./samples { at, day_with, sample_terms, slot }

fn can_add(new: Slot) -> Bool {
  var day = day_with([slot(at(12))])
  day.add(Lesson { id: "new", slot: new })
}

test can_add {
  slot(at(8, 55))             => false
  slot(at(9))                 => true
  slot(at(9, 1))              => false
  slot(at(10, 50))            => true
  slot(at(10, 55))            => false
  slot(at(10, 20), 60, :club) => true
  slot(at(10, 25), 60, :club) => false
  slot(at(12))                => false
  slot(at(13, 5))             => false
  slot(at(13, 10))            => true
  slot(at(13, 35), 60, :club) => false
  slot(at(13, 40), 60, :club) => true
  slot(at(16))                => true
  slot(at(16, 5))             => false
}

test "new hours and terms have to leave room for the lessons" {
  lessons = day_with([slot(at(10)), slot(at(11, 10))]).lessons
  expect Day.of(sample_terms, at(10), at(12, 10), lessons) is not none
  expect Day.of(sample_terms, at(10, 5), at(17), lessons) is none
  expect Day.of(sample_terms, at(9), at(12, 5), lessons) is none
  expect Day.of(Terms { ..sample_terms, break_minutes: 15 }, at(9), at(17), lessons) is none
  expect Day.of(sample_terms, at(9), at(9), []) is none
  expect Day.of(sample_terms, at(9, 1), at(17), lessons) is none
}

test "two lessons can't have the same id" {
  lessons = [at(10), at(12)].map(start => Lesson { id: "same", slot: slot(start) })
  expect Day.of(sample_terms, at(9), at(17), lessons) is none
}

test "a day has a gap on each side of every lesson" {
  gaps = day_with([slot(at(11)), slot(at(14), 90, :club)]).gaps_for_sale(at(8, 30))
  expect gaps.map(gap => gap.count_fitting(sample_terms, 60, :home)) == [1, 1, 0]
  expect gaps.map(gap => gap.count_fitting(sample_terms, 60, :club)) == [0, 1, 1]
}

test "a removed lesson is gone, and the others stay" {
  var day = day_with([slot(at(10)), slot(at(12)), slot(at(14))])
  expect day.remove("1")?.slot == slot(at(12))
  expect day.remove("1") is none
  expect day.lessons.map(lesson => lesson.slot) == [slot(at(10)), slot(at(14))]
}

import ./samples { at, sample_terms, slot }

fn hours_between(previous: Slot?, next: Slot?, place: Place) -> Int {
  Gap { from: at(9), until: at(17), previous, next }.count_fitting(sample_terms, 60, place)
}

test "the first and last lessons of a day need no break beside them" {
  expect hours_between(none, none, each(Place.all)) == 7
  expect Gap { from: at(9), until: at(16, 55) }.count_fitting(sample_terms, 60, :home) == 6
}

test "a lesson between two others needs a break on each side" {
  expect hours_between(slot(at(9)), slot(at(11, 20)), :home) == 1
  expect hours_between(slot(at(9)), slot(at(11, 15)), :home) == 0
  expect hours_between(slot(at(9)), slot(at(10, 10)), :home) == 0
}

test "a lesson elsewhere needs the trips there and back" {
  expect hours_between(slot(at(9)), slot(at(12, 20)), :club) == 1
  expect hours_between(slot(at(9)), slot(at(12, 15)), :club) == 0
}

test "there's one trip between lessons in different places" {
  place = each(Place.all)
  expect hours_between(slot(at(9)), slot(at(13), 60, :club), place) == 2
  expect hours_between(slot(at(9)), slot(at(12, 55), 60, :club), place) == 1
}

test "hours that have passed hold nothing" {
  expect Gap { from: at(18), until: at(17) }.count_fitting(sample_terms, 60, :home) == 0
}

import ./helpers { box_with, first_enclosure }

fn band_sizes(lines: Str) -> List<Int> {
  net = box_with(lines)
  in_enclosure(net, first_enclosure(net)).map(band => Int(band.splices.size))
}

test "consecutive splices fold, however they were listed" {
  expect band_sizes("").is_empty()
  expect band_sizes("splice street.1.1-4 to a.1.1-4") == [4]
  expect band_sizes("splice street.1.4-2 to a.1.3-1") == [3]
  expect band_sizes("splice a.1.2 to street.1.2; splice street.1.1 to a.1.1") == [2]
  expect band_sizes("splice S.2-4 to a.1.1-3") == [3]
  expect band_sizes("splice a.1.1-2 to a.1.3-4") == [2]
}

test "a reversal, a swap or a gap ends a band" {
  expect band_sizes("splice street.1.1-3 to a.1.3-1") == [1, 1, 1]
  expect band_sizes("splice street.1.1-2 to a.1.1-2; splice street.1.3-4 to a.1.4-3") == [2, 1, 1]
  expect band_sizes("splice street.1.1 to a.1.1; splice street.1.3 to a.1.3") == [1, 1]
  expect band_sizes("splice street.1.1 to a.1.1; splice street.1.2 to a.1.3") == [1, 1]
}

test "a band stays within one tube at each end" {
  expect band_sizes("splice street.1.4 to a.1.1; splice street.2.1 to a.1.2") == [1, 1]
  expect band_sizes("splice street.1.1 to a.1.1; splice street.2.2 to a.1.2") == [1, 1]
  expect band_sizes("splice street.1.1 to a.1.1; splice street.1.2 to b.1.2") == [1, 1]
  expect band_sizes("splice a.1.1 to S.in; splice a.1.2 to S.2") == [1, 1]
}

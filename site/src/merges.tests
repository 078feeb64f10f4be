import ./codes { encode }
import ./helpers { tune_of }
import ./shapes { Zooms }

// With eight steps, a zoom of 5 joins steps 1 and 3 to steps 5 and 7.
const with_fifths = Shape { length: 8, zooms: Zooms { first: 3, second: 5 } }

test "a conflict lists each note with the steps that have it" {
  merge = Merge(tune_of("3-12324535"), with_fifths)
  expect merge.conflicts() == [1]
  expect merge.candidates(1)
    == [Candidate { note: :pitch(1), steps: [1, 3] }, Candidate { note: :pitch(4), steps: [5, 7] }]
}

test "either side of a conflict can be kept" {
  merge = Merge(tune_of("3-12324535"), with_fifths)
  expect encode(merge.after) == "3x5-12324232" and merge.change_count() == 2
  expect encode(merge.keeping(7).after) == "3x5-15354535"
  expect merge.keeping(7).keeping(3) == merge
}

test "a rest conflicts with a pitch" {
  merge = Merge(tune_of("3-12324030"), with_fifths)
  expect merge.conflicts() == [1]
  expect encode(merge.keeping(5).after) == "3x5-10304030"
}

test "families that already agree are joined without a conflict" {
  merge = Merge(tune_of("3-12324232"), with_fifths)
  expect merge.conflicts().is_empty() and merge.change_count() == 0
}

test "a conflict starts with the note of its lowest marked step, whatever the marks' order" {
  tune = tune_of("3-12324535")
  expect encode(Merge(tune, with_fifths, marks: [7, 2]).after) == "3x5-15354535"
  expect encode(Merge(tune, with_fifths, marks: [7, 3, 5]).after) == "3x5-12324232"
}

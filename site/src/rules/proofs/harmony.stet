part of harmony

// The search goes through a note's harmonics, and the rule through a column's rows.
proof fn harmonics_agree_with_rows(column: Column, note: Note) {
  claim every multiple in 1..=3 {
    has_lit(column, note, multiple) == (loudness_on(column, note, multiple) > 0)
  }

  claim total_loudness(column) == whole_loudness(column)
  claim is_lone_tile(column, note) == (lit_count(column) == 1 and loudness_on(column, note, 1) > 0)
  claim if is_lone_tile(column, note) { loudness_explained(column, note) == total_loudness(column) }
  claim tiles_on(column, note) <= lit_count(column)
}

proof fn tiles_agree(column: Column, note: Note) {
  claim lit_harmonics(column, note).size == tiles_on(column, note)

  ones = range_list(0, row_count).map(row => Int(loudness_at(column, row) > 0))
  sum_over_rows(note, ones)
  prove every it in harmonics {
    weight_on(ones, note, it) == Int(loudness_on(column, note, it) > 0)
  }

  filter_is(harmonics, it => loudness_on(column, note, it) > 0)
  prove harmonics.count(it => loudness_on(column, note, it) > 0)
    == harmonics.sum(it => weight_on(ones, note, it))
}

proof fn loudness_agrees(column: Column, note: Note) {
  claim lit_harmonics(column, note).sum(it => loudness_on(column, note, it))
    == loudness_explained(column, note)

  levels = range_list(0, row_count).map(row => loudness_at(column, row))
  sum_over_rows(note, levels)
  filter_sum(
    harmonics,
    it => loudness_on(column, note, it) > 0,
    it => loudness_on(column, note, it),
  )
  sum_same(
    harmonics,
    it => if loudness_on(column, note, it) > 0 { loudness_on(column, note, it) } else { 0 },
    it => weight_on(levels, note, it),
  )
}

proof fn sum_over_rows(note: Note, weights: [Int]) {
  require weights.size == row_count
  claim harmonics.sum(it => weight_on(weights, note, it))
    == range_list(0, row_count).sum(row => if lies_on(row, note) { weights[row] } else { 0 })

  sum_over_harmonics(note, highest_harmonic, weights)
  prove every row in 0..row_count {
    lies_on(row, note) == is_among(row - note, highest_harmonic)
  } by {
    nearest_is_in_table(row - note)
  }
}

proof fn nearest_is_in_table(rows: Int) {
  claim every harmonic in 1..=highest_harmonic {
    is_nearest(rows, harmonic) == (rows == rows_up_to(harmonic))
  }
}

// Each of the first harmonics has a row of its own, so a sum over them is a sum over those rows.
proof fn sum_over_harmonics(note: Note, count: Int, weights: [Int]) {
  require 0 <= count <= highest_harmonic, weights.size == row_count
  claim harmonics[..count].sum(it => weight_on(weights, note, it))
    == range_list(0, row_count).sum(row => weight_among(weights, note, count, row))

  if count > 0 {
    sum_over_harmonics(note, count - 1, weights)
    prove harmonics[..count] == harmonics[..count - 1] + [count]
    if row_of(note, count) is some(at) {
      sum_differs_at(
        range_list(0, row_count),
        at,
        row => weight_among(weights, note, count, row),
        row => weight_among(weights, note, count - 1, row),
      )
    } else {
      sum_same(
        range_list(0, row_count),
        row => weight_among(weights, note, count, row),
        row => weight_among(weights, note, count - 1, row),
      )
    }
  }
}

spec fn weight_on(weights: [Int], note: Note, harmonic: Harmonic) -> Int {
  weights.get(note + rows_up_to(harmonic)) else 0
}

spec fn weight_among(weights: [Int], note: Note, count: Int, row: Int) -> Int {
  if is_among(row - note, count) { weights.get(row) else 0 } else { 0 }
}

spec fn is_among(rows: Int, count: Int) -> Bool {
  any harmonic in 1..=highest_harmonic { harmonic <= count and rows == rows_up_to(harmonic) }
}

proof fn root_explains_all(column: Column, root: Row) {
  require column[root] is not none
  require every row in 0..row_count { column[row] is none or lies_on(row, root) }
  claim could_be(column, root) and score_of(column, root) == 4 * whole_loudness(column)

  prove has_lit(column, root, 1)
  prove loudness_explained(column, root) == whole_loudness(column)
  prove tiles_on(column, root) == lit_count(column)
}

// A lower note can at best tie with the root, and a higher one leaves the root's own tile out.
proof fn nothing_explains_more(column: Column, note: Note, root: Row) {
  require column[root] is not none
  claim score_of(column, note) <= 4 * whole_loudness(column)
  claim if note > root { score_of(column, note) < 4 * whole_loudness(column) }

  if note > root {
    rows = range_list(0, row_count)
    sum_differs_at(
      rows,
      root,
      row => loudness_at(column, row),
      row => if row == root { 0 } else { loudness_at(column, row) },
    )
    prove loudness_explained(column, note)
      <= rows.sum(row => if row == root { 0 } else { loudness_at(column, row) })
  }
}

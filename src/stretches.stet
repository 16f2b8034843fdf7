// When the search packs its paths' digits, which saves memory and changes no answer.
//
// Paths usually share all but their top few digits. But in some sets they never meet, and each
// needs digits of its own. To notice that, the places are taken in stretches. Each path starts a
// stretch as its own strand, and those that grow from it stay in that strand. The strands that are
// left at the end haven't met, so each has a whole stretch of digits that no other shares.

part of search

const stretch = 512

// Packs the stretch's digits if that's worth the time, and makes each path a strand of its own.
// The length is about how many places the search will cover.
fn end_stretch(edit paths: Paths, length: Int) {
  proved require length > 0, is_ranked(paths), every _, path in paths { path.zero_rank <= max_rank }
  claim is_ranked(paths), has_same_digits(paths, old paths)
  claim every _, path in paths { path.zero_rank <= max_rank }

  strands = Set.of(paths.map((_, path) => path.strand)).size
  should_pack = is_worth_packing(strands, paths.size, length)

  var strand = 0
  for _, edit path in paths {
    if should_pack { path.trail = path.trail.with_top_packed(stretch) }
    path.strand = strand
    strand += 1
  }
}

// An unpacked digit takes 32 bytes, so in each place the search keeps that much for each strand.
// These limits trade that memory against time, and none of them has to be exact.

// This many strands take 128 bytes a place, which is never worth packing.
const few_strands = 4

// This many take 80 MB for 100,000 places, so any more are packed however slow that is.
const many_strands = 25

// Packing takes time for every path, but only frees the digits of every strand. So between those
// two counts, it has to free a strand for every so many paths.
const max_paths_per_strand = 8

// This many digits take 32 MB, so a search that will keep no more than that needn't pack at all.
const max_unpacked_digits = 1_000_000

fn is_worth_packing(strands: Size, paths: Size, length: Int) -> Bool {
  proved require length > 0

  if strands <= few_strands or strands <= max_unpacked_digits / length { return false }
  strands > many_strands or strands > paths / max_paths_per_strand
}

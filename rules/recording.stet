// The rules of recording that span several calls.
part of proved

// Each call that makes or fills a hole.
pub type HoleCall =
  | mark_lost(Text, Int)
  | fill(Text, Int, List<Int>)
  | repair(Text, List<LateSample<Int>>)
  | join_across_gap(Bundle<Int>)

// Whether it's accepted or refused, none of these calls moves, replaces or drops a held sample.
pub fn make_or_fill_holes(original: Bundle<Int>, take call: HoleCall) -> Bundle<Int> {
  claim every name, before in original.channels {
    result.channels.get(name) is some(after)
      and after.timing == before.timing
      and every position: Int {
        if before.at(position) is some(sample) { after.at(position) == sample }
      }
  }

  var bundle = copy original
  match edit call {
    :mark_lost(name, count) => bundle.mark_lost(name, count) catch _ {}
    :fill(name, position, samples) => bundle.fill(name, position, edit samples) catch _ {}
    :repair(name, late) => bundle.repair(name, edit late) catch _ {}
    :join_across_gap(later) => bundle.join_across_gap(edit later) catch _ {}
  }

  bundle
}

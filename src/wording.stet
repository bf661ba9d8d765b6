// What a draft says to the weaver, in words that the report and the pictures share.
import ./draft { Draft }
import ./loom
import ./mapping { Mapping }
import ./motif { Thread }
import ./phrase { Phrase }
import ./warp { Layout }

const added_mark = "+"

pub fn label(thread: Thread, phrase: Phrase) -> Text {
  if thread.letter is some(at) { phrase.letters[at].text } else { added_mark }
}

pub fn key(mapping: Mapping) -> List<Text> {
  loom.shafts.map(shaft => "Shaft {shaft}: {mapping.letters_on(shaft)}")
}

// How to get the whole cloth from the one repeat that's written out.
pub fn directions(draft: Draft) -> List<Text> {
  layout = draft.layout
  [
    "The phrase is in columns 1-{layout.motif_size}, and then mirrored. A {added_mark} marks an added thread.",
    "Thread columns {sequence(layout, draft.threads.size)}: {draft.threads.size} threads.",
    "Weave rows {sequence(layout, draft.rows.size)}: {draft.rows.size} rows.",
    "Follow each row with one of thin yarn (tabby), lifting 1 and 3, then 2 and 4, in turn.",
  ]
}

// Which parts of the repeat make up `total` threads or rows.
fn sequence(layout: Layout, total: Size) -> Text {
  period = layout.period()
  lead = layout.lead()
  repeats = layout.repeats()
  trail = total - lead - repeats * period

  var parts = List<Text>()
  if lead > 0 { parts.push(span(period - lead + 1, period)) }
  parts.push(if repeats == 1 { span(1, period) } else { "{span(1, period)} ({repeats} times)" })
  if trail > 0 { parts.push(span(1, trail)) }
  parts.join(", then ")
}

fn span(first: Int, last: Int) -> Text {
  if first == last { "{first}" } else { "{first}-{last}" }
}

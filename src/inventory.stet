// Sums up what an image has of each packed file, from the fragments that count.
import ./pieces { Fragment }
import ./frames { id_text }

// `found` is how many different frames there are, and `total` is how many the whole file had.
pub data Holding { found: Size, total: Size? }

// The fragments are one file's, and may be in any order.
pub fn holding(fragments: [Fragment]) -> Holding {
  var found: Size = 0, end: Size = 0
  for fragment in fragments.sorted_by(fragment => fragment.first) {
    if fragment.end <= end { continue }
    found += fragment.end - max(fragment.first, end)
    end = fragment.end
  }

  last_frame = fragments.filter_map(fragment => fragment.last_frame).min()
  Holding { found, total: last_frame.map(number => number + 1) }
}

// This supposes that the frames agree, so that none is numbered after the last.
pub fn Holding.is_whole(self) -> Bool { @total == @found }

// Describes what was gathered, for the person who runs the command.
pub fn Holding.summary(self) -> Text {
  match @total {
    some(total) => "found {@found.with_commas()} of {total.with_noun("frame", "frames")}"
    none => "found {@found.with_noun("frame", "frames")}, but not the file's last"
  }
}

// Returns what scan prints. The fragments are in the image's order, so the files are too.
pub fn listing(fragments: [Fragment]) -> Text {
  var text = "# id offset pieces found total\n"
  for file_id, own in fragments.group_by(fragment => fragment.piece.file_id) {
    offset = own[0].piece.offset_of(own[0].first)
    piece_count = Set.of(own.map(fragment => fragment.piece)).size
    Holding { found, total } = holding(own)
    total_text = if total is some(count) { "{count}" } else { "?" }
    text.add("{id_text(file_id)} {offset} {piece_count} {found} {total_text}\n")
  }

  text
}

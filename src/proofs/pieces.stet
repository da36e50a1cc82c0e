part of pieces

spec fn has_witness(fragments: [Fragment], fragment: Fragment) -> Bool {
  fragment.first == 0 or any other in fragments {
    other.piece == fragment.piece and (other.first != fragment.first or other.end > other.first + 1)
  }
}

proof fn witnesses_agree(fragments: [Fragment], fragment: Fragment) {
  require fragments.has(fragment)
  claim every place: Place {
    if fragment.has(place) {
      has_witness(fragments, fragment) == is_borne_out(fragments, place)
    }
  }

  prove every other in fragments {
    is_in(fragments, other.piece.place(other.first))
      and is_in(fragments, other.piece.place(other.end - 1))
  }
}

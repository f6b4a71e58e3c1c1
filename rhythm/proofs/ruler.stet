// Lemmas, and the terms that only the proofs of ../ruler.stet use.

part of ruler

proof fn span_has_its_grid(given: Ruler, at: Int) {
  require 0 <= at < given.spans.size
  claim every click in 0..given.spans[at].end {
    if at == 0 or given.spans[at - 1].end <= click { given.grid_of(click) == given.spans[at].grid }
  }
}

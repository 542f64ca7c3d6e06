// Memory for the audio thread.

// Returns a list whose pages have all been written to. A plain list of zeros gets each page from
// the kernel when it's first used, which can take longer than a period has to spare.
pub fn resident_list<T: Plain>(size: Size, blank: T) -> List<T> {
  var list = List.filled(size, blank)
  list.fill(blank)
  list
}

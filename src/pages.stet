// Memory for the audio thread.

// A list that's longer than this is written on several cores. Most of the time goes to the kernel,
// which clears each page.
const chunk_size = 4 << 20

// Returns a list whose pages have all been written to. A plain list of zeros gets each page from
// the kernel when it's first used, which can take longer than a period has to spare.
pub fn resident_list<T: Plain>(size: Size, blank: T) -> List<T> {
  var list = List.filled(size, blank)
  list.parallel_chunks(chunk_size, (_, edit chunk) => chunk.fill(blank))
  list
}

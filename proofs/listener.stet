// Proves that a note's samples fall into the same blocks, however they arrive.

part of listener

proof fn one_block_more(whole: [i16], block: [i16], settings: Settings, target: Note) {
  require block.size == settings.min_block_size(), whole.size % block.size == 0

  claim (whole + block).size % block.size == 0
  claim identical(
    progress_in(whole + block, settings, target),
    progress_in(whole, settings, target).after(block, settings, target),
  )
}

proof fn part_waits(whole: [i16], rest: [i16], settings: Settings, target: Note) {
  require whole.size % settings.min_block_size() == 0, rest.size < settings.min_block_size()

  claim identical(progress_in(whole + rest, settings, target), progress_in(whole, settings, target))
}

// Proves that a note's samples fall into the same blocks, however they arrive, and that its
// level and its verdict agree on which of those are quiet.

part of listener

proof fn one_block_more(whole: [i16], block: [i16], settings: Settings, target: Note) {
  require block.size == settings.min_block_size(), whole.size % block.size == 0

  claim (whole + block).size % block.size == 0
  claim identical(
    progress_in(whole + block, settings, target),
    progress_in(whole, settings, target).after(block, settings, target),
  )
}

proof fn part_waits(whole: [i16], rest: [i16], settings: Settings, target: Note) {
  require whole.size % settings.min_block_size() == 0, rest.size < settings.min_block_size()

  claim identical(progress_in(whole + rest, settings, target), progress_in(whole, settings, target))
}

proof fn one_level_more(whole: [i16], block: [i16]) {
  require block.size > 0, whole.size % block.size == 0

  claim every gate in 0..=32_768 {
    is_all_quiet(whole + block, block.size, gate)
      == (is_all_quiet(whole, block.size, gate) and level.is_quiet(block, gate))
  }
}

proof fn part_has_no_level(whole: [i16], rest: [i16], size: Int) {
  require rest.size < size, whole.size % size == 0

  claim every gate in 0..=32_768 {
    is_all_quiet(whole + rest, size, gate) == is_all_quiet(whole, size, gate)
  }
}

proof fn only_quiet_notes_rest(samples: [i16], settings: Settings, target: Note) {
  decreases samples.size

  spec size = settings.min_block_size()

  claim (progress_in(samples, settings, target).sounds.count(sound => sound is not :silent) == 0)
    == is_all_quiet(samples, size, settings.gate)

  if samples.size >= size {
    end = samples.size - samples.size % size
    only_quiet_notes_rest(samples[..end - size], settings, target)
  }
}

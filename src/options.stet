// What a caller can ask of growth.

import ./mix { Percent }

pub type RunLength = Int where it >= 1

pub data Options {
  // The same track, options and seed always give the same circuit.
  seed: Int = 0,
  // How many pieces in a hundred should be bends. With none, any mix will do.
  bend_percent: Percent? = none,
  // The most pieces to grow to. With none, it's as many as the box can supply in that mix.
  size: Size? = none,
  // The most pieces on either side of a swap. With none, it's from 4 to 10, and the lower
  // the more kinds are in use. Time and memory rise steeply with it.
  longest_run: RunLength? = none,
  // Growth ends once this many rounds in a row have gained less than 2% between them.
  patience: Size = 20,
}

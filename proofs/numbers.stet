// Why the codes of numbered names are in the order of their numbers.

part of numbered

proof fn no_byte_is_higher(low: [u8], high: [u8]) {
  require low.size <= high.size, every at, byte in low { byte <= high[at] }
  claim not high.less(low)

  if not low.is_empty() { no_byte_is_higher(low[1..], high[1..]) }
}

// Go's index/suffixarray. suffix_array.go answers the port.

pub foreign type SuffixArray

pub port SuffixArrays {
  SuffixArray.build(text: [u8]) -> SuffixArray

  // Where `stretch` occurs in the text, in no particular order. A negative `limit` asks for all.
  SuffixArray.lookup(self, stretch: [u8], limit: Int) readonly -> List<Int>
}

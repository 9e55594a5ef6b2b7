// The Go side of suffix_array.stet.
package main

import (
	"bytes"
	"index/suffixarray"
)

type SuffixArray struct{ index *suffixarray.Index }

func SuffixArrayBuild(text []byte) *SuffixArray {
	// The index keeps its text, so it gets a copy that outlives this call.
	return &SuffixArray{suffixarray.New(bytes.Clone(text))}
}

func (s *SuffixArray) Lookup(stretch []byte, limit Int) []Int {
	return s.index.Lookup(stretch, limit)
}

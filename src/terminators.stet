// Notices a container that a lost terminator has joined to the segment before it.
import ./edifact { Segment }
import ./findings { Findings }

// With no terminator before it, a container's tag ends an element of another segment, and its kind
// is the next element. That has to be exactly CN as it was sent, so `cn` or a blank isn't noticed.
pub fn check(segments: [Segment], edit findings: Findings) {
  claim findings.extends(old findings)

  for segment in segments {
    for at in 1..segment.elements.size - 1 {
      if segment.elements[at + 1] is not ["CN"] { continue }
      ending = segment.elements[at].last()?.last_bytes(3)
      if ending is some(tag) and tag is "EQD" | "EQA" {
        findings.error(segment.number, "a terminator seems to be missing before {tag}")
      }
    }
  }
}

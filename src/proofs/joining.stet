// A lemma for any text that's joined from lines or paragraphs.

pub proof fn joined_contains_each(lines: [[u8]], separator: [u8]) {
  claim every line in lines { lines.join(separator).contains(line) }
}

// What the benchmarks share for checking their times and answers.

// A benchmark was too slow, or gave a wrong answer.
pub data Missed { what: Text }

Missed is Shown {
  fn text(self) -> Text { "expected {@what}" }
}

// Adds a number to a digest of answers.
pub fn mixed(digest: u64, number: Int) -> u64 { (digest +% u64(number)) *% 0x100_0000_01b3 }

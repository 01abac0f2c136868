// What the forecast has to be, in terms that only claims use. It counts equally likely cases, and
// shares nothing with the code that works the forecast out.
part proofs/model

pub spec fn factorial(n: Int) -> Int {
  claim result > 0

  if n <= 0 { 1 } else { n * factorial(n - 1) }
}

// Of all the orders of a reader's issues, counts those in which the first `draws` have `opens`
// opened ones among them. A reader who has too few issues uses them all, and then starts again.
pub spec fn ways_to_open(opened: Int, ignored: Int, draws: Int, opens: Int) -> Int {
  decreases draws
  claim result >= 0

  sent = opened + ignored
  if opened < 0 or ignored < 0 { return 0 }
  if draws <= 0 {
    return if opens == 0 { factorial(sent) } else { 0 }
  }

  if sent == 0 { return 0 }
  if draws > sent {
    return ways_to_open(opened, ignored, draws - sent, opens - opened)
  }

  opened * ways_to_open(opened - 1, ignored, draws - 1, opens - 1)
    + ignored * ways_to_open(opened, ignored - 1, draws - 1, opens)
}

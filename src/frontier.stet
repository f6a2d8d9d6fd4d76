// The unfinished plans that a sweep keeps. Stock is divided into bands of one tank step, and each
// band keeps only its most promising few.
import ./duties { Duties }
import ./score { Score }

// One chiller's output in one hour. `parent` is the position of the choice before it.
pub data Choice { parent: u32, output: u32 }

// `estimate` is the score so far plus the outlook, so no way of finishing the plan beats it.
pub data Candidate { stock: Int, duties: Duties, score: Score, estimate: Score, choice: Choice }

pub type Frontier {
  bands: List<List<Candidate>>,  // from a full tank down, each with its best estimate first
  full: Int,
  tank_step: Int,
  width: Int,
  pub readonly was_crowded: Bool = false,  // whether a candidate was dropped for lack of room
}

pub spec fn Frontier.holds(self, candidate: Candidate) -> Bool {
  any band in @bands { band.has(candidate) }
}

// Whether its band has a candidate that's no worse, and is as free.
spec fn Frontier.covers(self, candidate: Candidate) -> Bool {
  if @tank_step <= 0 { return false }
  @bands.get((@full - candidate.stock) / @tank_step) is some(band) and any kept in band {
    kept.estimate <= candidate.estimate and kept.duties.is_as_free_as(candidate.duties)
  }
}

pub fn Frontier.new(lowest: Int, full: Int, tank_step: Int, width: Int) -> Frontier {
  claim every candidate: Candidate { not result.holds(candidate) }

  bands = List.filled((full - lowest) / tank_step + 1, List<Candidate>())
  Frontier { bands, full, tank_step, width }
}

pub fn Frontier.add(edit self, candidate: Candidate) {
  claim every kept: Candidate {
    if @holds(kept) { kept == candidate or (old self).holds(kept) }
  }

  // Unless it says that it was crowded, which it never forgets, it loses no promising candidate.
  claim if old @was_crowded { @was_crowded }
  claim if @tank_step > 0 and not @was_crowded {
    @covers(candidate) and every earlier: Candidate {
      if (old self).covers(earlier) { @covers(earlier) }
    }
  }

  edit band = @bands[(@full - candidate.stock) / @tank_step]

  // This saves scanning a full band for a candidate that would come last and be dropped. It has to
  // wait until the frontier is crowded, since only the scan can tell if a drop loses anything. From
  // then on, even a freer candidate loses a tie for last place.
  if @was_crowded and band.size == @width and band[@width - 1].estimate <= candidate.estimate {
    return
  }

  if band.any(kept => kept.makes_needless(candidate)) { return }

  band.retain(kept => not candidate.makes_needless(kept))
  band.insert(band.partition_point(kept => kept.estimate <= candidate.estimate), candidate)
  if band.size > @width {
    band.truncate(@width)
    @was_crowded = true
  }
}

// This takes the two stocks to be the same, which within a band is so only at the finest step.
fn Candidate.makes_needless(self, other: Candidate) -> Bool {
  @estimate <= other.estimate and @duties.is_as_free_as(other.duties)
}

pub fn Frontier.candidates(self) -> List<Candidate> {
  claim every candidate in result { @holds(candidate) }

  @bands.flatten()
}

// Lists a curve's doubtful pairs. src/doubt.stet has the rules for one pair.
part of master_curve

// `pairs[i]` is what aligning `placed[i]` and the next sweep found.
fn list_doubtful_pairs(placed: [Placed], pairs: [Alignment], how: Method) -> List<DoubtfulPair> {
  proved require not placed.is_empty()
  proved require every j in 0..placed.size {
    every i in 0..j { placed[i].sweep.temperature < placed[j].sweep.temperature }
  }

  proved require every i in 1..placed.size {
    i <= pairs.size
      and is_alignment_of(pairs[i - 1], placed[i - 1].sweep, placed[i].sweep, how)
      and placed[i].log_shift.units - placed[i - 1].log_shift.units == pairs[i - 1].log_shift.units
  }

  claim names_every_doubt(result, placed, how)
  claim hides_no_mix_up(result, placed, how)

  var doubts = List<DoubtfulPair>()
  for i in 1..placed.size {
    invariant hides_no_mix_up(doubts, placed[..i], how)  // The prover is much slower without this.

    (colder, warmer) = (placed[i - 1].sweep, placed[i].sweep)
    reason = doubt.first_reason(colder, warmer, how, pairs[i - 1]) else continue
    doubts.push(DoubtfulPair { colder: colder.temperature, warmer: warmer.temperature, reason })
  }

  doubts
}

// Whether `pair` has these two temperatures, and their doubt.
spec fn is_entry_for(pair: DoubtfulPair, colder: Sweep, warmer: Sweep, how: Method) -> Bool {
  pair.colder == colder.temperature
    and pair.warmer == warmer.temperature
    and doubt.is_joined_with(colder, warmer, how, pair.reason)
}

// Whether `doubts` has each adjacent pair that's doubted and no other, once and coldest first.
spec fn names_every_doubt(doubts: [DoubtfulPair], placed: [Placed], how: Method) -> Bool {
  opaque
  (every i in 1..placed.size {
    doubt.is_joined_with(placed[i - 1].sweep, placed[i].sweep, how, none) or any pair in doubts {
      is_entry_for(pair, placed[i - 1].sweep, placed[i].sweep, how)
    }
  })
    and (every pair in doubts {
      any i in 1..placed.size {
        is_entry_for(pair, placed[i - 1].sweep, placed[i].sweep, how)
      }
    })
    and every k in 1..doubts.size { doubts[k - 1].colder < doubts[k].colder }
}

// Whether each adjacent pair is plausible or is in `doubts`. That's not claimed of every
// MasterCurve, since one that was stored earlier needn't meet it.
spec fn hides_no_mix_up(doubts: [DoubtfulPair], placed: [Placed], how: Method) -> Bool {
  opaque
  every i in 1..placed.size {
    is_plausible(placed[i - 1], placed[i], how) or any pair in doubts {
      pair.colder == placed[i - 1].sweep.temperature and pair.warmer == placed[i].sweep.temperature
    }
  }
}

// Whether these are two measurements, and the warmer is shifted below the colder. If one of two
// moduli decided their shift, their ranges also have to meet for both.
spec fn is_plausible(colder: Placed, warmer: Placed, how: Method) -> Bool {
  opaque
  warmer.sweep.points != colder.sweep.points
    and warmer.log_shift < colder.log_shift
    and if how.fit is some(:storage | :loss) {
      doubt.both_moduli_meet(colder.sweep, warmer.sweep, how)
    }
}

// Puts the meshes in order of their loudest whine.
import ./analysis { Finding }
import ./curves { Point }
import ./fraction { Fraction }
import ./tracks { Track }
import ./train { Mesh, Pair }

// One harmonic's loudest whine. The level is that of its whole track, which may hold other sources.
pub data Whine { harmonic: Int, order: Fraction, track: Track, point: Point, is_lasting: Bool }

pub type Standing = whines(Whine) | no_whine | not_measured

pub data Entry { pair: Pair, standing: Standing }

spec fn holds(track: Track, pair: Pair) -> Bool {
  any source in track.sources { source.origin is :mesh(own, _) and own == pair }
}

spec fn has_no_nan(findings: [Finding]) -> Bool {
  every finding in findings {
    if finding.loudest_whine() is some(point) { not point.power.is_nan() }
  }
}

// Whether a pair's standing agrees with what was found of its harmonics.
spec fn is_fair(standing: Standing, pair: Pair, findings: [Finding]) -> Bool {
  match standing {
    :whines(whine) => holds(whine.track, pair)
      and any finding in findings {
        finding.track == whine.track
          and identical(finding.loudest_whine(), some(whine.point))
          and finding.is_lasting() == whine.is_lasting
      }
      and every finding in findings {
        if holds(finding.track, pair) and finding.loudest_whine() is some(point) {
          not (point.power > whine.point.power)
        }
      }
    :no_whine => every finding in findings {
      if holds(finding.track, pair) { finding.loudest_whine() is none }
    } and any finding in findings { holds(finding.track, pair) and finding.curve.size > 0 }
    :not_measured => every finding in findings {
      if holds(finding.track, pair) { finding.loudest_whine() is none and finding.curve.size == 0 }
    }
  }
}

// The findings go from the lowest order up, as an analysis has them.
pub fn rank(meshes: [Mesh], findings: [Finding]) -> List<Entry> {
  // Each mesh has one entry, and nothing else has any.
  claim result.size == meshes.size
  claim every pair: Pair {
    result.count(entry => entry.pair == pair) == meshes.count(mesh => mesh.pair == pair)
  }

  claim every entry in result { is_fair(entry.standing, entry.pair, findings) }

  // No mesh is above a louder one, and those with no whine come last.
  claim if has_no_nan(findings) {
    every below in 0..result.size {
      every above in 0..below {
        if result[below].standing is :whines(lower) {
          result[above].standing is :whines(upper) and upper.point.power >= lower.point.power
        }
      }
    }
  }

  var entries =
    meshes.map(mesh => Entry { pair: mesh.pair, standing: standing_of(mesh.pair, findings) })

  // The sort only promises an order if its comparison is consistent.
  prove every a in entries {
    every b in entries {
      every c in entries {
        if has_no_nan(findings) and is_ahead(a.standing, c.standing) {
          is_ahead(a.standing, b.standing) or is_ahead(b.standing, c.standing)
        }
      }
    }
  }

  // Where neither is ahead, they stay as they were listed.
  entries.sort_with((a, b) => is_ahead(a.standing, b.standing))
  entries
}

fn standing_of(pair: Pair, findings: [Finding]) -> Standing {
  claim is_fair(result, pair, findings)

  own = findings.filter(finding => finding.track.lowest_harmonic_of(pair) is not none)
  (loudest, point) = analysis.loudest_of(own) else {
    return if own.all(finding => finding.curve.is_empty()) { :not_measured } else { :no_whine }
  }

  (harmonic, order) = loudest.track.lowest_harmonic_of(pair) else panic("the track holds the pair")
  :whines(Whine { harmonic, order, track: loudest.track, point, is_lasting: loudest.is_lasting() })
}

fn is_ahead(standing: Standing, other: Standing) -> Bool {
  :whines(own) = standing else return false
  :whines(rival) = other else return true
  own.point.power > rival.point.power
    or (own.point.power == rival.point.power and own.order.is_below(rival.order))
}

// If the verdict blames a listed mesh, the first entry has the verdict's level.
pub proof fn begins_with_verdict(meshes: List<Mesh>, found: analysis.Analysis) {
  require has_no_nan(found.findings)
  claim if found.culprit() is some((blamed, point))
      and any mesh in meshes { holds(blamed.track, mesh.pair) } {
    rank(meshes, found.findings)[0].standing is :whines(first) and first.point.power == point.power
  }
}

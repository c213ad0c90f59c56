// Puts the meshes in order of their loudest whine.
import ./analysis { Finding }
import ./curves { Point }
import ./fraction { Fraction }
import ./tracks { Track }
import ./train { Mesh, Pair }

// One harmonic's loudest whine. The level is that of its whole track, which may hold other sources.
pub data Whine { harmonic: Int, order: Fraction, track: Track, point: Point }

pub type Standing = whines(Whine) | no_whine | not_measured

pub data Entry { pair: Pair, standing: Standing }

// The findings go from the lowest order up, as an analysis has them.
pub fn rank(meshes: [Mesh], findings: [Finding]) -> List<Entry> {
  var entries =
    meshes.map(mesh => Entry { pair: mesh.pair, standing: standing_of(mesh.pair, findings) })

  // Where neither is ahead, they stay as they were listed.
  entries.sort_with((a, b) => is_ahead(a.standing, b.standing))
  entries
}

fn standing_of(pair: Pair, findings: [Finding]) -> Standing {
  own = findings.filter(finding => finding.track.lowest_harmonic_of(pair) is not none)
  (loudest, point) = analysis.loudest_of(own) else {
    return if own.all(finding => finding.curve.is_empty()) { :not_measured } else { :no_whine }
  }

  (harmonic, order) = loudest.track.lowest_harmonic_of(pair) else panic("the track holds the pair")
  :whines(Whine { harmonic, order, track: loudest.track, point })
}

fn is_ahead(standing: Standing, other: Standing) -> Bool {
  :whines(own) = standing else return false
  :whines(rival) = other else return true
  own.point.power > rival.point.power
    or (own.point.power == rival.point.power and own.order.is_below(rival.order))
}

// What `analyze --rank` prints.
import ./analysis { Analysis }
import ./ranking { Entry }
import ./train { Train }
import ./wording { described, names_groups, title }

// A line for each mesh, loudest first.
pub fn ranked(train: Train, found: Analysis) -> Text {
  ranking.rank(train.meshes, found.findings).map(entry => rank_line(entry)).join("")
}

fn rank_line(entry: Entry) -> Text {
  // A level is never given without all the sources that it may be from.
  claim if entry.standing is :whines(whine) { names_groups(result, [whine.track]) }

  standing = match entry.standing {
    :whines(whine) => {
      // The level is the whole group's, so the mesh mustn't take the blame alone.
      group = if whine.track.sources.size > 1 { ", in {title(whine.track)}" } else { "" }
      "{described(whine.point)}, harmonic {whine.harmonic}{group}"
    }
    :no_whine => "no whine"
    :not_measured => "not measured"
  }

  "{entry.pair.name}: {standing}\n"
}

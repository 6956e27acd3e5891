// What there is to say about a bake, at one minute of it.
import fields
import math
import ../scoring/design { Design }
import ../scoring/geometry { Point }
import ../scoring/guide
import ./crust { strain_limit }
import ./loaf { gashes_at, stage_at }
import ./oven { Bake, Burst, bake_minutes, rise_at, rising_minutes }

// How one stroke's cuts have opened, or else all of the tears. Those are the seams from
// `first_seam` on. `width` and `ear` are their largest, in millimeters, and `share` is their
// percentage of all the area that has opened.
pub data Bloom {
  name: Text,
  kind: Text,
  first_seam: Int,
  seam_count: Int,
  width: F64 = 0.0,
  ear: F64 = 0.0,
  share: F64 = 0.0,
}

pub Bloom is fields.Fields

pub fn blooms(bake: Bake, minute: F64) -> List<Bloom> {
  gashes = gashes_at(bake, minute)
  total_area = math.sum_of(gashes, gash => gash.area)
  var found = unmeasured_blooms(bake, gashes.size)
  for edit bloom in found {
    for gash in gashes[bloom.first_seam..bloom.first_seam + bloom.seam_count] {
      bloom.width = max(bloom.width, gash.widest())
      bloom.ear = max(bloom.ear, gash.ear_height(gash.widest()))
      if total_area > 0.0 { bloom.share += 100.0 * gash.area / total_area }
    }
  }

  found
}

fn unmeasured_blooms(bake: Bake, seam_count: Int) -> List<Bloom> {
  var found = List.filled_by(bake.design.strokes.size, stroke => Bloom {
    name: guide.numbers_of(bake.cuts, stroke),
    kind: guide.motif_name(bake.design.strokes[stroke].style),
    first_seam: bake.cuts.count(cut => cut.stroke < stroke),
    seam_count: bake.cuts.count(cut => cut.stroke == stroke),
  })

  tears = seam_count - bake.cuts.size
  if tears > 0 {
    found.push(Bloom {
      name: "Burst",
      kind: "Torn crust",
      first_seam: bake.cuts.size,
      seam_count: tears,
    })
  }

  found
}

// Whether a bloom has this name at any minute. Tears never mend, so the last minute has them all.
pub fn has_bloom(bake: Bake, name: Str) -> Bool {
  blooms(bake, bake_minutes).any(bloom => bloom.name == name)
}

// The middle of each gash in the bloom that has this name.
pub fn paths_of(bake: Bake, minute: F64, name: Str) -> List<List<Point>> {
  bloom = blooms(bake, minute).first_where(it => it.name == name) else return []
  gashes_at(bake, minute)[bloom.first_seam..bloom.first_seam + bloom.seam_count]
    .map(gash => gash.ribs.map(rib => rib.at))
}

// The strain on the worst spot of whole crust, as a percentage of what it can bear.
pub fn strain_percent(bake: Bake, minute: F64) -> Int {
  worst = stage_at(bake, minute).strains.max() else 0
  (100.0 * F64(worst) * rise_at(bake.design, minute) / F64(strain_limit)).to_int_clamped()
}

pub fn burst_by(bake: Bake, minute: F64) -> Burst? {
  claim (result is not none) == (bake.burst is some(first) and first.minute <= minute)
  claim result is none or identical(result, bake.burst)

  burst = try bake.burst
  if burst.minute <= minute { burst } else { none }
}

// At any minute of any bake, there's a gash for every cut. There are more, which are the tears,
// just when a burst is reported.
pub proof fn tears_show_with_the_burst(design: Design, minute: F64) {
  claim if oven.bake(design) returns baked and gashes_at(baked, minute) returns gashes {
    gashes.size >= baked.cuts.size
      and (gashes.size > baked.cuts.size) == (burst_by(baked, minute) is not none)
  }
}

pub data Verdict { title: Text, detail: Text }

pub fn verdict(bake: Bake, minute: F64) -> Verdict {
  claim (result.title == "The crust burst") == (burst_by(bake, minute) is not none)

  if burst_by(bake, minute) is some(burst) {
    cure = if bake.cuts.is_empty() {
      "Give the rise a way out, with a long, deep cut."
    } else {
      "Cuts that are both long and deep would take the strain off it."
    }

    return Verdict {
      title: "The crust burst",
      detail: "It gave way at minute {burst.minute}, starting from {guide.place(burst.at)}. {cure}",
    }
  }

  if minute < rising_minutes {
    Verdict { title: "Rising", detail: "The dough swells, and the cuts compete to let it out." }
  } else if minute < bake_minutes {
    Verdict { title: "Browning", detail: "The crust has set, so the cuts will open no further." }
  } else if strain_percent(bake, minute) >= 90 {
    Verdict {
      title: "It held, but only just",
      detail: "A slightly livelier dough would have burst.",
    }
  } else {
    Verdict { title: "A clean bake", detail: "The loaf opened only where you cut it." }
  }
}

// Where drips have lately run. A fresh track is still warm and wet.
import shading { saturate }
import ./sheet { Site }

const drying_seconds: F32 = 7

// `time` and `wetted_at` are in seconds.
pub type Tracks { pub readonly time: F64 = 0, pub readonly wetted_at: List<F32> }

pub fn Tracks.new() -> Tracks {
  Tracks { wetted_at: List.filled(sheet.site_count, -drying_seconds) }
}

// Only the sites that are still wet need be kept.
pub data WetSite { site: Site, wetted_at: F32 }

pub fn Tracks.wet_sites(self) -> List<WetSite> {
  var found = List<WetSite>()
  now = F32(@time)
  for site, wetted_at in @wetted_at {
    if now - wetted_at < drying_seconds { found.push(WetSite { site, wetted_at }) }
  }

  found
}

pub fn Tracks.restored(time: F64, wet_sites: [WetSite]) -> Tracks {
  var tracks = Tracks { ..Tracks(), time }
  for wet in wet_sites { tracks.wetted_at[wet.site] = wet.wetted_at }
  tracks
}

pub fn Tracks.dry(edit self, seconds: F32) { @time += seconds }

pub fn Tracks.wet(edit self, site: Site) { @wetted_at[site] = F32(@time) }

// This falls from 1 to 0.
pub fn wetness_after(seconds: F32) -> F32 { saturate(1 - seconds / drying_seconds) }

pub fn Tracks.wetness(self, angle: F32, y: F32) -> F32 {
  wetness_after(F32(@time) - @wetted_at[sheet.site_at(sheet.lane_at(angle), sheet.row_at(y))])
}

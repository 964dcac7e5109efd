// The terms that are only needed on the way to what `compose` claims.
part of legend

// Whether it has every entry and finding of an earlier version.
spec fn Legend.extends(self, earlier: Legend) -> Bool {
  @findings.starts_with(earlier.findings) and every source: Source {
    every sample: Sample {
      if has_entry(earlier.sheets, source, sample) { has_entry(@sheets, source, sample) }
    }
  }
}

// Whether it has a line's entry for this sample, and any warning that the entry needs.
spec fn Legend.shows(
  self,
  subject: Subject,
  source: Source,
  sample: Sample,
  by_texture: [List<KeyEntry>],
) -> Bool {
  has_entry(@sheets, source, sample)
    and if subject is :room(title) and sample is :box(texture) and Int(texture) < by_texture.size {
      owns_or_warns(source, title, texture, by_texture[Int(texture)], @findings)
    }
}

spec fn has_boxes(shown: Map<Subject, List<Sample>>, key: [KeyEntry]) -> Bool {
  every listed in key {
    shown.get(:room(listed.room.title)) is some(samples) and samples.has(:box(listed.texture))
  }
}

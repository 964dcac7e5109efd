// The sheets that tell a voter what a page's textures, symbols, routes and labels mean.
part proofs/legend

import ./corner
import ./drawing { Drawing }
import ./entries { Entry, Sample }
import ./grid { Grid }
import ./plan { LegendLine, Sign, Page, Plan, Source, Subject }
import ./report { Finding, KeyEntry }
import ./stamp { Stamp }
import ./textures { Texture }

const entry_gap = 3

// An entry, the legend line that it's for, and its first row on its sheet.
pub data Placed { source: Source, entry: Entry, top: Int }

// It has at least one sheet. The findings are in the order of the plan's lines.
pub data Legend { sheets: List<List<Placed>>, findings: List<Finding> }

// Whether its entries are all on the sheet, with three blank rows between each two.
pub spec fn is_spaced(sheet: [Placed], page: Page) -> Bool {
  every at, placed in sheet {
    placed.top >= 0
      and placed.entry.fits(page.width, page.height - placed.top)
      and every above in 0..at {
        sheet[above].top + sheet[above].entry.height() + 3 <= placed.top
      }
  }
}

spec fn has_entry(sheets: [List<Placed>], source: Source, sample: Sample) -> Bool {
  any sheet in sheets {
    any placed in sheet { placed.source == source and placed.entry.sample == sample }
  }
}

spec fn is_left_off(source: Source, findings: [Finding]) -> Bool {
  any finding in findings {
    finding.source == source and finding.problem is :not_shown | :does_not_fit
  }
}

// Whether any room of another name that has this texture is warned of.
spec fn owns_or_warns(
  source: Source,
  title: Str,
  texture: Texture,
  key: [KeyEntry],
  findings: [Finding],
) -> Bool {
  if any other in key { other.texture == texture and other.room.title != title } {
    any finding in findings {
      finding.source == source
        and finding.problem is :shared_sample(_, shared)
        and shared == texture
    }
  }
}

// Whether a line has an entry for all that it stands for, and none misleads without a warning.
spec fn Legend.explains(self, subject: Subject, source: Source, key: [KeyEntry]) -> Bool {
  match subject {
    :room(title) => every listed in key {
      if listed.room.title == title {
        has_entry(@sheets, source, :box(listed.texture))
          and owns_or_warns(source, title, listed.texture, key, @findings)
      }
    }
    :route => has_entry(@sheets, source, :bar)
    :sign(stamp) => has_entry(@sheets, source, :sign(stamp))
  }
}

pub fn compose(plan: Plan, drawn: Drawing) -> Legend {
  claim every sheet in result.sheets { is_spaced(sheet, plan.page) }
  claim every subject, line in plan.legend {
    result.explains(subject, line.source, drawn.key) or is_left_off(line.source, result.findings)
  }

  claim if plan.corner is some(source) {
    (every sheet in result.sheets { has_corner(sheet, plan) })
      or corner.is_left_off(source, result.findings)
  }

  shown = samples_shown(plan, drawn)
  by_texture = Texture.all.map(texture => drawn.key.filter(each => each.texture == texture))
  var legend = Legend { sheets: [[]], findings: find_unexplained(plan, drawn) }
  for subject, line in plan.legend {
    invariant every sheet in legend.sheets { is_spaced(sheet, plan.page) }
    invariant every done, said in plan.legend {
      _rest.has(done)
        or legend.explains(done, said.source, drawn.key)
        or is_left_off(said.source, legend.findings)
    }

    if shown.get(subject) is some(samples) {
      legend.add_line(subject, line, samples, by_texture, plan)
    } else {
      legend.findings.push(Finding { source: line.source, problem: :not_shown })
    }
  }

  if plan.corner is some(source) and not legend.sheets.all(sheet => has_corner(sheet, plan)) {
    legend.findings.push(Finding { source, problem: :corner_left_off })
  }

  legend.findings.sort_by_int(finding => finding.source.line)
  legend
}

// `by_texture` has the rooms that are listed with each texture.
fn Legend.add_line(
  edit self,
  subject: Subject,
  line: LegendLine,
  samples: [Sample],
  by_texture: [List<KeyEntry>],
  plan: Plan,
) {
  proved require every sheet in @sheets { is_spaced(sheet, plan.page) }
  claim @extends(old self) and every sheet in @sheets { is_spaced(sheet, plan.page) }
  claim is_left_off(line.source, @findings)
    or every sample in samples { @shows(subject, line.source, sample, by_texture) }

  for sample in samples {
    // A line's samples are all the same size, so if one doesn't fit, it's the first.
    entry = entries.lay_out(sample, line.meaning, plan.page) else {
      @findings.push(Finding { source: line.source, problem: :does_not_fit })
      return
    }

    add_entry(line.source, entry, plan, edit @sheets)
    if subject is :room(title)
        and sample is :box(texture)
        and by_texture[Int(texture)].first_where(listed => listed.room.title != title)
          is some(other) {
      @findings.push(Finding { source: line.source, problem: :shared_sample(other.room, texture) })
    }
  }
}

// Finds the first of each kind of symbol, and the first route, that the page shows and that has no
// legend line.
fn find_unexplained(plan: Plan, drawn: Drawing) -> List<Finding> {
  var firsts = Map<Subject, Source>()
  for sign in signs_shown(plan.symbols, drawn) {
    if not firsts.has(:sign(sign.stamp)) { firsts[:sign(sign.stamp)] = sign.source }
  }

  if plan.routes.first() is some(route) { firsts[:route] = route.source }
  firsts.retain((subject, _) => not plan.legend.has(subject))
  firsts.map((_, source) => Finding { source, problem: :not_in_legend })
}

// Returns the samples of each thing that the page shows.
fn samples_shown(plan: Plan, drawn: Drawing) -> Map<Subject, List<Sample>> {
  claim has_boxes(result, drawn.key)
  claim if result.get(:route) is some(samples) { samples.has(:bar) }
  claim every stamp: Stamp {
    if result.get(:sign(stamp)) is some(samples) { samples.has(:sign(stamp)) }
  }

  var shown = Map<Subject, List<Sample>>()
  for at, listed in drawn.key {
    invariant has_boxes(shown, drawn.key[..at])

    shown.get_or_insert(:room(listed.room.title), []).push_unique(:box(listed.texture))
  }

  for sign in signs_shown(plan.symbols + plan.labels, drawn) {
    invariant has_boxes(shown, drawn.key)

    shown[:sign(sign.stamp)] = [:sign(sign.stamp)]
  }

  if not plan.routes.is_empty() { shown[:route] = [:bar] }
  shown
}

fn signs_shown(signs: [Sign], drawn: Drawing) -> List<Sign> {
  lines = Set.of(drawn.placements.map(placed => placed.source.line))
  signs.filter(sign => lines.has(sign.source.line))
}

fn add_entry(source: Source, entry: Entry, plan: Plan, edit sheets: List<List<Placed>>) {
  proved require entry.fits(plan.page.width, plan.page.height)
    and every sheet in sheets { is_spaced(sheet, plan.page) }
  claim every sheet in sheets { is_spaced(sheet, plan.page) }
  claim has_entry(sheets, source, entry.sample)
  claim every other: Source {
    every sample: Sample {
      if has_entry(old sheets, other, sample) { has_entry(sheets, other, sample) }
    }
  }

  edit sheet = sheets[sheets.size - 1]
  first = first_row(entry, plan)
  top = if sheet.last() is some(above) {
    above.top + above.entry.height() + entry_gap
  } else {
    first
  }

  if top + entry.height() <= plan.page.height {
    sheet.push(Placed { source, entry, top })
  } else {
    sheets.push([Placed { source, entry, top: first }])
  }
}

// Returns where an entry starts if it's the first on its sheet. It makes room for the corner mark
// if it can. Any later entry is below the sign already.
fn first_row(entry: Entry, plan: Plan) -> Int {
  claim result == 0 or 0 < result <= plan.page.height - entry.height()
  claim if plan.corner is none { result == 0 }

  if plan.corner is none { return 0 }
  for top in 0..=plan.page.height - entry.height() {
    if entry.avoids(top, corner.space(plan.page)) { return top }
  }

  0
}

// Whether this sheet gets the corner mark.
pub fn has_corner(sheet: [Placed], plan: Plan) -> Bool {
  plan.corner is not none
    and corner.fits(plan.page)
    and sheet.all(placed => placed.entry.avoids(placed.top, corner.space(plan.page)))
}

pub fn draw_sheet(sheet: [Placed], plan: Plan) -> Grid {
  proved require is_spaced(sheet, plan.page)
  claim result.width == plan.page.width and result.height == plan.page.height
  claim if has_corner(sheet, plan) { corner.is_shown(plan.page, result) }

  // Each entry is whole. Only the corner mark may be in its rows or within three rows of them, and
  // that's never within two dots of it.
  claim every placed in sheet {
    every y in placed.top - 3..placed.top + placed.entry.height() + 3 {
      every x: Int {
        if plan.corner is not none and has_corner(sheet, plan) and corner.is_near(plan.page, x, y) {
          not placed.entry.covers(x, y - placed.top)
        } else {
          result.has(x, y) == placed.entry.covers(x, y - placed.top)
        }
      }
    }
  }

  var dots = draw_entries(sheet, plan.page)
  if has_corner(sheet, plan) { corner.press(plan.page, edit dots) }
  dots
}

fn draw_entries(sheet: [Placed], page: Page) -> Grid {
  proved require is_spaced(sheet, page)
  claim result.width == page.width and result.height == page.height
  claim every y in 0..page.height {
    every x in 0..page.width {
      result.has(x, y) == any placed in sheet { placed.entry.covers(x, y - placed.top) }
    }
  }

  // Each entry is whole, with no other dot in its rows or within three rows of them.
  claim every placed in sheet {
    every y in placed.top - 3..placed.top + placed.entry.height() + 3 {
      every x: Int { result.has(x, y) == placed.entry.covers(x, y - placed.top) }
    }
  }

  var dots = Grid(page.width, page.height)
  for at, placed in sheet {
    invariant dots.width == page.width
      and dots.height == page.height
      and every y in 0..page.height {
        every x in 0..page.width {
          dots.has(x, y) == any done in sheet[..at] { done.entry.covers(x, y - done.top) }
        }
      }

    placed.entry.press(placed.top, edit dots)
  }

  dots
}

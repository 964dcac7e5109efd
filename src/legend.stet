// The sheets that tell a voter what a page's textures, symbols, routes and labels mean.
import ./drawing { Drawing }
import ./entries { Entry, Sample }
import ./grid { Grid }
import ./plan { Mark, Page, Plan, Source, Subject }
import ./report { Finding, KeyEntry }
import ./textures { Texture }

const entry_gap = 3

// An entry, the legend line that it's for, and its first row on its sheet.
pub data Placed { source: Source, entry: Entry, top: Int }

// It has at least one sheet. The findings are in the order of the plan's lines.
pub data Legend { sheets: List<List<Placed>>, findings: List<Finding> }

// Whether its entries are all on the sheet, with three blank rows between each two.
pub spec fn is_spaced(sheet: [Placed], page: Page) -> Bool {
  every at, placed in sheet {
    placed.top >= 0
      and placed.entry.fits(page.width, page.height - placed.top)
      and every above in 0..at {
        sheet[above].top + sheet[above].entry.height() + 3 <= placed.top
      }
  }
}

pub fn compose(plan: Plan, drawn: Drawing) -> Legend {
  claim every sheet in result.sheets { is_spaced(sheet, plan.page) }

  shown = samples_shown(plan, drawn)
  rooms_by_texture = Texture.all.map(texture => drawn.key.filter(each => each.texture == texture))
  var sheets: List<List<Placed>> = [[]], findings = find_unexplained(plan, drawn)
  for subject, line in plan.legend {
    samples = shown.get(subject) else {
      findings.push(Finding { source: line.source, problem: :not_shown })
      continue
    }

    // A line's samples are all the same size, so they all fit or none does.
    fitting = samples.filter_map(sample => entries.lay_out(sample, line.meaning, plan.page))
    if fitting.is_empty() {
      findings.push(Finding { source: line.source, problem: :does_not_fit })
    }

    for entry in fitting {
      add_entry(line.source, entry, plan.page, edit sheets)
      if subject is :room(title) and entry.sample is :box(texture) {
        report_sharing(line.source, title, rooms_by_texture[Int(texture)], edit findings)
      }
    }
  }

  findings.sort_by_int(finding => finding.source.line)
  Legend { sheets, findings }
}

// `alike` has the rooms with the entry's texture.
fn report_sharing(source: Source, title: Str, alike: [KeyEntry], edit findings: List<Finding>) {
  other = alike.first_where(listed => listed.room.title != title) else return
  findings.push(Finding { source, problem: :shared_sample(other.room, other.texture) })
}

// Finds the first of each kind of symbol, and the first route, that the page shows and that has no
// legend line.
fn find_unexplained(plan: Plan, drawn: Drawing) -> List<Finding> {
  var firsts = Map<Subject, Source>()
  for mark in marks_shown(plan.symbols, drawn) {
    if not firsts.has(:mark(mark.stamp)) { firsts[:mark(mark.stamp)] = mark.source }
  }

  if plan.routes.first() is some(route) { firsts[:route] = route.source }
  firsts.retain((subject, _) => not plan.legend.has(subject))
  firsts.map((_, source) => Finding { source, problem: :not_in_legend })
}

// Returns the samples of each thing that the page shows.
fn samples_shown(plan: Plan, drawn: Drawing) -> Map<Subject, List<Sample>> {
  var shown = Map<Subject, List<Sample>>()
  for listed in drawn.key {
    shown.get_or_insert(:room(listed.room.title), []).push_unique(:box(listed.texture))
  }

  for mark in marks_shown(plan.symbols + plan.labels, drawn) {
    shown[:mark(mark.stamp)] = [:mark(mark.stamp)]
  }

  if not plan.routes.is_empty() { shown[:route] = [:bar] }
  shown
}

fn marks_shown(marks: [Mark], drawn: Drawing) -> List<Mark> {
  lines = Set.of(drawn.placements.map(placed => placed.source.line))
  marks.filter(mark => lines.has(mark.source.line))
}

fn add_entry(source: Source, entry: Entry, page: Page, edit sheets: List<List<Placed>>) {
  proved require entry.fits(page.width, page.height)
    and every sheet in sheets { is_spaced(sheet, page) }
  claim every sheet in sheets { is_spaced(sheet, page) }

  edit sheet = sheets[sheets.size - 1]
  top = if sheet.last() is some(above) { above.top + above.entry.height() + entry_gap } else { 0 }
  if top + entry.height() <= page.height {
    sheet.push(Placed { source, entry, top })
  } else {
    sheets.push([Placed { source, entry, top: 0 }])
  }
}

pub fn draw_sheet(sheet: [Placed], page: Page) -> Grid {
  proved require is_spaced(sheet, page)
  claim result.width == page.width and result.height == page.height

  // Each entry is whole, with no other dot in its rows or within three rows of them.
  claim every placed in sheet {
    every y in placed.top - 3..placed.top + placed.entry.height() + 3 {
      every x: Int { result.has(x, y) == placed.entry.covers(x, y - placed.top) }
    }
  }

  var dots = Grid(page.width, page.height)
  for at, placed in sheet {
    invariant dots.width == page.width
      and dots.height == page.height
      and every y in 0..page.height {
        every x in 0..page.width {
          dots.has(x, y) == any done in sheet[..at] { done.entry.covers(x, y - done.top) }
        }
      }

    placed.entry.press(placed.top, edit dots)
  }

  dots
}

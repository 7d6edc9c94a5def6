// Reads a kit, and reports the rules in NOTES.md that it breaks.
import ./inspector { cuts_are_clear }
import ./kit_pages { Page, read_page }

// `name` is the chord's, as it has to be printed, and `paper` is the word after --paper.
pub data Printout { name: Text, paper: Text, pages: List<Text> }

pub type Fault =
  | wrong_paper
  | heading_is_wrong
  | too_near_the_edge
  | pieces_collide
  | lettering_is_illegible
  | cut_marks_mislead

pub fn faults(kit: Printout) -> List<Fault> {
  pages = kit.pages.map(svg => read_page(svg))
  groups = pages.flat_map(page => copy page.groups)
  Fault.all.filter(fault => not match fault {
    :wrong_paper => pages.all(page => page.is_on(kit.paper))
    :heading_is_wrong => have_headings(pages, kit.name)
    :too_near_the_edge => pages.all(page => page.keeps_its_margins())
    :pieces_collide => pages.all(page => page.is_uncrowded())
    :lettering_is_illegible => pages.all(page => page.is_legible())
    :cut_marks_mislead => cuts_are_clear(groups)
  })
}

// README.md says that every kit has seven pages.
fn have_headings(pages: [Page], name: Str) -> Bool {
  for i, page in pages {
    if not page.has_heading(name, "page {i + 1} of 7") { return false }
  }

  pages.size == 7
}

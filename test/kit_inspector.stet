// Reads a kit, and reports the rules in NOTES.md that it breaks. It shows that the kit's model is
// the sheet's at twice the size, and leaves the rules that those share to the sheet's inspector.
import vectors { vec3 }
import ./diagram { shows_every_crossing, shows_the_weave }
import ./initials { tells_what_to_cut }
import ./inspector { cuts_are_clear, folds_are_clear, labels_match }
import ./kit_aids { explains_the_gauges, explains_unnamed_arms, gauges_fit, has_cuts, steps_for }
import ./kit_pages { Page, read_page }
import ./kit_parts { Glued, Printed, glue }
import ./legend { read_legend }
import ./light { torch, torch_asked_for }
import ./paper { Folded, fold, read_piece }
import ./picture { Group }

// `name` is the chord's, as it has to be printed, and `paper` is the word after --paper.
pub data Printout { name: Text, paper: Text, pages: List<Text>, steps: List<Text>, sheet: Text }

pub type Fault =
  | wrong_paper
  | heading_is_wrong
  | too_near_the_edge
  | pieces_collide
  | lettering_is_illegible
  | cut_marks_mislead
  | fold_marks_mislead
  | tab_is_unmatched
  | seam_is_unsound
  | shape_differs
  | pattern_differs
  | gauges_are_wrong
  | steps_are_wrong
  | guide_misleads

pub fn faults(kit: Printout) -> List<Fault> {
  pages = kit.pages.map(svg => read_page(svg))
  groups = pages.flat_map(page => copy page.groups)
  parts = read_pieces(groups)
  cutouts = parts.map(part => copy part.cutout)
  model = fold(kit.sheet)
  pieces = read_pieces(model.groups).filter_map(original => glue(original, parts))
  Fault.all.filter(fault => not match fault {
    :wrong_paper => pages.all(page => page.is_on(kit.paper))
    :heading_is_wrong => have_headings(pages, kit.name)
    :too_near_the_edge => pages.all(page => page.keeps_its_margins())
    :pieces_collide => pages.all(page => page.is_uncrowded())
    :lettering_is_illegible => pages.all(page => page.is_legible())
    :cut_marks_mislead => cuts_are_clear(groups)
    :fold_marks_mislead => folds_are_clear(groups, cutouts) and legend_is_to_scale(groups, parts)
    :tab_is_unmatched => labels_match(cutouts)
    :seam_is_unsound => pieces.all(piece => piece.has_a_sound_seam())
    :shape_differs =>
      are_all_there(pieces, parts) and pieces.all(piece => piece.has_the_same_shape())
    :pattern_differs => pieces.all(piece => piece.has_the_same_pattern())
    :gauges_are_wrong => gauges_fit(groups)
    :steps_are_wrong => kit.steps == steps_for(model.arms)
    :guide_misleads => has_a_true_guide(kit, pages, model)
  })
}

// README.md says that every kit has seven pages.
fn have_headings(pages: [Page], name: Str) -> Bool {
  for i, page in pages {
    if not page.has_heading(name, "page {i + 1} of 7") { return false }
  }

  pages.size == 7
}

fn read_pieces(groups: [Group]) -> List<Printed> {
  legend = read_legend(groups)
  groups.filter_map(group => Printed { cutout: try read_piece(group, legend), group })
}

// The same dashes would look different at another scale.
fn legend_is_to_scale(groups: [Group], parts: [Printed]) -> Bool {
  legend = groups.first_where(group => group.says("mountain fold")) else return false
  parts.all(part => (part.group.placement.scale() - legend.placement.scale()).abs() < 0.01)
}

// The sheet has four pieces for the frame, and eight arms. No part is left over, and no arm has a
// seam.
fn are_all_there(pieces: [Glued], parts: [Printed]) -> Bool {
  pieces.size == 12
    and pieces.sum(piece => piece.part_count()) == parts.size
    and pieces.filter(piece => piece.is_arm()).all(arm => arm.part_count() == 1)
}

// One page has nothing to cut out, and has all that the builder needs to be told.
fn has_a_true_guide(kit: Printout, pages: [Page], model: Folded) -> Bool {
  uncut = pages.map(page => not page.groups.any(has_cuts))
  at = uncut.find(true) else return false
  guide = pages[at].groups
  lines = guide.flat_map(group => group.marks.map(mark => "{mark.words()}"))

  // These are the kit's torch and the sheet's, from the level of the table.
  foot = vec3(0.0, model.table_y(), 0.0)
  (far, near) = (torch(guide, model) - foot, torch(model.groups, model) - foot)
  uncut.count(is_guide => is_guide) == 1
    and ["Cut along", "mountain fold", "gauge"].all(
      words => lines.any(line => line.contains(words))
    )
    and explains_the_gauges(guide)
    and explains_unnamed_arms(guide)
    and tells_what_to_cut(guide, model.wall)
    and lines.filter(line => line.starts_with("Arm ")) == kit.steps
    and torch_asked_for(guide) is not none
    and (far.y, far.z) == (2.0 * near.y, 2.0 * near.z)
    and shows_the_weave(guide, model.arms)
    and shows_every_crossing(guide, model.arms)
}

import /test/kit_inspector { faults }
import /test/printer { model_for, printout }

test "every page is the paper's size, and gives the chord and its own number" {
  (paper, size) = each(
    (Paper.a4, "width='210mm' height='297mm'"),
    (Paper.letter, "width='215.9mm' height='279.4mm'"),
  )
  pages = Kit(model_for("Ebm7")).pages(paper)
  for i, svg in pages {
    expect svg.contains(size) and svg.contains(">E♭m7</text>")
    expect svg.contains("page {i + 1} of {pages.size}</text>")
  }
}

test "a name that's too long for a line gives way to the chord's notes" {
  pages = Kit(model_for("C Eb G ".repeat(20))).pages(:a4)
  expect pages.all(svg => svg.contains(">C E♭ G</text>"))
}

test "the first page is the guide, with the steps, and nothing to cut out" {
  kit = Kit(model_for("C"))
  guide = kit.pages(:a4)[0]
  expect not guide.contains("class='cut'")
  expect kit.steps.size == 8 and kit.steps.all(step => guide.contains(">{step}</text>"))
}

test "the kit keeps every rule, on either paper" {
  expect faults(printout(each("C", "Em7b5", "Cb Dbb Ebb Fb Gb Abb Bbb Ab"), each(Paper.all))) == []
}

test "a kit has the sheet's initials at twice the size, on either paper" {
  expect faults(printout("Am7", each(Paper.all), each("JM", "BW"))) == []
}

test "initials change only the guide and the wall's two pages" {
  (plain, lettered) = (printout("Em7b5"), printout("Em7b5", initials: "JM"))
  expect lettered.steps == plain.steps and lettered.pages[3..] == plain.pages[3..]
}

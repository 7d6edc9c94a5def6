import ./chord as chords

test "every page is the paper's size, and gives the chord and its own number" {
  (paper, size) = each(
    (Paper.a4, "width='210mm' height='297mm'"),
    (Paper.letter, "width='215.9mm' height='279.4mm'"),
  )
  pages = Kit(chords.parse("Ebm7")).pages(paper)
  for i, svg in pages {
    expect svg.contains(size) and svg.contains(">E♭m7</text>")
    expect svg.contains("page {i + 1} of {pages.size}</text>")
  }
}

test "a name that's too long for a line gives way to the chord's notes" {
  pages = Kit(chords.parse("C Eb G ".repeat(20))).pages(:a4)
  expect pages.all(svg => svg.contains(">C E♭ G</text>"))
}

test "the first page is the guide, with the steps and the doubled torch, and nothing to cut out" {
  kit = Kit(chords.parse("C"))
  guide = kit.pages(:a4)[0]
  expect not guide.contains("class='cut'")
  expect guide.contains("a torch 160 cm behind the wall and 70 cm up")
  expect kit.steps.size == 8 and kit.steps.all(step => guide.contains(">{step}</text>"))
}

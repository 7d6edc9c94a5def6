// These tests hold whole sheets, previews and kits to their checksums, since people may have
// printed them.
import crc { crc32 }
import server/scenarios
import /test/printer { model_for }
import ./kit { Kit }
import ./main { saved, with_tool }
import ./page { Paper }
import ./wall { Initials }

// These weaves are from before the search looked at the chests.
test "a chord whose chests were 55% lit keeps its sheet and its preview" with scenarios {
  kept: (Str, u32, u32) = each(
    ("D", 3101196833, 3563093675),
    ("F", 553273152, 2080394006),
    ("Dm", 3986677925, 2415634458),
    ("Dm --initials JM", 2558872206, 3799619595),
    ("E F", 3524781211, 3829311946),
    ("C6/9", 844184911, 4178942636),  // This is the named chord that's nearest to 55%.
    ("Db A", 1952497479, 769759077),  // Of them all, the program finds this one darkest.
  )
  (words, sheet_sum, preview_sum) = kept
  with_tool(() => {
    expect crc32(0, saved(words)) == sheet_sum
    expect crc32(0, saved("{words} --preview")) == preview_sum
  })
}

test "a kit stays as it was" {
  kept: (Str, Paper, Initials?, u32, u32) = each(
    ("C", Paper.a4, none, 3612701871, 3731222239),
    ("Ebm7", Paper.letter, none, 2763919894, 1064380426),
    ("Ebm9", Paper.letter, "JM", 2117841105, 3527293486),
  )
  (words, paper, initials, guide_sum, pieces_sum) = kept
  pages = Kit(model_for(words, initials)).pages(paper)
  expect crc32(0, pages[0]) == guide_sum
  expect crc32(0, pages[1..].join("")) == pieces_sum
}

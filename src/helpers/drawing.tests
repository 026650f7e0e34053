// Reads back the bars that a screen draws.
import test_tabs { BrowserTab, css }

// The label of each piece of a bar, and where it's drawn.
pub fn drawn(tab: BrowserTab, bar: Str) -> List<Text> {
  List.filled_by(tab.count(css("{bar} > .piece")), i => {
    piece = css("{bar} > .piece:nth-child({i + 1})")
    position = (tab.attribute(piece, "style") else "").cut_text(" --layer").0
    "{tab.attribute(piece, "aria-label") else ""} | {position}"
  })
}

// What a week's drawing says about one day, piece by piece.
pub fn day_row(tab: BrowserTab, day: Str) -> List<Text> {
  drawn(tab, `.week [aria-label="` + day + `"]`)
}

import test_tabs { BrowserTab, css }

// Picks out something in one lane of the timeline.
pub fn in_lane(lane: Str, selector: Str) -> Text { css("[aria-label='{lane} lane'] {selector}") }

// Measures where things are drawn against the ruler, as the minutes when each starts and ends.
pub fn drawn_spans(tab: BrowserTab, target: Str) -> List<(Int, Int)> {
  ruler = tab.bounding_box(css(".ruler .track"))
  tab.bounding_boxes(target).map(box => {
    (minutes((box.x - ruler.x) / ruler.width), minutes((box.x + box.width - ruler.x) / ruler.width))
  })
}

fn minutes(fraction: F64) -> Int { (fraction * 4320.0).round().to_int_clamped(-9999, 9999) }

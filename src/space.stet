// How wide a piece of text may be, so that it doesn't crowd out what's around it.
import unicode

pub table Space | columns: Size? {
  unlimited     | none  // for text that has to be shown whole
  in_warning    | 40  // The warnings may have five names, and all have to fit on the first screen.
  in_sentence   | 80  // for a name or a title in a notice, or in a line about a place by hand
  for_additions | 120  // A longer list of added places would crowd out the result that follows it.
}

pub fn fits(text: Str, space: Space) -> Bool {
  columns = space.columns else return true
  unicode.display_width(text) <= columns
}

// The text ends in an ellipsis if any of it is lost.
pub fn cut(text: Str, space: Space) -> Text {
  columns = space.columns else return text
  unicode.truncate(text, columns)
}

// Shares out the rows below the tab bar, between the tab, the latest application and the footer.
//
// The latest application has its usual height, and the footer as many rows as its text takes. The
// tab fills the rest. A long application may grow, but only into rows that the tab can spare.
import extra/tui { Run }
import ./app { Tab }

const border = 2    // a panel's top and bottom
const headings = 1  // a table's

// The latest application has this many rows inside its border, even if it needs fewer, so that the
// tab above doesn't jump at each step.
pub const usual_application_rows = 3

// The rows that a tab can't spare. These are allowances for a screen of 80 columns, with names cut
// to `Space.in_sentence`. layout.tests checks that they keep each chosen row in sight.
fn rows_kept_for(tab: Tab) -> Size {
  match tab {
    // The line about a place by hand has two names in a narrow panel, and is followed by a wish.
    :students => {
      (place_by_hand, wish) = (6, 2)
      border + place_by_hand + wish
    }

    // These tables need only their chosen row, and keep a few more around it.
    :places => {
      (limits, legend) = (4, 1)
      border + headings + limits + legend
    }
    :log => {
      applications = 5
      border + headings + applications
    }

    // One panel has the summary and a student who moves, and the other a place that's set aside.
    :trial => {
      (summary, move, set_aside) = (3, 1, 4)
      (border + summary + headings + move) + (border + set_aside)
    }
  }
}

// The most rows that the latest application may take inside its border.
pub data ApplicationRows {
  total: Size,
  for_wish: Size,  // However long the title is, this leaves some of them for the result.
}

// The footer has a column of padding on each side.
pub fn application_rows(tab: Tab, footer: Run, columns: Size, rows: Size) -> ApplicationRows {
  footer_rows = tui.wrap([footer], max(columns - 2, 1)).size
  total = max(rows - rows_kept_for(tab) - footer_rows - border, usual_application_rows)
  ApplicationRows { total, for_wish: total - total / 3 }
}

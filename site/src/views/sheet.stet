// Measures the sheet, which is the part of the stage that the song's columns lie on.
import page
import ../music/rhythm { Rhythm }
import ./spacing { in_columns, width_of }

// Where the sheet is drawn. `left` is in pixels from the window's edge.
pub data Placing { left: F64, pixels_per_column: F64 }

pub fn measure(rhythms: [Rhythm]) -> Placing? {
  box = try page.rect("#sheet")
  Placing { left: box.x, pixels_per_column: box.width / in_columns(width_of(rhythms)) }
}

// How many columns into the song a place in the window is.
pub fn Placing.columns_to(self, window_x: F64) -> F64 { (window_x - @left) / @pixels_per_column }

// Where each mushroom stands. Those at the back are no smaller, so one ruler serves them all.

pub data Bed { count: Int, width: F64, height: F64 }
pub data Spot { x: F64, y: F64, row: Int, stature: F64 }

fn Bed.rows(self) -> Int {
  each_has = @width / F64(max(@count, 1))
  if each_has >= 170.0 { 1 } else if each_has >= 60.0 { 2 } else { 3 }
}

// Neighbors stand in different rows, this far apart.
fn Bed.step(self) -> F64 { @width / F64(@count + @rows()) }

// How many pixels wide the widest cap is drawn.
pub fn Bed.room(self) -> F64 {
  headroom = @height * (if @rows() == 3 { 0.28 } else { 0.4 })
  min(@step() * F64(@rows()) * 0.94, headroom)
}

// Whether there's space between the stems for each caption, and for each name.
pub fn Bed.fits_captions(self) -> Bool { @step() >= 72.0 }

pub fn Bed.fits_names(self) -> Bool { @step() >= 24.0 }

// A stump's caption is one short word.
pub fn Bed.fits_stump_captions(self) -> Bool { @step() >= 48.0 }

// Row 0 is at the front. Stems are longer at the back, so that those caps show over the others.
pub fn Bed.spot(self, place: Int) -> Spot {
  rows = @rows()
  row = place % rows
  row_gap = if @fits_captions() { 32.0 } else { 18.0 }
  Spot {
    x: @step() * (F64(place) + F64(rows + 1) / 2.0),
    y: @height - 72.0 + (F64(rows - 1) / 2.0 - F64(row)) * row_gap,
    row,
    stature: [1.9, 1.35, 1.6][rows - 1] + F64(row) * 0.85,
  }
}
